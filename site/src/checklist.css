ul {
  display: grid;
  grid-template-columns: repeat(auto-fill, minmax(10.25rem, 1fr));
  gap: 0.5rem;
  margin: 0;
  padding: 0;
  list-style: none;
}

.tag {
  display: grid;
  grid-template-columns: auto 1fr;
  align-items: center;
  gap: 0 0.5rem;
  width: 100%;
  padding: 0.375rem 0.5rem;
  border: 2px solid var(--border);
  border-radius: 1.25rem 0.375rem 0.375rem 1.25rem;
  background: var(--card);
  text-align: start;
}

.tag :global(svg) { grid-row: span 2; width: 1.25rem; height: 1.25rem; color: var(--tone) }
.tag small { font-size: 0.75rem; color: var(--tone) }
.tag { --tone: var(--muted-foreground) }
.tag[aria-pressed="true"] { border-color: var(--primary) }
.kept, .gone { --tone: light-dark(#1d7040, #6fd596) }
.missed { --tone: light-dark(#b02a18, #ff9585) }

/* A contrast theme doesn't recolour a pressed button, so this one has to use the theme's own pair. */
@media (forced-colors: active) {
  .tag[aria-pressed="true"] { --tone: HighlightText; border-color: Highlight; background: Highlight; color: HighlightText }
}

.things { display: flex; flex-wrap: wrap }
.things li { flex: none; margin: 0 }
.things .tag :global(svg) { grid-row: auto; width: 1rem }

/* On a phone the labels keep to one row, which scrolls. */
@media (max-width: 36rem) {
  ul { grid-template-columns: none; grid-auto-flow: column; grid-auto-columns: 10.25rem; overflow-x: auto }
}

@media (max-width: 36rem), (max-height: 36rem) {
  .things { flex-wrap: nowrap; overflow-x: auto }
}
