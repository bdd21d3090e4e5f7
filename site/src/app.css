.page { max-width: 110rem; margin: auto; padding: 0.75rem 1.25rem 1rem }

header { display: flex; flex-wrap: wrap; align-items: center; gap: 0.5rem 1.5rem; margin-bottom: 0.75rem }
h1 { margin: 0; font-size: 1.6rem; color: var(--primary-text) }

/* The plan is as large as it can be while everything still fits in the window. */
main {
  display: grid;
  grid-template-columns: minmax(0, max(36rem, (100dvh - 15.5rem) * 1.8125)) 21rem;
  justify-content: center;
  align-items: start;
  gap: 1.25rem;
}

.stage { display: grid; gap: 0.625rem }
h2 { margin: 0; font: 700 1.3rem var(--font-heading) }
hgroup h2 { white-space: pre-wrap; overflow-wrap: anywhere }
hgroup p { margin: 0; color: var(--muted-foreground) }
.sheet { overflow: hidden; border-radius: 6px; box-shadow: 0 6px 20px #2a170833 }
.heading { display: flex; align-items: end; justify-content: space-between; gap: 0.5rem }
.toolbar { flex-wrap: wrap; align-items: center }
.tools { display: flex; flex: none }
.advice { margin: 0; font-weight: 500 }
#bad-link { display: flex; align-items: center; justify-content: space-between; margin-bottom: 0.75rem }

.bench {
  display: grid;
  gap: 0.75rem;
  padding: 0.875rem 1rem 1rem;
  border: 1px solid var(--border);
  border-radius: 0.75rem;
  background: var(--card);
}
header .tools { margin-inline-start: auto }

/* When the doors need a row of their own, the tools stay beside the name. */
@media (max-width: 70rem) {
  header > :global(nav) { order: 1 }
}

/* In a low window the controls scroll, and the plan stays in view. */
@media (max-height: 36rem) and (orientation: landscape) {
  main { grid-template-columns: minmax(0, (100dvh - 1rem) * 1.8125) 18rem }
  .stage { display: contents }
  .heading, .advice, .stage > :global(ul) { grid-column: 1 / -1 }
  .sheet { position: sticky; top: 0.5rem; grid-area: 2 / 1 }
  .bench { grid-area: 2 / 2 }
}

/* On a narrow screen the controls go below the plan, which stays in view as they scroll. */
@media (max-width: 60rem) and (orientation: portrait), (max-width: 36rem) {
  .page { padding-inline: 0.5rem }
  h1 { font-size: 1.35rem }
  header { column-gap: 0.5rem }
  header > :global(nav) { width: 100% }
  main { display: flex; flex-direction: column; align-items: stretch; gap: 0.625rem }
  .stage { display: contents }
  .heading { align-items: start }

  /* The plan takes at most half the window, and the focus scrolls into the part that's below it. */
  .sheet { position: sticky; top: 0; z-index: 1; align-self: center; width: min(100%, 50svh * 1.8125) }
  :global(html) { scroll-padding-top: calc(min(100vw / 1.8125, 50svh) + 0.25rem) }

  /* The browser doesn't scroll to a control that's just at the window's edge. */
  :global(html) { scroll-padding-bottom: 5svh }

  .word { position: absolute; width: 1px; height: 1px; overflow: hidden; clip-path: inset(50%) }
}
