nav { display: flex; gap: 0.3125rem }

.door {
  display: grid;
  place-content: center;
  flex: 0 1 2.5rem;
  width: 2.5rem;
  height: 2.625rem;
  border: 1px solid var(--border);
  border-radius: 1.25rem 1.25rem 0.1875rem 0.1875rem;
  background: var(--card);
  font-weight: 700;
  line-height: 1.1;
  text-align: center;
}

.door:hover { border-color: var(--primary) }
.door[aria-current] { border-color: var(--primary); background: var(--primary); color: var(--primary-foreground) }

/* The stars that have been earned are drawn over three faint ones. */
.stars { position: relative; font-size: 0.6875rem; color: light-dark(#c98400, #ffc526); text-align: start }
.stars::after { content: "★★★"; display: block; color: var(--foreground); opacity: 0.15 }
.stars span { position: absolute; z-index: 1 }
.door[aria-current] .stars { color: inherit }
