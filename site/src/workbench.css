fieldset { display: grid; gap: 0.25rem }

.box, .leg { display: grid; grid-template-columns: 1.75rem repeat(3, minmax(0, 1fr)); gap: 0.3125rem; padding-inline: 0.375rem }

.box { margin-bottom: 0.25rem; padding-block: 0.375rem }

.tray {
  display: grid;
  justify-items: center;
  padding: 0.25rem;
  border-radius: 0.1875rem;
  background: #ecd0a0;
  box-shadow: inset 0 2px 4px #6f4e2555;
  color: inherit;
  line-height: 1.25;
}

.tray:hover:enabled { background: #f5dfb7 }
.tray:disabled { opacity: 0.7 }
.tray small { color: inherit }

/* The parts overlap once there are too many to lie side by side. */
.pile {
  --icon-size: 1.25rem;
  display: grid;
  grid-auto-flow: column;
  grid-auto-columns: minmax(0, 1.125rem);
  justify-items: center;
  align-items: center;
  height: 1.5rem;
  padding-inline: 0.25rem;
}

.letter { grid-area: 1 / 1; place-self: center }

.choice {
  grid-row: 1;
  display: grid;
  place-items: center;
  height: 2.25rem;
  border: 2px solid transparent;
  border-radius: 0.5rem;
  background: var(--muted);
}

.choice:first-of-type { grid-column: 2 }
.choice:hover:enabled { border-color: var(--border) }
.choice[aria-pressed="true"], .choice[aria-pressed="true"]:hover { border-color: var(--primary); background: var(--card) }
.choice[aria-pressed="false"] :global(svg) { opacity: 0.65; scale: 0.8 }
.choice[aria-pressed="false"]:disabled { background: none; filter: grayscale(1); opacity: 0.3 }

/* The button that turns a wheel shares the wheel's cell. */
.turn { grid-area: 1 / 2; place-self: center end; margin-inline-end: 0.25rem }
.leg:has(.turn) .choice:first-of-type { padding-inline-end: 2rem }
