h2 { margin: 0; font: 700 1.3rem var(--font-heading) }

.title { display: flex; flex: 1 1 16rem; align-items: center; gap: 0.5rem; margin: 0 }
.title input { flex: 1; min-width: 0; font: 700 1.15rem var(--font-heading) }

.menus { display: flex; flex-wrap: wrap }
.menus :global(button.ghost) { gap: 0.25rem; padding-inline: 0.4375rem }
.what { text-transform: capitalize }

.name { display: flex; align-items: center; justify-content: space-between; min-height: 2rem }
fieldset { display: grid; gap: 0.25rem }

.box { grid-template-columns: 1.75rem 1fr; gap: 0.3125rem; padding: 0.375rem 0.375rem 0.5rem }
.box label { color: inherit }

/* There's always room for two, so that the controls below seldom move. */
.problems { grid-column: 1 / -1; min-height: 2lh; font-weight: 500 }
.problems :global(p) { margin: 0 }

.numbers { display: grid; grid-auto-flow: column; grid-auto-columns: minmax(0, 1fr); gap: 0.3125rem }
.numbers label { gap: 0.125rem; margin: 0 }
.numbers input { width: 100%; padding-inline: 0.375rem }

.buttons { display: grid; grid-template-columns: 1fr auto; gap: 0.5rem }
.buttons button { min-height: 2.875rem }
.try { font: 700 1.25rem var(--font-heading) }

.sharing { display: grid; grid-template-columns: minmax(0, 1fr) auto; gap: 0.25rem 0.5rem }
.sharing small { grid-column: 1 / -1; color: var(--muted-foreground) }
