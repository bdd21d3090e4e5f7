.guide { width: 38rem }
h2 { font: 700 1.5rem var(--font-heading); outline: none }
h3 { margin: 0; font: 700 1.15rem var(--font-heading) }

ol, .parts { display: grid; gap: 0.75rem; padding: 0; list-style: none }
li { display: grid; align-content: start; gap: 0.125rem; margin: 0 }

.parts { --icon-size: 2.5rem; grid-template-columns: repeat(3, 1fr) }
.parts li { justify-items: center; padding: 0.625rem; border-radius: 0.5rem; background: var(--muted); text-align: center }

.moves { grid-template-columns: repeat(auto-fit, minmax(min(9.5rem, 45%), 1fr)) }
.moves li { justify-self: center; width: 100%; max-width: 16rem }
.sketch { width: 100%; border-radius: 0.5rem; background: #b07f4f }

.turns > li { grid-template-columns: 1fr min(11rem, 38%); align-items: center; gap: 0 0.75rem; padding-top: 0.75rem; border-top: 1px solid var(--border) }
.turns > li > div { display: grid; gap: 0.125rem }
.refits { --icon-size: 1.25rem; grid-column: 1 / -1; gap: 0.125rem; margin: 0 0 0.375rem }
.refits li { display: flex; align-items: center; gap: 0.375rem }
