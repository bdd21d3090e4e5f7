.guide { width: 38rem }
h2 { font: 700 1.5rem var(--font-heading); outline: none }

ol, .parts { display: grid; gap: 0.75rem; padding: 0; list-style: none }
li { display: grid; align-content: start; gap: 0.125rem; margin: 0 }

.parts { --icon-size: 2.5rem; grid-template-columns: repeat(3, 1fr) }
.parts li { justify-items: center; padding: 0.625rem; border-radius: 0.5rem; background: var(--muted); text-align: center }

ol { grid-template-columns: repeat(auto-fit, minmax(min(9.5rem, 45%), 1fr)) }
ol li { justify-self: center; width: 100%; max-width: 16rem }
.sketch { width: 100%; border-radius: 0.5rem; background: #b07f4f }
