fieldset { display: grid; gap: 0.125rem }

.slider { display: grid; grid-template-columns: auto 1fr auto; align-items: center; column-gap: 0.25rem }
.name, .reading { grid-area: 1 / 1 / 2 / 4; font-size: 0.875rem }
.reading { justify-self: end; font-weight: 600 }
input { width: 100%; margin: 0 }

.buttons { display: grid; grid-template-columns: 1fr auto; gap: 0.5rem }
.buttons button { min-height: 2.875rem }
.shove { font: 700 1.25rem var(--font-heading) }
