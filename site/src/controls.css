fieldset { display: grid; gap: 0.125rem }

.slider { display: grid; grid-template-columns: auto 1fr auto; align-items: center; column-gap: 0.25rem }
.name, .reading { grid-area: 1 / 1 / 2 / 4; font-size: 0.875rem }
.reading { justify-self: end; font-weight: 600 }
input { width: 100%; margin: 0 }

.buttons { display: grid; grid-template-columns: 1fr auto; gap: 0.5rem }
.buttons button { min-height: 2.875rem }
.shove { font: 700 1.25rem var(--font-heading) }

.prediction { margin: 0; padding: 0.375rem; border-radius: 0.375rem; background: var(--muted); font-weight: 600; text-align: center }
.outlook-good { background: #c9f2d5; color: #11512b }
.outlook-bump { background: #ffe2b0; color: #6b3a00 }
