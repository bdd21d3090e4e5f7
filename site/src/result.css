h2 { margin: 0.5rem 0 0; font: 700 1.75rem var(--font-heading); text-align: center }

ul { display: grid; gap: 0.75rem; margin: 0.5rem 0; padding: 0; list-style: none }
li { display: flex; align-items: center; gap: 0.75rem; color: var(--muted-foreground) }
li :global(svg) { flex: none; width: 2.5rem; height: 2.5rem; stroke-width: 1.25 }
.earned { color: inherit; font-weight: 600 }
.earned :global(svg) { fill: #ffc526; stroke: #a86f00 }

@media (prefers-reduced-motion: no-preference) {
  .earned :global(svg) { animation: land 0.45s cubic-bezier(0.3, 1.6, 0.6, 1) backwards }
  .earned:nth-child(2) :global(svg) { animation-delay: 0.15s }
  .earned:nth-child(3) :global(svg) { animation-delay: 0.3s }
}

@keyframes land { from { scale: 0; rotate: -120deg } }

.moved-in { margin: 0; padding: 0.75rem; border-radius: 0.375rem; background: #ecd0a0; color: #3d2a10 }

.buttons { display: flex; gap: 0.5rem }
.buttons button { min-height: 2.875rem }
.buttons button:first-child { flex: 1 }
.primary { font: 700 1.25rem var(--font-heading) }
