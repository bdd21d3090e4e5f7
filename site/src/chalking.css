.chalking button { width: 100%; min-height: 2.875rem }
.chalking :global(p) { margin: 0 0 0.5rem }
