.problem { display: flex; gap: 0.375rem; color: light-dark(#b02a18, #ff9585) }
.problem :global(svg) { flex: none; height: 1lh }
