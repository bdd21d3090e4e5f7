text { text-anchor: middle }

.shadow { filter: drop-shadow(3px 6px 4px #2a170880) }
.owner { fill: #fffdf5; stroke: #1d1710b0; stroke-width: 4; stroke-linejoin: round; paint-order: stroke; font: 600 17px var(--font-sans) }
.letter { fill: #fffdf5; stroke: #4a2f16; stroke-width: 5; paint-order: stroke; font: 700 20px var(--font-sans) }
