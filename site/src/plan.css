svg { display: block; width: 100%; user-select: none }
text { text-anchor: middle }

.shadow { filter: drop-shadow(3px 6px 4px #2a170880) }
.owner { fill: #fffdf5; font: 600 17px var(--font-sans) }

.gone { opacity: 0; transition: opacity 0.8s 0.6s }
.letter { fill: #fffdf5; stroke: #4a2f16; stroke-width: 5; paint-order: stroke; font: 700 20px var(--font-sans) }
