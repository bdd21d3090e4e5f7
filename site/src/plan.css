svg { display: block; width: 100%; user-select: none; touch-action: none }
text { text-anchor: middle }

.shadow { filter: drop-shadow(3px 6px 4px #2a170880) }
.owner { fill: #fffdf5; stroke: #1d1710b0; stroke-width: 4; stroke-linejoin: round; paint-order: stroke; font: 600 17px var(--font-sans) }

.gone { opacity: 0; transition: opacity 0.8s 1s }
.letter { fill: #fffdf5; stroke: #4a2f16; stroke-width: 5; paint-order: stroke; font: 700 20px var(--font-sans) }

.piece:not(.gone) { cursor: crosshair }
.piece .leg { cursor: pointer }

.shaft, .shaft-edge { fill: none; stroke: #ffd23f; stroke-width: 5; pointer-events: none }
.shaft-edge { stroke: #4a2f16; stroke-width: 8 }
#plan .handle { cursor: grab }
.handle circle { fill: #ffd23f; stroke: #4a2f16; stroke-width: 2.5 }
#plan .handle:hover circle { fill: #ffe588 }
.head { fill: #4a2f16 }
.hand { fill: none; stroke: #4a2f16; stroke-width: 2.6; stroke-linecap: round; stroke-linejoin: round }
