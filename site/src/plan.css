.gone { opacity: 0; transition: opacity 0.8s 1s }
.piece:not(.gone) { cursor: crosshair }
.piece :global(.leg) { cursor: pointer }

.shaft, .shaft-edge { fill: none; stroke: #ffd23f; stroke-width: 5; pointer-events: none }
.shaft-edge { stroke: #4a2f16; stroke-width: 8 }
:global(#plan) .handle { cursor: grab }
.handle circle { fill: #ffd23f; stroke: #4a2f16; stroke-width: 2.5 }
:global(#plan) .handle:hover circle { fill: #ffe588 }
.head { fill: #4a2f16 }
.hand { fill: none; stroke: #4a2f16; stroke-width: 2.6; stroke-linecap: round; stroke-linejoin: round }
