svg { display: block; width: 100%; user-select: none }
text { text-anchor: middle }

.chalk polygon, .chalk path {
  fill: #ffffff14;
  stroke: #fffdf5;
  stroke-width: 3.5;
  stroke-linecap: round;
  stroke-linejoin: round;
}
.chalk polygon { stroke-dasharray: 38 6 17 5 52 7 }
.chalk text { fill: #fffdf5; font: italic 600 24px var(--font-heading) }

.shadow { filter: drop-shadow(3px 6px 4px #2a170880) }
.owner { fill: #fffdf5; font: 600 17px var(--font-sans) }

.gone { opacity: 0; transition: opacity 0.8s 0.6s }
.letter { fill: #fffdf5; stroke: #4a2f16; stroke-width: 5; paint-order: stroke; font: 700 20px var(--font-sans) }
