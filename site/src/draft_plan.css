.fault { fill: #e8321c55; stroke: #e8321c; stroke-width: 7; stroke-linejoin: round }
.selection { fill: none; stroke: #ffd23f; stroke-width: 4; stroke-dasharray: 12 7; stroke-linejoin: round }

.knob { cursor: grab }
.knob circle { fill: #ffd23f; stroke: #4a2f16; stroke-width: 2.5 }
.knob:hover circle { fill: #ffe588 }
.knob path { fill: none; stroke: #4a2f16; stroke-width: 2.6; stroke-linecap: round; stroke-linejoin: round }
