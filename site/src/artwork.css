.frame { fill: var(--frame); stroke: var(--frame); stroke-width: 2; stroke-linejoin: round }
.bolster { fill: var(--bolster); stroke: var(--frame); stroke-width: 1.5 }
.cushion { fill: var(--cushion); stroke: var(--frame); stroke-width: 1.5 }
.stitches { stroke: var(--frame); stroke-width: 4; stroke-linecap: round }

.sofa { --frame: #17394f; --bolster: #2b6489; --cushion: #3b7ea8 }
.armchair { --frame: #5a2450; --bolster: #8d4380; --cushion: #a85a9a }
.piano { --frame: #101014 }

.desk .frame { fill: #f0dcb4; stroke: #6b4a26 }
.grain { fill: none; stroke: #dcc293; stroke-width: 1.5 }
.blotter { fill: #3d5a4c }
.paper { fill: #fffdf6; stroke: #c9b994 }
.mug { fill: #5b3a22; stroke: #fffdf6; stroke-width: 2.5 }

.lid { fill: #2b2b35 }
.gleam { stroke: #5a5a6b; stroke-width: 2.5; stroke-linecap: round }
.keys { fill: #fbf7ea }
.sharps { stroke: #101014; stroke-width: 10; stroke-dasharray: 3 3 3 7 3 3 3 3 3 7 }

.plate { fill: #fffaf0; stroke: #0005 }
.axle { stroke: #8a93a0; stroke-width: 4; stroke-linecap: round }
.tyre { fill: var(--wheel) }
.felt .pad { fill: var(--felt) }
.rubber .pad { fill: var(--rubber) }
.seam { fill: none; stroke: #fffc; stroke-width: 1.4; stroke-dasharray: 2.5 3 }
.tread { stroke: #0006; stroke-width: 1.8; stroke-linecap: round }
.icon-of-fitting { flex: none; width: var(--icon-size, 1.625rem); height: var(--icon-size, 1.625rem) }
