.boards { fill: url(#planks) }
.seams { stroke: #8a5f36; stroke-width: 1; opacity: 0.6 }
.gravel { fill: url(#pebbles) }
.stones { stroke-width: 4; stroke-linecap: round }

.sill { fill: #e3d3ae }
.door { fill: #b8402e }
.sign { fill: #625d4e; font: 700 19px var(--font-sans); letter-spacing: 2px; text-anchor: middle }
.way-out { fill: none; stroke: #625d4e; stroke-width: 4; stroke-linecap: round; stroke-linejoin: round }

.fringe { fill: none; stroke: #ecdcbc; stroke-width: 7; stroke-dasharray: 2 4 }
.rug { fill: url(#weave); stroke: #5d222a; stroke-width: 10 }

.obstacles { filter: drop-shadow(3px 5px 4px #2a170866) }
.wall { fill: #33302f }
.counter { fill: #e6e8e4; stroke: #5f6662; stroke-width: 3 }
.hob { fill: #2c2f33 }
.burner { fill: none; stroke: #8f969c; stroke-width: 2.5 }
.stairs { fill: #e2d6c0; stroke: #33302f; stroke-width: 4 }
.step { stroke: #8d8069; stroke-width: 2 }
.cartons { fill: #6f4e25 }
.carton { fill: #dcb273; stroke: #8c6731; stroke-width: 1.5 }
.tape { stroke: #c39551; stroke-width: 11 }
.sticker { fill: #fffaf0 }
