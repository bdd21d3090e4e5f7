.chalk polygon, .chalk path {
  fill: #ffffff14;
  stroke: #fffdf5;
  stroke-width: 3.5;
  stroke-linecap: round;
  stroke-linejoin: round;
}
.chalk polygon { stroke-dasharray: 38 6 17 5 52 7 }
.chalk text { fill: #fffdf5; font: italic 600 24px var(--font-heading); text-anchor: middle }

.track { fill: none; stroke-width: 4; stroke-linecap: round; stroke-linejoin: round; opacity: 0.3 }
.by-wheel { stroke: var(--wheel) }
.by-felt { stroke: #d5f7d0 }
.by-rubber { stroke: #9c1505 }

.scuff { fill: none; stroke: #ff6a4d; stroke-width: 4; stroke-linecap: round; stroke-linejoin: round }

.forecast { --ghost: #fff3d6 }
.outlook-good { --ghost: #6dff9e }
.outlook-bump { --ghost: #ffb037 }
.forecast .track { stroke-width: 5; stroke-dasharray: 0 10; opacity: 0.95 }
.echo { fill: #ffffff0d; stroke: #fff; stroke-opacity: 0.22; stroke-width: 1.5; stroke-linejoin: round }
.landing { fill: var(--ghost) }
.landing polygon { fill-opacity: 0.33; stroke: var(--ghost); stroke-width: 3; stroke-linejoin: round }
.burst { fill: #ffd23f; stroke: #8a2a0a; stroke-width: 2.5; stroke-linejoin: round }

.chalk.filled polygon { fill: #6dff9e40; stroke: #8dffb3; stroke-dasharray: none }
.stray { fill: #e8321c; stroke: #fff; stroke-width: 2.5 }
