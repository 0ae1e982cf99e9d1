.outline { animation: appear .25s ease-out }

.shell {
  fill: color-mix(in oklab, var(--paint) var(--wash), var(--paper));
  stroke: var(--paint);
  stroke-width: 9;
}

.beads { fill: none; stroke: #fff3d0; stroke-width: 3.6; stroke-linecap: round; stroke-dasharray: 0 14 }
.grid-line { stroke: var(--ink); stroke-opacity: .13; vector-effect: non-scaling-stroke }

.depth circle { fill: transparent; transition: fill .2s }

.depth text {
  fill: var(--ink);
  font: 700 52px var(--font-figures);
  text-anchor: middle;
  dominant-baseline: central;
}

.depth.exact circle { fill: var(--paper); stroke: var(--right); stroke-width: 3 }
.depth.exact text { fill: var(--right); font-size: 42px }
.depth.over circle { fill: var(--wrong) }
.depth.over text { fill: white; font-size: 42px }

@keyframes appear { from { opacity: 0 } }
