.body { fill: var(--paint); stroke: color-mix(in oklab, var(--paint) 65%, black); stroke-width: 1.5 }
.trim { fill: var(--gold) }
.skin { fill: #ffe9d2 }
.hair { fill: var(--hair) }
.cheek { fill: #f59a8e }
.apron { fill: #fffaf0 }
.line, .eyes, .mouth { fill: none; stroke: #3a2218; stroke-width: 1.9; stroke-linecap: round }
.eyes { stroke-width: 4.6 }
.mouth { stroke: #b8232b; stroke-width: 2.4 }
.smile { fill: #b8232b }

.count {
  fill: #2c1a12;
  font: 700 35px var(--font-figures);
  text-anchor: middle;
  dominant-baseline: central;
}

.token.content { animation: hop .45s ease-out }
.token.crowded { animation: wobble .5s ease-in-out }
.token.crowded .apron { fill: var(--wrong); stroke: white; stroke-width: 3 }
.token.crowded .count { fill: white }

@keyframes hop { 40% { translate: 0 -10px } }
@keyframes wobble { 25% { rotate: -10deg } 70% { rotate: 8deg } }

.knot { fill: var(--gold); stroke: #b9821a; stroke-width: 1 }
.seam { stroke: color-mix(in oklab, var(--paint) 55%, black); stroke-width: 2 }
.petal { fill: var(--petal, var(--paint)) }
.leaf { fill: var(--leaf, #4d9a4a) }
.silhouette { fill: var(--ink); fill-opacity: .04; stroke: var(--faint); stroke-width: 3; stroke-dasharray: 8 9; stroke-linecap: round }

.figure.opening .upper { transform-origin: -48px -62px; animation: open 1.1s ease-in-out }

@keyframes open { 30%, 70% { translate: -2px -16px; rotate: -22deg } }
