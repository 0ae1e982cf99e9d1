svg { display: block; width: 100%; height: 100%; overflow: visible; user-select: none }
.plank { fill: light-dark(#c9995c, #7a5532) }
.invitation { fill: var(--faint); font: italic 19px var(--font-heading); text-anchor: middle }

.member { transition: translate .6s cubic-bezier(.3, 1.25, .5, 1) }
.size { transition: scale .6s ease-out }
.name { font-size: 13px }
.name, .caption { fill: var(--ink); font-weight: 600; text-anchor: middle }
.caption tspan { fill: var(--faint) }
.caption.crowded tspan { fill: light-dark(var(--wrong), #ff8f8f) }

.branches { animation: grow .7s ease-in }
.branch { fill: none; stroke: var(--paint); stroke-width: 3; stroke-linecap: round }
.branch.wanted { stroke-dasharray: 1 7 }

@keyframes grow { from { opacity: 0 } }

/* A doll who's inside another waits for the lid to come off before she steps out. */
.showing .member { transition: translate .7s .25s cubic-bezier(.3, 1.25, .5, 1), opacity .15s .25s }
.showing .member.tucked { opacity: 0; transition: translate .5s ease-in, opacity .2s .4s }
.showing .size { transition-delay: .25s }
.branch { transition: opacity .5s .5s }
.branch.tucked { opacity: 0; transition: opacity .2s }
