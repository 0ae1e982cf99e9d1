.lid {
  transform-box: fill-box;
  transform-origin: center;
  animation: settle .55s ease-out;
  transition: translate .8s ease-in, rotate .8s ease-in, scale .8s ease-out, opacity .45s .35s, visibility .8s;
}

.lid.lifted { translate: 6% -22%; rotate: 9deg; scale: 1.12; opacity: 0; visibility: hidden }
.lacquer { fill: var(--paint); stroke: color-mix(in oklab, var(--paint) 65%, black); stroke-width: 4 }
.gilding { fill: none; stroke: #ffe6a3; stroke-width: 6; stroke-linecap: round; stroke-dasharray: 0 16 }
.ray { fill: #ffe6a3 }
.medallion { fill: #fffaf0 }

@keyframes settle { from { scale: 1.15; opacity: 0 } }
