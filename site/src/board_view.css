.tray {
  height: 100%;
  aspect-ratio: 1;
  margin: 0 auto;
  padding: clamp(6px, 1.6vw, 14px);
  border-radius: 20px;
  background: var(--paper);
  box-shadow: var(--lift);
}

svg { display: block; width: 100%; overflow: visible; user-select: none }

/* One finger draws, and two are left to the browser, to zoom and move the page. */
svg.playing { cursor: crosshair; touch-action: pinch-zoom }

.draft { fill: var(--paint); fill-opacity: .16; stroke: var(--paint); stroke-width: 8 }
.draft.faceless { --paint: var(--faint); stroke-dasharray: 16 12 }
.draft.refused { --paint: var(--wrong); fill-opacity: .08; stroke-dasharray: 2 16; stroke-linecap: round }
.handle circle { fill: var(--gold); stroke: var(--paint); stroke-width: 5 }

svg:focus { outline: none }
.cursor { display: none; fill: none; stroke: var(--ink); stroke-width: 6 }
svg:focus-visible .cursor { display: block }

.spotlight circle { fill: none; stroke: var(--ink); stroke-width: 6 }
.spotlight.reason circle { fill: #f2bd4540; stroke-dasharray: 14 11.1 }
.spotlight.subject circle { fill: #ffd970; stroke-width: 3; animation: beckon .9s ease-in-out infinite alternate }

@keyframes beckon { from { scale: 1.1 } to { scale: 1.45; opacity: .6 } }

.demo { --span: 492px; --end: 450px; animation: demo-fade 3.6s 10 }
.ghost-outline { fill: var(--paint); fill-opacity: .07; stroke: var(--paint); stroke-width: 5; stroke-dasharray: 14 10 }
.ghost-outline { animation: demo-stretch 3.6s ease-in-out 10 }
.demo circle { fill: var(--ink); opacity: .22; animation: demo-slide 3.6s ease-in-out 10 }

@keyframes demo-fade { 0%, 90%, 100% { opacity: 0 } 15%, 75% { opacity: 1 } }
@keyframes demo-stretch { 0%, 20% { width: 92px; height: 92px } 60% { width: var(--span); height: var(--span) } }
@keyframes demo-slide { 0%, 20% { cx: 50px; cy: 50px } 60% { cx: var(--end); cy: var(--end) } }
