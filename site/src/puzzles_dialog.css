.puzzles { width: min(860px, 100vw - 20px); max-width: none }
h3 { margin: 18px 0 6px; color: var(--faint); font: italic 1.05rem var(--font-heading) }
.workshop { display: grid; grid-template-columns: repeat(auto-fit, minmax(140px, 1fr)); gap: 8px }
.workshop button:not(.primary) { box-shadow: inset 0 0 0 1px var(--faint) }
.tiles { display: grid; grid-template-columns: repeat(auto-fill, minmax(min(180px, 46%), 1fr)); gap: 6px }

.tile { display: flex; align-items: center; justify-content: start; gap: 10px; padding: 6px 8px; border-radius: 12px; text-align: start }
.tile:hover { background: var(--cloth) }
.tile[aria-current] { background: var(--cloth); box-shadow: inset 0 0 0 2px var(--gold) }
.tile svg { flex: none; width: 32px; height: 48px }
.tile b { display: block; font-weight: 600; line-height: 1.2 }
.tile small { display: block; color: var(--faint) }
.tile .word { white-space: nowrap }
.tile .code { overflow-wrap: anywhere }
.tile .drawn { color: var(--lacquer) }
.unpainted { --paint: #dcbd8e; --hair: #c39a62; --gold: #ecd6b0; --leaf: #dcbd8e }
