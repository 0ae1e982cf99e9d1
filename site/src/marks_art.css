/* An outline is thick and filled, and a clue is bold and upright. Marks are thin and dashed. */
.reach { fill: none; stroke: var(--paint); stroke-width: 5; stroke-dasharray: 15 10 }

.penciled { --graphite: light-dark(#414c5e, #c8d2e2) }
.penciled rect { fill: var(--paper); stroke: var(--graphite); stroke-width: 2; stroke-dasharray: 7 6.5; rotate: -6deg }

.penciled text {
  fill: var(--graphite);
  font: italic 400 48px var(--font-figures);
  text-anchor: middle;
  dominant-baseline: central;
}
