.toolbar { display: flex; align-self: start; justify-content: center; gap: min(6px, 1.6%); container-type: inline-size }
button { min-height: 38px }
button[aria-pressed="true"] { background: var(--ink); color: var(--paper) }

/* A line has more room under its letters than over them, so it's trimmed before it's centered.
   The pixel on top is for the letters that are taller than capitals. */
span { padding-top: 1px; text-box: trim-both cap alphabetic }

/* Where it's narrow, the words alone keep the buttons in one row. A touch screen has larger ones. */
@container (width < 33em) {
  button { flex: auto; padding-inline: 4px }
  button :global(svg) { display: none }
}

@container (width < 21em) {
  button { padding-inline: 2px; font-size: 5.4cqi }
}
