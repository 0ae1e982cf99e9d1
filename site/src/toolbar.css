.toolbar { display: flex; flex-wrap: wrap; align-self: start; justify-content: center; gap: 6px; container-type: inline-size }
button { min-height: 38px }

/* Where it's narrow, the words alone keep the buttons in one row. A touch screen has larger ones. */
@container (width < 25em) {
  button { flex: auto; padding-inline: 4px }
  button :global(svg) { display: none }
}
