.toolbar { display: flex; flex-wrap: wrap; align-self: start; justify-content: center; gap: 6px }
button { min-height: 38px }

/* On a small phone the words alone keep the buttons in one row. */
@media (max-width: 384px), (min-width: 540px) and (max-height: 499px) {
  button { padding-inline: 8px }
  button :global(svg) { display: none }
}
