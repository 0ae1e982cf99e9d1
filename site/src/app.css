header { display: flex; align-items: center; gap: 6px; padding: 12px 0 8px }
.emblem { flex: none; height: clamp(28px, 7vw, 42px) }
h1 { margin: 0 auto 0 4px; color: var(--lacquer); font-size: clamp(1rem, 4.3vw, 1.7rem); line-height: 1.1 }

@media (width < 760px), (height < 500px) {
  header { padding: 6px 0 2px }
}

/* A low window keeps a little of that for under the buttons. */
@media (height < 500px) {
  header { padding-top: 2px }
}

/* On the narrowest phones, smaller letters keep the name to two lines. */
@media (width < 340px) {
  h1 { font-size: .875rem }
}

/* Beside the board, there's only room for the name in small letters. */
@media (width >= 540px) and (height < 500px), (480px <= width < 540px) and (aspect-ratio >= 6 / 5) {
  .emblem, .wide-only { display: none }
  header { container-type: inline-size }
  h1 { font-size: 1rem }
  @container (width < 270px) { h1 { font-size: .875rem } }
}
