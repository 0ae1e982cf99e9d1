.masthead { display: flex; align-items: center; gap: 6px }
.emblem { flex: none; height: clamp(28px, 7vw, 42px) }
h1 { margin: 0 auto 0 4px; color: var(--lacquer); line-height: 1.1 }
