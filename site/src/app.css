header { display: flex; align-items: center; gap: 6px; padding: 12px 0 8px }
.emblem { flex: none; height: clamp(28px, 7vw, 42px) }
h1 { margin: 0 auto 0 4px; color: var(--lacquer); font-size: clamp(1rem, 4.3vw, 1.7rem); line-height: 1.1 }
