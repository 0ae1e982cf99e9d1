.page { max-width: 1180px; margin: 0 auto; padding: 0 clamp(10px, 3vw, 28px) 20px }
header { display: flex; align-items: center; gap: 10px; padding: 14px 0 }
h1 { margin: 0; color: var(--lacquer); font-size: clamp(1.2rem, 4.6vw, 1.8rem) }
