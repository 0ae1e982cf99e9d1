.help { width: min(760px, 100vw - 20px); max-width: none }
.halves { display: grid; grid-template-columns: repeat(auto-fit, minmax(260px, 1fr)); gap: 8px 28px }
figure { max-width: 300px; margin: 0 auto }
svg { display: block; width: 100% }
figcaption { margin-top: 6px; color: var(--faint); font-size: .85rem; text-align: center }
h3 { margin: 12px 0 4px; color: var(--faint); font: italic 1.05rem var(--font-heading) }
p, ol, ul { margin: 0 0 10px }
ol, ul { padding-inline-start: 1.3em }
ol li { margin-bottom: 10px; font-size: 1rem }
