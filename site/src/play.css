.play { width: min(100%, 100dvh - 240px) }
#status { min-height: 3em; margin: 12px 0 0; text-align: center; text-wrap: balance }
.refusal { color: light-dark(var(--wrong), #ff8f8f); font-weight: 600 }
