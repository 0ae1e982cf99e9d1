#status { text-align: center; text-wrap: balance }
#status.solved { color: var(--lacquer); font-family: var(--font-heading); font-style: italic }
.refusal, .wrong-address { color: light-dark(var(--wrong), #ff8f8f); font-weight: 600 }
