#status { min-height: 3rem; margin: 12px 0 8px; font-size: 1rem; text-align: center; text-wrap: balance }
.refusal, .wrong-address { color: light-dark(var(--wrong), #ff8f8f); font-weight: 600 }
#status.solved { color: var(--lacquer); font: italic 1.2rem/1.25 var(--font-heading) }

@media (width < 760px), (height < 500px) {
  #status { align-content: center; min-height: 54px; margin: 4px 0; font-size: .9rem; line-height: 18px }
  #status.solved { font-size: 1rem; line-height: 18px }
}
