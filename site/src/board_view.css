.tray {
  padding: clamp(6px, 1.6vw, 14px);
  border-radius: 20px;
  background: var(--paper);
  box-shadow: var(--lift);
}

svg { display: block; width: 100%; overflow: visible; user-select: none }
