.toolbar { display: flex; flex-wrap: wrap; align-self: start; justify-content: center; gap: 6px }
button { min-height: 38px }
