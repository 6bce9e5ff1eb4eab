.game { display: grid; gap: 0.85rem; align-content: start }
.game > * { margin-block: 0 }
