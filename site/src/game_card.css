.game { display: grid; gap: 0.85rem; align-content: start }
.story { overflow-wrap: anywhere }
