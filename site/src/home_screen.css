.team-name { color: var(--team-text) }
.results li { align-items: center }
.results .badge { align-self: center; max-width: 50%; height: auto; white-space: normal; overflow-wrap: anywhere }
.suggestion { display: grid; gap: 1rem; align-content: space-between; border-color: transparent; background: var(--team-tint) }
