.team-name { color: var(--team-text) }
.results li { align-items: center }
.results .badge { align-self: center }
.suggestion { display: grid; gap: 1rem; align-content: space-between; border-color: transparent; background: var(--team-tint) }
