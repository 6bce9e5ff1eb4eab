.team-name { color: var(--team-text) }
.suggestion { display: grid; gap: 1rem; align-content: space-between; border-color: transparent; background: var(--team-tint) }
