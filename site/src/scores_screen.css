.stats { grid-template-columns: repeat(3, 1fr); border: 0; text-align: center }
.stats > div { border: 0 }
.stats dt { font-size: 0.9em }
.ranked { display: flex; align-items: center; gap: 0.6rem; overflow-wrap: anywhere }
.ranked :global(.plate) { font-size: 0.75rem }
.latest li { flex-wrap: nowrap }
.latest li > div { flex: 1; overflow-wrap: anywhere }
.latest strong { color: var(--team-text) }
.point { flex: none; padding: 0.3rem 0.6rem; border-radius: 1rem; background: var(--team); color: white; font-weight: 800 }
