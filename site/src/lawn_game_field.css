.chips { display: flex; flex-wrap: wrap; gap: 0.4rem }
.chips button { border-radius: 2rem }
.chips button[aria-pressed=true] { background: var(--primary); color: var(--primary-foreground) }
