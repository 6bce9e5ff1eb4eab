input[type=search] { flex: 1 1 14rem; max-width: 24rem }

.street { display: grid; grid-template-columns: 1fr clamp(1.25rem, 7vw, 5rem) 1fr; gap: clamp(0.4rem, 2vw, 1.5rem) }

.road {
  border-radius: 1rem;
  background:
    repeating-linear-gradient(transparent 0 1rem, var(--sun) 0 2.5rem) center / 3px 100% no-repeat,
    #4a4f58;
}

.sidewalk { display: grid; gap: 0.6rem; align-content: start; min-width: 0 }
.sidewalk h2 { color: var(--team-text) }
.sidewalk h2 small { color: var(--muted-foreground); font-weight: 400 }

.house { display: flex; flex-wrap: wrap; align-items: start; gap: 0.4rem 0.75rem; padding: 0.6rem; border-radius: var(--radius); background: var(--team-tint) }
.house ul { flex: 1 1 11rem; display: grid; gap: 0.35rem; min-width: 0; margin: 0; padding: 0; list-style: none }
.house li { margin: 0 }

.person { display: flex; flex-wrap: wrap; align-items: center; justify-content: space-between; gap: 0.2rem 0.5rem; min-height: 2.6rem; padding: 0.4rem 0.6rem; overflow-wrap: anywhere }
a.person { border: 1px solid var(--border); border-radius: calc(var(--radius) * 0.7); background: var(--card); color: inherit; text-decoration: none }
a.person:hover { border-color: var(--team) }
.person .badge { max-width: 100%; height: auto; white-space: normal }
.unmet { background: var(--team); color: white }
