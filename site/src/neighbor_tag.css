.plate {
  display: inline-grid;
  place-items: end center;
  flex: none;
  min-width: 2.6em;
  height: 2.6em;
  padding: 0 0.35em 0.3em;
  border-radius: 0 0 0.3em 0.3em;
  clip-path: polygon(50% 0, 100% 36%, 100% 100%, 0 100%, 0 36%);
  background: var(--team);
  color: white;
  font-weight: 800;
  line-height: 1.2;
  font-variant-numeric: tabular-nums;
}

.tag { display: flex; align-items: center; gap: 0.75rem; min-width: 0 }
.tag > div { display: grid; min-width: 0; overflow-wrap: anywhere; line-height: 1.3 }
.tag strong { font-size: 1.05em }
.tag small { color: var(--muted-foreground) }
.guardian { display: block; color: var(--muted-foreground); font-weight: 600 }
