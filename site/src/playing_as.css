.household { flex-wrap: wrap; row-gap: 0; height: auto }
.household :global([role=tab]) { min-height: 2.75rem }
.household :global(.waiting-count) { position: static }
.name { max-width: 9rem; overflow: hidden; text-overflow: ellipsis }
.panel { gap: 1.5rem }

/* This stays in view under the top bar, however far the screen is scrolled. */
.playing-as {
  position: sticky;
  top: 3.5rem;
  z-index: 1;
  max-width: none;
  padding: 0.35rem 0.85rem;
  overflow: hidden;
  border-radius: var(--radius);
  background: var(--team);
  color: white;
  font-weight: 700;
  text-overflow: ellipsis;
  white-space: nowrap;
}
