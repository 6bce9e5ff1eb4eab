.match { display: grid; gap: 0.85rem; align-content: start }
.match > *, .corner > p { margin-block: 0 }
:global(dialog) .match { padding: 0; border: 0 }
.corners { display: grid; grid-template-columns: repeat(auto-fit, minmax(min(13rem, 100%), 1fr)); gap: 0.6rem }
.corner { display: flex; flex-direction: column; gap: 0.6rem; padding: 0.85rem; border-radius: var(--radius); background: var(--team-tint) }
.corner button { height: auto; min-height: 2.75rem; margin-top: auto; padding-block: 0.4rem; line-height: 1.25; white-space: normal }
.says { font-weight: 600; color: var(--team-text) }
.note { font-style: italic; white-space: pre-line }
