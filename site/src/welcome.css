.welcome { max-width: 56rem }
.welcome > .columns { align-items: center }
.masthead { text-align: center }
.masthead p { max-width: none }
.masthead h1 { font-size: clamp(1.4rem, 6.5vw, 2.4rem) }

.how-to-play { display: grid; gap: 0.85rem; max-width: 24rem; margin-inline: auto; padding: 0; list-style: none; counter-reset: step }
.how-to-play li { position: relative; min-height: 2rem; padding-inline-start: 2.75rem; counter-increment: step }

.how-to-play li::before {
  content: counter(step);
  position: absolute;
  inset-inline-start: 0;
  display: grid;
  place-items: center;
  width: 2rem;
  height: 2rem;
  border-radius: 50%;
  background: var(--sun);
  color: #3d2b00;
  font-weight: 800;
}
