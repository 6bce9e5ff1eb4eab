/* Sizes follow the figure's own width, so that it suits a phone and a television alike. */
.tug {
  container-type: inline-size;
  width: 100%;
  margin-inline: 0;
  overflow: hidden;
  border-radius: calc(var(--radius) * 1.5);
  background: linear-gradient(light-dark(#d6ecff, #16243a), light-dark(#fff8e6, #2b3142) 85%);
}

figcaption {
  display: grid;
  grid-template-columns: 1fr auto 1fr;
  gap: 0.75rem;
  align-items: center;
  padding: max(0.75rem, 1.5cqw) 5cqw 0;
  font-family: var(--font-heading);
}

.team-score { display: grid; margin: 0; text-align: left; color: var(--team-text); line-height: 1; font-weight: 800 }
.team-score.even { text-align: right }
.team-score span { font-size: max(0.85rem, 1.8cqw); letter-spacing: 0.08em; text-transform: uppercase }
.team-score strong { font-size: max(2.75rem, 6.5cqw); font-weight: 800 }

.lead {
  margin: 0;
  padding: 0.35em 1em;
  border-radius: 2em;
  background: var(--card);
  color: var(--foreground);
  font-size: max(0.9rem, 1.9cqw);
  font-weight: 700;
  text-align: center;
}

svg { display: block; width: 100%; height: clamp(21cqw, 6rem, 24cqw); direction: ltr }
.house { fill: var(--team); opacity: 0.17 }
.windows { fill: light-dark(white, #f4b72866) }
.lawn { fill: light-dark(#86c55f, #2f5d2c) }
.chalk { stroke: white; stroke-width: 5; opacity: 0.85 }
.rope { fill: none; stroke: #b3813f; stroke-width: 6; stroke-linecap: round }
.flag { fill: var(--sun); stroke: #8a5a00; stroke-width: 2; stroke-linejoin: round }

.puller { --skin: #e0a878; fill: none; stroke-linecap: round; stroke-linejoin: round }
g:nth-child(1) > .puller { --skin: #8a5636; animation-delay: -0.5s }
g:nth-child(2) > .puller { --skin: #f3c9a5; animation-delay: -1s }
.legs { stroke: light-dark(#38404f, #aab4c8); stroke-width: 10 }
.shirt { stroke: var(--team); stroke-width: 21 }
.arm { stroke: var(--skin); stroke-width: 8 }
.head { fill: var(--skin) }
.cap { fill: var(--team) }

@media (prefers-reduced-motion: no-preference) {
  .contest { transition: transform 1.2s cubic-bezier(0.3, 1.5, 0.5, 1) }
  .puller { animation: heave 1.4s ease-in-out infinite alternate }
}

@keyframes heave { to { transform: skewX(4deg) } }
