@import "stet/look";

/* The lawn is green, and each side of the street has a color of its own. */
@palette { color: #2f7d32; gray: warm }

:root {
  --font-size: 1rem;
  --radius: 0.85rem;
  --font-heading: ui-rounded, "Arial Rounded MT Bold", "Nunito", var(--font-sans);
  --odd: #cf4318;
  --even: #1d66c4;
  --sun: #f4b728;
}

/* Whatever is inside .odd or .even can use that side's colors. */
.odd { --team: var(--odd); --team-text: light-dark(#b5350f, #ff9b76) }
.even { --team: var(--even); --team-text: light-dark(#1858ab, #8dbdff) }
.odd, .even { --team-tint: color-mix(in srgb, var(--team) 11%, var(--card)) }

/* These hold what people have typed, which may be one long word. */
h1, h2, hgroup, .card, .empty, dialog.confirm { overflow-wrap: anywhere }

h1, h2 { font-weight: 800 }
main.flow section { border-top-color: transparent; padding-top: 0 }
main.flow section h2 { font-size: 1.3rem }
.columns { align-items: start }
label input[role=combobox] { width: 100% }
button.team { background: var(--team); border-color: var(--team); color: white }

.wordmark { font-family: var(--font-heading); font-weight: 800; font-size: 1.15em; white-space: nowrap }
.wordmark > span { color: var(--team-text) }
.wordmark > small { font-size: 0.7em; letter-spacing: 0; font-weight: 500; font-style: italic; color: var(--muted-foreground) }
.account-link { margin-inline-start: auto }
.account-link span { max-width: 9rem; overflow: hidden; text-overflow: ellipsis }

.shell nav a { position: relative }
.waiting-count { min-width: 1.3rem; padding-inline: 0.3rem; border-radius: 1rem; background: var(--sun); color: #3d2b00; font-size: 0.8rem; font-weight: 800; line-height: 1.3rem; text-align: center }

/* On a phone, the bar's icons are above their words. */
@media (width < 48rem) {
  .waiting-count { position: absolute; top: 0.15rem; inset-inline-start: calc(50% + 0.6rem) }
}

/* A string of pennants in three colors. */
.bunting {
  height: 1.4rem;
  background: repeating-linear-gradient(90deg, var(--odd) 0 1.6rem, var(--sun) 0 3.2rem, var(--even) 0 4.8rem);
  mask: conic-gradient(from -28deg at 50% 100%, black 56deg, transparent 0) 0 0 / 1.6rem 100%;
}

/* A screen that's about one thing. */
.single { width: 100%; max-width: 32rem; margin-inline: auto }

.cards { display: grid; grid-template-columns: repeat(auto-fill, minmax(min(var(--card-width, 19rem), 100%), 1fr)); gap: 0.85rem; padding: 0; list-style: none }
.cards.roomy { --card-width: 30rem }

/* These are pressed outdoors, with one thumb. */
.choices > :is(button, .button) { flex: 1 1 auto; height: auto; min-height: 2.75rem; padding-block: 0.4rem; line-height: 1.25; white-space: normal }

/* Signing in */
.sign-in { width: 100%; max-width: 24rem; margin-inline: auto }
.signed-out { visibility: hidden }
.sign-in-again { width: 26rem; border: 0; background: none; box-shadow: none }
.sign-in-again[open] { display: grid; gap: 1rem }
.sign-in-again > .row { order: -1 }
.sign-in-again::backdrop { background: var(--background) }
fieldset[name=code] { display: contents }
