.big-screen { display: grid; gap: 2.5vh; align-content: center; min-height: 95dvh; max-width: 185dvh; margin-inline: auto; padding: 1rem 3vw; text-align: center }
h1 { font-size: clamp(1.4rem, 4.5vw, 6rem); line-height: 1.1 }
h1 a { text-decoration: none }
p { font-size: clamp(1rem, 2.1vw, 3rem); color: var(--muted-foreground) }
