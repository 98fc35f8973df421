header { display: grid; grid-template-columns: 1fr auto; align-items: center; margin-bottom: 0.4rem }
h2 { margin: 0; font-size: 1.1rem }
small { grid-column: 1 / -1; font: 0.8rem var(--font-sans); color: var(--muted-foreground) }

.sheet { margin-inline: 0; padding-inline: 0; border-radius: 10px }

/* A column is as wide as its longest figure, and the sheet scrolls if they don't all fit. */
.notebook :global(table) { width: 100%; table-layout: auto }
.notebook :global(:is(th, td)) { padding: 0.35rem 0.15rem; text-align: center; min-width: 0; max-width: none }
.notebook :global(:is(col, th)) { width: auto !important }
.notebook :global(th > *) { justify-content: center }

.distance { font-weight: 700 }
.distance.still { font-weight: 400; color: var(--muted-foreground) }
.pulled, .clamped { display: inline-block; border-radius: 1rem; padding: 0.1rem 0.45rem }
.clamped { font-size: 0.72rem; padding-inline: 0.3rem; background: var(--clamp); color: #2b1400 }
.pulled { width: auto; min-width: 2.5rem; text-align: center; color: white; font-weight: 700 }
.pulled + .clamped { display: block; width: fit-content; margin: 0.15rem auto 0 }
.pulled:hover { filter: brightness(1.15) }
.pulled-a { background: var(--handle-a) }
.pulled-b { background: var(--handle-b) }
.pulled-c { background: var(--handle-c) }

.yours { display: block; font-size: 0.8rem; font-weight: 700; color: light-dark(#c4200f, #ff9184) }
.score.agrees { color: light-dark(#226b3f, #7fd6a0); font-weight: 700 }

/* A long notebook scrolls by itself, so that the buttons stay beside the picture. */
@media (width >= 900px) {
  .sheet { max-height: max(17rem, 100dvh - 30.5rem) }
}
