.outcome { display: grid; gap: 0.5rem }
.spilled { color: var(--primary-text); font-weight: 700 }
.nearly { font-size: 0.85rem; color: var(--primary-text) }
h3 { margin: 0; font-size: 1.05rem; text-align: center }
ul { margin: 0; padding: 0; list-style: none }
li { display: flex; align-items: center; gap: 0.4rem; margin: 0.15rem 0; font-weight: 700 }
.met { color: light-dark(#226b3f, #7fd6a0) }

.cheeses { display: grid; grid-template-columns: repeat(3, 1fr) }
.cheeses li { flex-direction: column; gap: 0.2rem; font-size: 0.8rem; text-align: center }
.cheeses svg { width: 3.5rem; height: auto }
.cheeses path { fill: #ffd04a; stroke: #8a5a12; stroke-width: 1.5; stroke-linejoin: round }
.cheeses circle { fill: #dd9c3c }
.missed { color: var(--muted-foreground); font-weight: 400; text-decoration: line-through }
.missed svg { filter: grayscale(1); opacity: 0.3 }
