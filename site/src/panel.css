.panel { display: grid; grid-template-columns: minmax(0, 1fr); gap: 0.8rem }
.task { padding: 0.7rem 0.9rem 0.8rem; border: 1px solid var(--border); border-radius: 14px; background: var(--card) }
.hint { margin: 0.4rem 0 0.2rem; padding: 0.5rem 0.7rem; border-radius: 8px; background: light-dark(#fff3c9, #463a1c); white-space: pre-line }
header { display: flex; align-items: center; justify-content: space-between }
h2 { margin: 0; font-size: 1.25rem }
.task :global([role="tab"]) { flex: 1 1 auto; justify-content: center }
.step { display: grid; gap: 0.6rem; padding: 0.7rem 0 0 }
.step :global(p) { margin: 0 }

/* On a phone, the buttons have to be in sight along with the picture. */
@media (width < 900px) {
  .task { order: 1 }
  .panel :global(.notebook) { order: 2 }
}
