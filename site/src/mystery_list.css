.mysteries { width: min(32rem, 100vw - 0.75rem); max-width: none }
header { display: flex; align-items: center; justify-content: space-between; gap: 0.5rem; margin: 0 0 0.5rem }
h2, p, header button { margin: 0 }
.towers { display: grid; grid-template-columns: repeat(var(--columns), minmax(0, 1fr)); gap: 0.25rem; margin-top: 0.75rem }

@media (width < 480px) {
  .mysteries { padding: 0.75rem 0.4rem }
  .towers { column-gap: 2px }
}
