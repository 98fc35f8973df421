.advice { min-height: 3em }
.refused { color: var(--primary-text); font-weight: 700 }
.accepted { color: light-dark(#226b3f, #7fd6a0); font-weight: 700 }
.price { font-size: 0.8rem; color: var(--muted-foreground) }
.row { --gap: 0.25rem }
ul { display: flex; flex-wrap: wrap; gap: 0.3rem; margin: 0; padding: 0; list-style: none; outline: none }
ul:not(:has(li)) { display: none }

li {
  display: flex;
  align-items: center;
  margin: 0;
  padding-left: 0.5rem;
  border-radius: 8px;
  border-left: 7px solid var(--cord);
  background: color-mix(in srgb, var(--cord) 15%, transparent);
  font-size: 0.85rem;
}
