nav { display: flex; gap: 0.25rem }

/* Each button is a little tower. */
nav button {
  display: grid;
  place-content: center;
  justify-items: center;
  width: 2.3rem;
  height: 2.8rem;
  padding: 0.45rem 0 0;
  border-radius: 0;
  line-height: 1.1;
  font-weight: 700;
  background: light-dark(#ebdfc4, #40342d);
  clip-path: polygon(0 0, 22% 0, 22% 14%, 39% 14%, 39% 0, 61% 0, 61% 14%, 78% 14%, 78% 0, 100% 0, 100% 100%, 0 100%);
}

nav button:hover { background: light-dark(#e0cfa8, #54453b) }
nav button:focus-visible { outline-offset: -4px; outline-color: currentColor }
nav button[aria-current="true"] { background: var(--primary); color: var(--primary-foreground) }

/* A window is lit for each cheese that's been won. */
.windows { display: flex; gap: 2px; margin-top: 2px }
i { width: 7px; height: 9px; border-radius: 4px 4px 0 0; background: rgb(0 0 0 / 0.2) }
i.lit { background: #ffc21f; box-shadow: inset 0 0 0 1px #8a5a12 }

@media (width < 900px) {
  nav { flex: 1 0 100%; order: 1; margin-bottom: 0.6rem }
  nav button { flex: 1; width: auto; min-width: 0 }
}
