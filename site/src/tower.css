.tower {
  display: grid;
  place-content: center;
  justify-items: center;
  width: 100%;
  min-width: 0;
  height: 2.8rem;
  padding: 0.45rem 0 0;
  border-radius: 0;
  line-height: 1.1;
  font-weight: 700;
  background: light-dark(#ebdfc4, #40342d);
  clip-path: polygon(0 0, 22% 0, 22% 14%, 39% 14%, 39% 0, 61% 0, 61% 14%, 78% 14%, 78% 0, 100% 0, 100% 100%, 0 100%);
}

.tower:hover { background: light-dark(#e0cfa8, #54453b) }
.tower:focus-visible { outline-offset: -4px; outline-color: currentColor }
.tower[aria-current="true"] { background: var(--primary); color: var(--primary-foreground) }

/* A window is lit for each cheese that's been won. */
.windows { display: flex; gap: 2px; margin-top: 2px }
i { width: 7px; height: 9px; border-radius: 4px 4px 0 0; background: rgb(0 0 0 / 0.2) }
i.lit { background: #ffc21f; box-shadow: inset 0 0 0 1px #8a5a12 }

@media (width < 420px) {
  .tower { font-size: 0.75rem }
  .windows { gap: 1px }
  i { width: 6px }
}
