.page { max-width: 1560px; margin-inline: auto; padding: 0 1.25rem 1rem }
header { display: flex; flex-wrap: wrap; align-items: center; gap: 0.5rem 1rem; min-height: 4rem; padding-block: 0.5rem }
h1 { flex: 1; font-size: 1.5rem; margin: 0 }
.tools { display: flex }

/* The picture is as large as the window's height allows, and the panel takes the rest. */
main {
  --stage-height: max(100dvh - 5rem, 30rem);
  display: grid;
  grid-template-columns: minmax(0, calc(var(--stage-height) * 880 / 724)) minmax(24.5rem, 1fr);
  gap: 1.25rem;
  align-items: start;
}

.frame {
  position: sticky;
  top: 0.5rem;
  overflow: hidden;
  border-radius: 14px;
  box-shadow: 0 0 0 1px rgb(60 40 20 / 0.25), 0 6px 20px rgb(60 40 20 / 0.18);
}

/* Beside the castles' buttons, there's only room for the title on two lines. */
@media (width < 1100px) {
  h1 { font-size: 1.2rem }
}

@media (width < 900px) {
  .page { padding: 0.4rem 0.5rem 1rem }
  header { gap: 0.3rem; padding-block: 0 }
  h1 { font-size: 1.1rem }
  main { grid-template-columns: minmax(0, 1fr); gap: 0.75rem }
  .frame { position: static; border-radius: 8px }
}
