nav { display: grid; grid-template-columns: repeat(10, 2.3rem) auto; gap: 0.25rem }
.mystery { height: 2.8rem; padding-inline: 0.7rem; font-weight: 700 }

@media (width < 900px) {
  nav { flex: 1 0 100%; order: 1; grid-template-columns: repeat(10, minmax(0, 1fr)) auto; margin-bottom: 0.6rem }
}

@media (width < 420px) {
  nav { gap: 2px }
  .mystery { padding-inline: 0.15rem; font-size: 0.7rem }
}
