.controls { display: grid; gap: 0.5rem }
.row { --gap: 0.5rem; justify-content: space-between }
.segmented button { padding-inline: 0.65rem; min-width: 2rem }
.pull { flex: 1; color: white; border: 0; font-weight: 700; min-height: 2.5rem }
.pull:enabled:hover { filter: brightness(1.1) }
.pull-a { background: var(--handle-a) }
.pull-b { background: var(--handle-b) }
.pull-c { background: var(--handle-c) }
p { margin: 0; min-height: 1.5em; color: var(--muted-foreground) }
p.jammed { color: var(--primary-text); font-weight: 700 }

@media (width < 390px) {
  .segmented button { padding-inline: 0.5rem; min-width: 1.8rem }
}
