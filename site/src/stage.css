.stage {
  --ink: #33282a;
  --twine: #8a6a43;
  --pointer: #c92f22;
  --ruler: #fff3c9;
  --ruler-edge: #c2a75f;
  display: block;
  width: 100%;
  user-select: none;
  touch-action: pinch-zoom;
}

.lifted { translate: 0 -390px }

@media (prefers-reduced-motion: no-preference) {
  .lid { transition: translate 1.1s cubic-bezier(0.6, -0.15, 0.4, 1) 0.2s }
}

.can-cut :global(.rope:hover) { cursor: pointer; opacity: 0.55 }
.grip { cursor: grab }
.grip:active { cursor: grabbing }

.name, .reading { text-anchor: middle; fill: #e3d2bd }
.name { font: 14px var(--font-sans) }
.reading { font: 700 22px var(--font-sans) }
.reading.moved { fill: #ffd04a }

@media (width < 600px) {
  .name { font-size: 17px }
  .reading { font-size: 27px }
}
