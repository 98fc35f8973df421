.stage {
  --ink: #33282a;
  --twine: #8a6a43;
  --pointer: #c92f22;
  --goal: #3f9d62;
  --ruler: #fff3c9;
  --ruler-edge: #c2a75f;
  display: block;
  width: 100%;
  user-select: none;
  touch-action: manipulation;
}

/* One finger drags from these, and scrolls from anywhere else. An inline element has no touch-action. */
.grip, .stage :global(.spot) { display: block; touch-action: pinch-zoom }

.lifted { translate: 0 -390px }

@media (prefers-reduced-motion: no-preference) {
  .lifted { animation: lift 1.1s 0.15s backwards cubic-bezier(0.6, -0.15, 0.4, 1) }
}

@keyframes lift { from { translate: 0 0 } }

.behind-bucket { opacity: 0.25 }
.can-cut :global(.rope:hover) { cursor: pointer; opacity: 0.55 }
.grip { cursor: grab }

/* With :active here, a browser would give a handle the touches that just miss it, swipes included. */
.grip.held { cursor: grabbing }

.name, .reading { text-anchor: middle; fill: #e3d2bd }
.name { font: 14px var(--font-sans) }

/* A long fraction shrinks to fit its column. */
.reading { --size: 22px; font: 700 min(var(--size), 120px / var(--length)) var(--font-sans) }
.reading.moved { fill: #ffd04a }

@media (width < 600px) {
  .name { font-size: 17px }
  .reading { --size: 27px }
}
