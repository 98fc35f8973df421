.ruler { fill: var(--ruler); stroke: var(--ruler-edge) }
.tick { stroke: var(--ink); stroke-width: 1 }
.mark { font: 11px var(--font-sans); fill: var(--ink); text-anchor: middle }
.cord { stroke: var(--twine); stroke-width: 3 }
.pointer { fill: var(--pointer) }

.knob, .steel, .copper, .wood, .jaw, .spring { stroke: var(--ink); stroke-width: 1.5; stroke-linejoin: round }
.knob-a { fill: var(--handle-a) }
.knob-b { fill: var(--handle-b) }
.knob-c { fill: var(--handle-c) }
.letter { font: 800 20px var(--font-sans); fill: white; text-anchor: middle }
.steel, .spring { fill: #cfd8dc }
.copper { fill: #dd8c58 }
.wood { fill: #dfb678 }
.hollow { fill: #c99a58 }
.gleam { fill: none; stroke: white; stroke-width: 2; stroke-linecap: round }

.clamp { cursor: pointer; outline: none }
.reach { fill: transparent }
.clamp:focus-visible .reach { stroke: var(--ink); stroke-width: 2 }
.peg { translate: 17px 0; opacity: 0.7; transition: translate 0.15s, opacity 0.15s }
.jaw { fill: #f4e3c1; transform-origin: 14px 0; transition: rotate 0.15s, fill 0.15s }
.upper { rotate: 9deg }
.lower { rotate: -9deg }
.clamp:hover .peg { opacity: 1 }
[aria-pressed="true"] .peg { translate: 0 0; opacity: 1 }
[aria-pressed="true"] .jaw { rotate: 0deg; fill: var(--clamp) }

.invitation path { fill: white; stroke: var(--ink); stroke-width: 1.5; stroke-linejoin: round }
.invitation text { font: 700 16px var(--font-sans); fill: var(--ink); text-anchor: middle }

.jam-sign, .invitation { pointer-events: none }
.jam-sign path { fill: #ffd04a; stroke: var(--ink); stroke-width: 2; stroke-linejoin: round }
.jam-sign text { font: 800 20px var(--font-sans); fill: #a51e12; text-anchor: middle }

@media (prefers-reduced-motion: no-preference) {
  .jam-sign { animation: pop 0.25s cubic-bezier(0.3, 1.8, 0.6, 1) }
}

@keyframes pop { from { scale: 0.3 } }
