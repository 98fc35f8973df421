.shadow { fill: rgb(40 30 20 / 0.18) }
.card { fill: #d9482f; stroke: var(--ink); stroke-width: 2 }
.rays { fill: #e25d3c }
.band { fill: #24557a }
.flap { fill: none; stroke: rgb(60 15 5 / 0.35); stroke-width: 2 }
.maker { font: 700 20px var(--font-sans); letter-spacing: 4px; fill: #fff3d6 }
.slogan { font: italic 19px var(--font-heading); fill: #fff3d6 }

.brand {
  font: 900 84px var(--font-heading);
  fill: #fff8e6;
  stroke: #6d1c10;
  stroke-width: 10;
  stroke-linejoin: round;
  paint-order: stroke;
}

.brand.large { font-size: 108px; fill: #ffd04a }
.crown { fill: #ffd04a; stroke: var(--ink); stroke-width: 0.7; stroke-linejoin: round }
.milk, .bowl { fill: #fffdf6; stroke: var(--ink); stroke-width: 2.5 }
.bowl { fill: #bfe3ea }
.stripe { fill: none; stroke: #fffdf6; stroke-width: 8 }
.ring { fill: none; stroke: #dd9c3c; stroke-width: 8 }
.burst { fill: #ffd04a }
.offer { font: 700 16px var(--font-sans); fill: #6d1c10; text-anchor: middle }
.offer.count { font: 900 42px var(--font-heading) }
