.spot { outline: none }
.spot.open { cursor: pointer }
.reach { fill: transparent }
.halo { fill: transparent; stroke-width: 2; stroke-dasharray: 5 4; transition: fill 0.12s }
.open .halo { stroke: white }
.open:hover .halo { fill: rgb(255 255 255 / 0.35); stroke-dasharray: none }
.spot:focus-visible .halo { stroke: var(--ink); stroke-width: 3.5; stroke-dasharray: none }
text { font: 13px var(--font-sans); fill: #f8ead2; text-anchor: middle }
.legend { font: italic 15px var(--font-heading); fill: #4a3428 }

.loose { pointer-events: none }
.loose path { fill: none; stroke: var(--cord, white); stroke-width: 5; stroke-linecap: round }
.loose circle { fill: var(--cord, white); stroke: var(--ink); stroke-width: 1.5 }
