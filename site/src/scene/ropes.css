.beam { fill: #7d5636; stroke: var(--ink); stroke-width: 1.5 }
.eyelet { fill: #4a3428; stroke: #d8b04c; stroke-width: 4 }
.outline, .strand, .twist { fill: none; stroke-linecap: round; stroke-linejoin: round }
.outline { stroke: var(--ink); stroke-width: 6 }
.strand { stroke: var(--cord); stroke-width: 4 }
.twist { stroke: rgb(255 255 255 / 0.6); stroke-width: 2; stroke-dasharray: 2 9 }
.guide, .nail { fill: #e4e9eb; stroke: var(--ink); stroke-width: 1.2 }

.wheel { fill: #ffd04a; stroke: var(--ink); stroke-width: 2 }
.rim { fill: none; stroke: #b8811f; stroke-width: 3; stroke-dasharray: 5.7 10 }
.hanger { fill: none; stroke: #4f5a60; stroke-width: 4; stroke-linejoin: round }
.hub { fill: #4f5a60 }
text { font: 700 14px var(--font-sans); fill: white; text-anchor: middle }
.spare .wheel { fill: #f6e6bd }
