.enamel, .inside, .cheese, .jam, .egg, .pie, .note, .sponge, .scourer, .flag, .guide {
  stroke: var(--ink);
  stroke-width: 1.5;
  stroke-linejoin: round;
}

.enamel { fill: #8fd0c9; stroke-width: 2 }
.shine, .planks { stroke: #e6faf6; stroke-width: 4; stroke-linecap: round }
.seam, .flagpole { stroke: var(--ink); stroke-width: 2 }
.chrome { fill: none; stroke: #6f7a80; stroke-width: 5; stroke-linecap: round; stroke-linejoin: round }
.slit { fill: #2f5553 }
.flag, .jam { fill: #d9482f }
.inside { fill: #fff6c4 }
.light { fill: #fff3a8 }
.shelves { stroke: #9db4b8; stroke-width: 3 }
.cheese, .sponge { fill: #ffd04a }
.hole, .pie { fill: #dd9c3c }
.egg, .note { fill: #fffdf6 }
.scourer { fill: #4d8f56 }
.water { fill: #6db5dd }
.guide { fill: #d8b04c }
.cord { fill: none; stroke: var(--twine); stroke-width: 3; stroke-linejoin: round }
.pointer { fill: var(--pointer) }
.tape { fill: none; stroke: var(--ruler); stroke-width: 25; stroke-linecap: square }
.tape.edge { stroke: var(--ruler-edge); stroke-width: 27 }
.tick { stroke: var(--ink); stroke-width: 1 }
text { font: 700 11px var(--font-sans); fill: var(--ink); text-anchor: middle }
.mark { font-weight: 400 }
