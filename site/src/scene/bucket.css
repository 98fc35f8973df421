.ledge, .pencil, .pail, .milk, .puddle { stroke: var(--ink); stroke-width: 1.5; stroke-linejoin: round }
.ledge { fill: var(--goal) }
.bracket, .bail { fill: none; stroke: var(--ink); stroke-width: 2 }
.ghost { fill: rgb(255 255 255 / 0.45); stroke: var(--goal); stroke-width: 2; stroke-dasharray: 5 4 }
.pencil { fill: #ffd04a }
.pail { fill: #4f8fc0 }
.milk, .puddle { fill: white }
text { font: 800 11px var(--font-sans); fill: white; text-anchor: middle }

.bucket { transform-origin: 0 28px }
.tipped { rotate: -115deg }
.stream { fill: none; stroke: white; stroke-width: 9; stroke-linecap: round; opacity: 0; filter: drop-shadow(0 0 1px var(--ink)) }

@media (prefers-reduced-motion: no-preference) {
  .tipped { transition: rotate 0.5s ease-in }
  .stream { animation: pour 1.6s 0.3s }
  .puddle { animation: spread 1.2s 0.55s backwards ease-out }
}

@keyframes pour {
  0% { opacity: 1; stroke-dasharray: 0 1 }
  20%, 75% { opacity: 1; stroke-dasharray: 1 0; stroke-width: 9 }
  100% { opacity: 1; stroke-dasharray: 1 0; stroke-width: 0 }
}

@keyframes spread { from { scale: 0 } }
