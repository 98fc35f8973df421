.fur { fill: #a9a4a6; stroke: var(--ink); stroke-width: 1.2 }
.belly { fill: #ece5e0 }
.pink { fill: #f3a6a6 }
.eye { fill: var(--ink) }
.tail, .limb, .leg, .whiskers { fill: none; stroke-linecap: round; stroke-linejoin: round }
.tail, .leg { stroke: #dd8b8b; stroke-width: 2.5 }
.limb { stroke: #7d777a; stroke-width: 3.5 }
.whiskers { stroke: var(--ink); stroke-width: 0.6 }

@media (prefers-reduced-motion: no-preference) {
  .straining { animation: strain 0.14s 6 alternate ease-in-out }
  .cheering { animation: hop 0.32s infinite alternate ease-out }
}

@keyframes strain { from { rotate: -12deg } to { rotate: 12deg } }
@keyframes hop { to { translate: 0 -9px } }
