.help { width: min(44rem, 100vw - 1.5rem); max-width: none }
h2 { outline: none }
ol { margin: 0 0 1rem; padding-left: 1.3rem }
.lessons { display: grid; grid-template-columns: repeat(auto-fit, minmax(9rem, 1fr)); gap: 0.75rem }
figure { margin: 0; padding: 0.6rem; border-radius: 12px; background: #e7f1ec }
figcaption { font-size: 0.85rem; text-align: center; color: #33282a }
svg { display: block; width: 100%; max-width: 9.5rem; margin: 0 auto 0.3rem }
.cord { fill: none; stroke: #e2473a; stroke-width: 4 }
.wheel, .nail { fill: #ffd04a; stroke: #33282a; stroke-width: 1.5 }
.nail { fill: #e4e9eb }
.hanger { stroke: #4f5a60; stroke-width: 4; stroke-linecap: round }
.weight { fill: #6b5343 }
.weight.handle { fill: var(--handle-a) }
text { font: 700 15px var(--font-sans); fill: white; text-anchor: middle }
