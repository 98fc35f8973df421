// The box that hides the mice's tackle.
import ./mouse

const rings = [
  (-58, -6), (-30, -16), (2, -20), (32, -15), (60, -5), (-42, 2), (-12, -2), (16, -2), (42, 3),
]

pub view CerealBox(pulley_count: Int) {
  <g class="box" aria-hidden="true">
    <rect class="shadow" x="22" y="16" width="848" height="354" rx="6"/>
    <rect class="card" x="12" y="6" width="856" height="356" rx="6"/>
    <path
      class="rays"
      d="M 690 362 L 330 6 H 450 Z M 690 362 L 560 6 H 650 Z M 690 362 L 740 6 H 830 Z M 690 362 L 868 90 V 220 Z M 690 362 L 12 60 V 190 Z"
    />
    <path
      class="band"
      d="M 12 312 q 107 -24 214 0 t 214 0 t 214 0 t 214 0 V 356 q 0 6 -6 6 H 18 q -6 0 -6 -6 Z"
    />
    <path class="flap" d="M 52 6 V 362 M 52 150 h -22 v 68 h 22"/>
    <g transform="rotate(-4 300 150)">
      <text class="maker" x="92" y="72">"SIR SQUEAKALOT’S"</text>
      <text class="brand" x="86" y="156">"Toasted"</text>
      <text class="brand large" x="86" y="262">"MOATS"</text>
    </g>
    <text class="slogan" x="92" y="346">"Fortified with iron, string and secrets"</text>
    <Bowl/>
    <Offer pulley_count={pulley_count}/>
  </g>
}

view Bowl() {
  <g transform="translate(650 250)">
    <g transform="translate(-4 -58) scale(3.1)">
      <mouse.Face/>
      <path class="crown" d="M -6 -8 l -1.5 -9 l 4.5 4 l 3 -6 l 3 6 l 4.5 -4 l -1.5 9 Z"/>
    </g>
    <ellipse class="milk" rx="96" ry="22"/>
    for i, (x, y) in rings key i { <ellipse class="ring" cx={x} cy={y} rx="11" ry="8"/> }
    <path class="bowl" d="M -96 0 q 96 36 192 0 q -4 66 -60 82 h -72 q -56 -16 -60 -82 Z"/>
    <path class="stripe" d="M -86 32 q 86 32 172 0"/>
  </g>
}

// The offer is a clue.
view Offer(pulley_count: Int) {
  <g transform="translate(778 92) rotate(9)">
    for turn in [0, 22, 45, 67] {
      <rect
        class="burst"
        x="-54"
        y="-54"
        width="108"
        height="108"
        rx="5"
        transform="rotate({turn})"
      />
    }
    <text class="offer" y="-30">"INSIDE:"</text>
    <text class="offer count" y="10">
      if pulley_count == 0 { "NO" } else { "{pulley_count}" }
    </text>
    <text class="offer" y="29">"movable"</text>
    <text class="offer" y="46">
      if pulley_count == 1 { "pulley" } else { "pulleys" }
    </text>
  </g>
}
