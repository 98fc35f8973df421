// The things that hang outside the box, and the rulers that they're measured by. Each is drawn from
// x = 0, for its caller to put in place.
import ../rules/rigging { Part }
import ../rules/tackle { travel }
import ./layout { clamp_y, eyelet_y, pointer_y }
import ./mouse

pub view Ruler() {
  live top = pointer_y(F64(-travel)) - 9.0

  <rect
    class="ruler"
    x="-46"
    y={@top}
    width="26"
    height={pointer_y(F64(travel)) + 9.0 - @top}
    rx="3"
  />
  for mark in -travel..=travel {
    y = pointer_y(F64(mark))
    <path class="tick" d="M -20 {y} h {if mark % 2 == 0 { -9 } else { -5 }}"/>
    if mark % 2 == 0 {
      <text class="mark" x="-37" y={y + 4.0}>"{mark.abs()}"</text>
    }
  }
}

// A cord with a pointer at its end, and something that hangs from that.
pub view Tail(part: Part, drop: F64, children: view()) {
  <path class="cord" d="M 0 {pointer_y(drop)} V {eyelet_y}"/>
  <g class="load" data-part={part.name} transform="translate(0 {pointer_y(drop).to_fixed(1)})">
    children()
    <path class="pointer" d="M -21 0 L 0 -5 a 5 5 0 0 1 0 10 Z"/>
  </g>
}

pub view Handle(part: Part, is_straining: Bool) {
  <rect class="reach" x="-34" y="-10" width="68" height="112"/>
  <g transform="translate(0 38)"><mouse.Dangling is_straining={is_straining}/></g>
  <circle class="knob knob-{part.name}" cy="22" r="17"/>
  <text class="letter" y="29">{part.label}</text>
}

pub view Spoon(part: Part) {
  match part {
    :teaspoon => {
      <path
        class="steel"
        d="M -4 8 a 4 4 0 0 1 8 0 L 2 44 c 12 6 10 26 -2 26 c -12 0 -14 -20 -2 -26 Z"
      />
      <path class="gleam" d="M -4 54 q -2 6 1 10"/>
    }
    :ladle => {
      <path class="copper" d="M -3 6 h 6 V 52 H 18 a 18 20 0 0 1 -36 0 H -3 Z"/>
      <path class="gleam" d="M -12 57 q 2 7 7 9"/>
    }
    else => {
      <path
        class="wood"
        d="M -4 7 a 4 4 0 0 1 8 0 L 4 50 c 16 6 15 38 -4 38 c -19 0 -20 -32 -4 -38 Z"
      />
      <ellipse class="hollow" cy="70" rx="8" ry="12"/>
    }
  }
}

// A clothes peg, which waits beside its cord until it's clamped on.
pub view Clamp(part: Part, is_on: Bool, on.toggle) {
  <g
    class="clamp"
    role="button"
    tabindex="0"
    aria-label="Clamp {part.noun}"
    aria-pressed={is_on}
    transform="translate(0 {clamp_y})"
    on.click={on.toggle()}
    on.keydown.enter={on.toggle()}
    on.keydown.space.prevent={on.toggle()}
  >
    <rect class="reach" x="-22" y="-26" width="82" height="52" rx="10"/>
    <g class="peg">
      <path class="jaw upper" d="M -10 -1 v -4 q 0 -3 4 -3 H 38 v 4 L 14 -1 Z"/>
      <path class="jaw lower" d="M -10 1 v 4 q 0 3 4 3 H 38 v -4 L 14 1 Z"/>
      <circle class="spring" cx="14" r="3.5"/>
    </g>
  </g>
}

pub view JamSign(x: F64) {
  <g transform="translate({max(x, 84.0)} 446) rotate(-6)">
    <g class="jam-sign">
      <path d="M -62 -18 l 20 2 l 8 -14 l 18 10 l 16 -13 l 14 13 l 20 -9 l 7 13 l 22 -1 l -6 16 l 11 14 l -21 4 l -6 14 l -21 -9 l -18 12 l -14 -12 l -22 9 l -5 -14 l -23 -2 l 9 -16 Z"/>
      <text y="8">"Jammed!"</text>
    </g>
  </g>
}

// What the first mouse says to someone who hasn't pulled anything yet.
pub view Invitation(x: F64) {
  <g class="invitation" transform="translate({x} 606)">
    <path d="M 0 -6 l 12 12 H 98 q 10 0 10 10 v 18 q 0 10 -10 10 H -36 q -10 0 -10 -10 v -18 q 0 -10 10 -10 H -6 Z"/>
    <text x="31" y="31">"Drag me down!"</text>
  </g>
}
