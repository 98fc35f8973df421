// The fridge, and the door that's its drawbridge.
import math { pi }
import ../rules/tackle { travel }
import ./layout { Point, eyelet_y, floor_y, notch }
import ./mouse

const hinge = Point { x: 418.0, y: 632.0 }

// The cord runs from a guide above the hinge to a knot on the door. At these distances, the length
// of the ruler takes the door from shut to flat.
const guide_height = 190.0
const knot_distance = 105.0
const resting_cord = 151.0

// The door's angle from upright, in radians, by the law of cosines.
fn door_angle(drop: F64) -> F64 {
  cord = resting_cord + drop * notch
  squares = guide_height * guide_height + knot_distance * knot_distance - cord * cord
  (squares / (2.0 * guide_height * knot_distance)).clamp(-1.0, 1.0).acos()
}

fn along_door(drop: F64, distance: F64) -> Point {
  angle = door_angle(drop)
  Point { x: hinge.x + angle.sin() * distance, y: hinge.y - angle.cos() * distance }
}

pub view Fridge(drop: F64, is_celebrating: Bool) {
  live knot = along_door(drop, knot_distance)
  live guide_y = hinge.y - guide_height

  <Moat/>
  <path class="light" d="M 414 484 L 580 610 V 640 H 414 Z" opacity={0.1 + door_angle(drop) * 0.3}/>
  <Protractor/>
  <Keep/>
  <path class="cord" d="M {hinge.x} {eyelet_y} V {@guide_y} L {@knot.x} {@knot.y}"/>
  <circle class="guide" cx={hinge.x + 4.0} cy={@guide_y - 2.0} r="6"/>
  <g
    class="door"
    transform="translate({hinge.x} {hinge.y}) rotate({(door_angle(drop) * 180.0 / pi).to_fixed(1)})"
  >
    <rect class="enamel" y="-148" width="15" height="152" rx="5"/>
    <path class="planks" d="M 3 -142 V -2"/>
    <path class="chrome" d="M 15 -128 h 7 v 36 h -7"/>
    <path class="pointer" d="M 0 -160 l -5 12 h 10 Z"/>
    <circle class="guide" cy={-knot_distance} r="3.5"/>
    <circle class="guide" r="5"/>
  </g>
  if is_celebrating {
    for x in [452, 494, 536] {
      <g transform="translate({x} {hinge.y})"><mouse.Cheering/></g>
    }
  }
}

view Keep() {
  <path class="flagpole" d="M 334 404 V 372"/>
  <path class="flag" d="M 334 372 l 30 8 l -30 8 Z"/>
  <path class="chrome" d="M 308 650 V {floor_y - 2.0} M 394 650 V {floor_y - 2.0}"/>
  <path
    class="enamel"
    d="M 290 642 V 402 h 20 v 16 h 14 v -16 h 20 v 16 h 14 v -16 h 20 v 16 h 14 v -16 h 20 V 642 q 0 10 -10 10 H 300 q -10 0 -10 -10 Z"
  />
  <path class="shine" d="M 299 428 V 460 M 299 486 V 632"/>
  <path class="seam" d="M 290 472 H 412"/>
  <path
    class="slit"
    d="M 325 458 v -18 a 5 5 0 0 1 10 0 v 18 Z M 367 458 v -18 a 5 5 0 0 1 10 0 v 18 Z"
  />
  <path class="inside" d="M 412 632 H 356 V 520 q 0 -36 40 -36 h 16 Z"/>
  <path class="shelves" d="M 357 540 H 411 M 357 586 H 411"/>
  <path class="cheese" d="M 364 584 v -18 l 40 -10 v 28 Z"/>
  <circle class="hole" cx="392" cy="570" r="3.5"/>
  <circle class="hole" cx="377" cy="575" r="2.5"/>
  <rect class="jam" x="386" y="512" width="18" height="26" rx="4"/>
  <ellipse class="egg" cx="372" cy="528" rx="7" ry="10"/>
  <path class="pie" d="M 362 618 h 44 l -5 13 h -34 Z M 362 618 q 22 -18 44 0"/>
  <g transform="rotate(-7 326 530)">
    <rect class="note" x="308" y="506" width="38" height="46"/>
    <text x="327" y="530">"NO"</text>
    <text x="327" y="543">"CATS"</text>
    <circle class="jam" cx="327" cy="508" r="5"/>
  </g>
}

view Moat() {
  <path
    class="water"
    d="M 420 654 q 8 -5 16 0 t 16 0 t 16 0 t 16 0 t 16 0 t 16 0 t 16 0 t 16 0 V {floor_y} H 420 Z"
  />
  <rect class="sponge" x="546" y="648" width="52" height="20" rx="4"/>
  <rect class="scourer" x="546" y="647" width="52" height="7" rx="3"/>
}

view Protractor() {
  live (top, bottom) = (along_door(F64(-travel), 172.0), along_door(F64(travel), 172.0))

  <path class="tape edge" d="M {@top.x} {@top.y} A 172 172 0 0 1 {@bottom.x} {@bottom.y}"/>
  <path class="tape" d="M {@top.x} {@top.y} A 172 172 0 0 1 {@bottom.x} {@bottom.y}"/>
  for mark in -travel..=travel {
    (inner, outer) = (
      along_door(F64(mark), 160.0),
      along_door(F64(mark), if mark % 2 == 0 { 169.0 } else { 165.0 }),
    )
    <path class="tick" d="M {inner.x} {inner.y} L {outer.x} {outer.y}"/>
    if mark % 2 == 0 and mark > -travel {
      label = along_door(F64(mark), 177.0)
      <text class="mark" x={label.x} y={label.y + 4.0}>"{mark.abs()}"</text>
    }
  }
}
