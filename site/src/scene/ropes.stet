// A rigging as it's seen on the pegboard, or in the box once that's open.
import math { pi }
import ../rules/rigging { Cord, Knot, Pulley }
import ./curves
import ./layout { Layout, beam_y, eyelet_y, notch, wheel_radius, width }
import ./routes { Route }

pub view Ropes(scene: Layout, cords: List<Cord>, pulleys: List<Pulley>, on.pick: Int) {
  live laid = routes.routes(scene, cords)

  <rect class="beam" x="12" y="8" width={width - 24.0} height="28" rx="4"/>
  for pulley in pulleys { <Block scene={scene} cords={cords} pulley={pulley}/> }
  for part in scene.parts {
    <circle class="eyelet" cx={scene.x_of(part)} cy={eyelet_y} r="9"/>
  }
  for index, cord in cords key index {
    route = @laid.get(index) else continue
    <g
      class="rope cord-{index + 1}"
      role="presentation"
      on.click={if not event.touch { on.pick(index) }}
    >
      <Rope route={route} fed={paid_out(scene, cord.from)}/>
    </g>
  }
}

// How much cord has run toward a knot, in the picture's units.
fn paid_out(scene: Layout, knot: Knot) -> F64 {
  if knot is :part(part) { scene.drop_of(part) * notch } else { 0.0 }
}

view Rope(route: Route, fed: F64) {
  live path = curves.path(route)

  for i, turn in curves.guides(route) key i {
    <circle class="guide" cx={turn.center.x} cy={turn.center.y} r={max(turn.radius - 1.0, 2.0)}/>
  }
  <path class="outline" d={@path}/>
  <path class="strand" d={@path}/>
  <path class="twist" d={@path} stroke-dashoffset={fed}/>
  for i, corner in route key i {
    if corner.at.y == beam_y {
      <circle class="nail" cx={corner.at.x} cy={beam_y} r="6"/>
    }
  }
}

// A movable pulley, which is made of a button and a paper clip.
view Block(scene: Layout, cords: List<Cord>, pulley: Pulley) {
  live center = scene.wheel(pulley)
  live hook = scene.knot(:hook(pulley)).y - @center.y
  live degrees = scene.pose[pulley.index()] * notch / wheel_radius * 180.0 / pi
  live is_used = cords.any(cord => cord.touches(pulley))

  <g
    class="block"
    class.spare={not @is_used}
    data-pulley={pulley.number}
    transform="translate({@center.x} {@center.y.to_fixed(1)})"
  >
    <g transform="rotate({@degrees})">
      <circle class="wheel" r={wheel_radius - 1.0}/>
      <circle class="rim" r={wheel_radius - 5.0}/>
    </g>
    <path class="hanger" d="M 0 0 V {@hook - 16.0} L -15 {@hook} H 15 L 0 {@hook - 16.0}"/>
    <circle class="hub" r="10"/>
    <text y="5">"{pulley.number}"</text>
  </g>
}
