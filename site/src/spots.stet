// The places on the pegboard that a cord can be taken to, by clicks, keys or a drag.
import ./game
import ./rules/pegboard { LooseCord, Spot }
import ./rules/rigging { Pulley }
import ./rules/wording
import ./scene/layout { Layout, Point, Scale, beam_y }
import ./strokes
import ./threading

// This is none unless the pointer is over the picture.
var pointer: Point? = none

// Where along the beam a loose cord was begun. That only matters until it's tied off.
var nail_x = layout.width / 2.0

live all: List<Spot> = game.parts.map(part => Spot.knot(:part(part)))
  + Pulley.all.flat_map(pulley => [Spot.wheel(pulley), Spot.knot(:hook(pulley))])
  + [Spot.knot(:nail)]

// The area that counts as a spot, as its center, its width and its height.
fn area(scene: Layout, spot: Spot) -> (Point, F64, F64) {
  center = scene.spot(spot)
  match spot {
    :knot(:nail) => (center, layout.width - 20.0, 44.0)
    :knot(:part(_)) => (Point { ..center, y: center.y - 8.0 }, 76.0, 56.0)
    :knot(:hook(_)) => (Point { ..center, y: center.y + 10.0 }, 76.0, 56.0)
    :wheel(_) => (Point { ..center, y: center.y - 8.0 }, 76.0, 68.0)
  }
}

fn spot_at(scene: Layout, at: Point) -> Spot? {
  @all.first_where(spot => {
    (center, width, height) = area(scene, spot)
    (at.x - center.x).abs() <= width / 2.0 and (at.y - center.y).abs() <= height / 2.0
  })
}

// This is the wheel itself, which is smaller than its spot.
fn wheel_at(scene: Layout, at: Point) -> Pulley? {
  Pulley.all.first_where(pulley => scene.wheel(pulley).distance_to(at) <= layout.wheel_radius)
}

pub fn follow(scene: Layout, event: PointerEvent, scale: Scale) {
  if strokes.is_stray(event) { return }
  at = Point { x: scale.to_units(event.x), y: scale.to_units(event.y) }
  @pointer = at
  if strokes.is_under_way {
    strokes.move(spot_at(scene, at), wheel_at(scene, at))
  } else if threading.in_hand is none {
    @nail_x = at.x
  }
}

pub fn leave(event: PointerEvent) {
  if strokes.is_stray(event) { return }
  @pointer = none
  strokes.end()
}

pub view Spots(scene: Layout) {
  live last_wheel = scene.wheel(:third)
  live is_last_spare = not game.cords.any(cord => cord.touches(:third))

  if threading.in_hand is some(loose) { <Loose scene={scene} loose={loose}/> }
  if @is_last_spare {
    <text class="legend" x={@last_wheel.x} y={@last_wheel.y - 34.0}>"wheel"</text>
    <text class="legend" x={@last_wheel.x} y={@last_wheel.y + 78.0}>"hook"</text>
  }
  for spot in @all key wording.spot(spot) { <Target scene={scene} spot={spot}/> }
}

view Target(scene: Layout, spot: Spot) {
  live (center, width, height) = area(scene, spot)
  live mark = scene.spot(spot)
  live is_open = match spot {
    :knot(_) => true
    :wheel(pulley) =>
      threading.in_hand is not none and not game.cords.any(cord => cord.wheels.has(pulley))
  }

  <g
    class="spot"
    class.open={@is_open}
    role="button"
    tabindex="0"
    aria-label={wording.spot(spot)}
    on.pointerdown={strokes.press(spot, event)}
    on.click={strokes.click(spot)}
    on.keydown.enter={threading.take_cord_to(spot)}
    on.keydown.space.prevent={threading.take_cord_to(spot)}
  >
    <rect
      class="reach"
      x={@center.x - @width / 2.0}
      y={@center.y - @height / 2.0}
      width={@width}
      height={@height}
    />
    if spot == :knot(:nail) {
      <rect class="halo" x="16" y="12" width={layout.width - 32.0} height="20" rx="4"/>
      <text x="130" y={beam_y + 3.0}>"Beam: nail a cord here"</text>
    } else {
      <circle class="halo" cx={@mark.x} cy={@mark.y} r={if spot is :wheel(_) { 27 } else { 17 }}/>
    }
  </g>
}

// The cord in hand sags from spot to spot, and then to the pointer.
view Loose(scene: Layout, loose: LooseCord) {
  live start = if loose.from == :nail {
    Point { x: @nail_x, y: beam_y }
  } else {
    scene.knot(loose.from)
  }

  live stops = [@start] + loose.wheels.map(pulley => under(scene.wheel(pulley)))
  live end = @pointer else under(@stops[@stops.size - 1])

  <g class="loose cord-{game.cords.size + 1}">
    <path d={sagging(@stops + [@end])}/>
    for i, stop in @stops key i { <circle cx={stop.x} cy={stop.y} r="7"/> }
  </g>
}

fn under(center: Point) -> Point { Point { ..center, y: center.y + layout.wheel_radius } }

fn sagging(stops: [Point]) -> Text {
  var path = "M {stops[0].x} {stops[0].y}"
  for i in 1..stops.size {
    (from, to) = (stops[i - 1], stops[i])
    path += " Q {(from.x + to.x) / 2.0} {(from.y + to.y) / 2.0 + from.distance_to(to) * 0.2} {to.x} {to.y}"
  }

  path
}
