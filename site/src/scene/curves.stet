// Rounds a route's corners, as the wheels that it passes would.
import ./layout { Point, wheel_radius }
import ./routes { Route }

const guide_radius = 7.0

// A quarter turn around a wheel.
pub data Turn { start: Point, end: Point, center: Point, radius: F64, is_clockwise: Bool }

fn turn_at(route: Route, index: Int) -> Turn? {
  corner = route[index]
  if corner.bend == :plain { return none }
  (before, at, after) = (route[index - 1].at, corner.at, route[index + 1].at)
  widest = if corner.bend == :guide { guide_radius } else { wheel_radius }
  radius = min(widest, min(at.distance_to(before), at.distance_to(after)) / 2.0)
  if radius <= 0.0 { return none }

  (start, end) = (toward(at, before, radius), toward(at, after, radius))
  center = Point { x: start.x + end.x - at.x, y: start.y + end.y - at.y }
  is_clockwise = (at.x - start.x) * (end.y - at.y) > (at.y - start.y) * (end.x - at.x)
  Turn { start, end, center, radius, is_clockwise }
}

fn toward(from: Point, to: Point, distance: F64) -> Point {
  whole = from.distance_to(to)
  Point {
    x: from.x + (to.x - from.x) / whole * distance,
    y: from.y + (to.y - from.y) / whole * distance,
  }
}

// Returns the turns that are made around fixed guides.
pub fn guides(route: Route) -> List<Turn> {
  var found = List<Turn>()
  for index, corner in route {
    if corner.bend == :guide and turn_at(route, index) is some(turn) { found.push(turn) }
  }

  found
}

// Returns the route as an SVG path.
pub fn path(route: Route) -> Text {
  var steps = List<Text>()
  for index, corner in route {
    if turn_at(route, index) is some(turn) {
      (radius, sweep) = (turn.radius.to_fixed(2), if turn.is_clockwise { 1 } else { 0 })
      steps.push("{pair(turn.start)} A {radius} {radius} 0 0 {sweep} {pair(turn.end)}")
    } else {
      steps.push(pair(corner.at))
    }
  }

  "M {steps.join(" L ")}"
}

fn pair(point: Point) -> Text { "{point.x.to_fixed(2)} {point.y.to_fixed(2)}" }

test "a corner at a guide becomes a quarter circle" {
  route: Route = [
    routes.Corner { at: Point { x: 0.0, y: 50.0 } },
    routes.Corner { at: Point { x: 0.0, y: 0.0 }, bend: :guide },
    routes.Corner { at: Point { x: 40.0, y: 0.0 } },
  ]
  expect path(route) == "M 0.00 50.00 L 0.00 7.00 A 7.00 7.00 0 0 1 7.00 0.00 L 40.00 0.00"
  expect guides(route).map(turn => turn.center) == [Point { x: 7.0, y: 7.0 }]
}
