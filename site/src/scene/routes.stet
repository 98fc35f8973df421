// Lays cords out on the board.
//
// Every strand that changes length is upright, and fixed guides steer a cord from one strand to the
// next. So the drawing obeys the same arithmetic as the rules, and a drawn cord keeps its length
// too.
import ../rules/pegboard { Spot }
import ../rules/rigging { Cord, Knot }
import ./layout { Layout, Point, beam_y, eyelet_y, wheel_radius }

// A cord turns a right angle at a guide or under a wheel. Anywhere else it runs straight to a
// point.
pub type Bend = plain | guide | under_wheel
pub data Corner { at: Point, bend: Bend = :plain }
pub type Route = List<Corner>

// Cords cross the board in lanes, above the pulleys and below them. These are in the order that
// they're used, and there's one for each stretch of cord that a pegboard can hold.
const high_lanes = [92.0, 76.0, 60.0, 46.0, 84.0, 68.0, 53.0, 99.0, 41.0]
const low_lanes = [302.0, 316.0, 330.0, 309.0, 323.0, 297.0, 305.5, 312.5, 319.5]

// The place where a strand meets a part, a wheel, a hook or the beam.
type Anchor = rising(x: F64, corners: List<Corner>) | hanging(at: Point, riser_x: F64) | nailed

data Span { lane_y: F64, left: F64, right: F64 }
type Router { layout: Layout, cords: List<Cord>, spans: List<Span> = [] }

// Returns a route for each cord, from its first knot to its last.
pub fn routes(layout: Layout, cords: [Cord]) -> List<Route> {
  var router = Router { layout, cords }, found = List<Route>()
  for index in 0..cords.size { found.push(router.route(index)) }
  found
}

fn spots(cord: Cord) -> List<Spot> {
  [Spot.knot(cord.from)] + cord.wheels.map(pulley => Spot.wheel(pulley)) + [Spot.knot(cord.to)]
}

fn Router.route(edit self, index: Int) -> Route {
  cord = copy @cords[index]
  stops = spots(cord).map(spot => @layout.spot(spot))
  var route: Route = [], from = @anchor(index, is_last: false)
  for i, pulley in cord.wheels {
    center = @layout.wheel(pulley)

    // The cord comes in on the side that it comes from. From the beam, it could come from either.
    is_from_left = if from is :nailed { stops[i + 2].x > center.x } else { stops[i].x < center.x }
    side = if is_from_left { -wheel_radius } else { wheel_radius }
    route += @join(from, beside_wheel(center, side))
    from = beside_wheel(center, -side)
  }

  route + @join(from, @anchor(index, is_last: true))
}

fn beside_wheel(center: Point, side: F64) -> Anchor {
  x = center.x + side
  :rising(x, [Corner { at: Point { x, y: center.y + wheel_radius }, bend: :under_wheel }])
}

fn Router.anchor(self, index: Int, is_last: Bool) -> Anchor {
  knot = if is_last { @cords[index].to } else { @cords[index].from }
  center = @layout.knot(knot)
  ties = @ties_at(knot)
  place = F64(ties.find((index, is_last)) else panic("a cord is among the ties at its own knot"))
  x = center.x + (place - F64(ties.size - 1) / 2.0) * min(14.0, 40.0 / F64(ties.size))
  match knot {
    :part(_) => :rising(x, [Corner { at: center }, Corner { at: Point { x, y: eyelet_y - 13.0 } }])
    :hook(_) => :hanging(Point { x, y: center.y }, center.x + wheel_radius + 14.0 + place * 5.0)
    :nail => :nailed
  }
}

// Lists the ends of cords that share a knot, from the one that heads furthest left.
fn Router.ties_at(self, knot: Knot) -> List<(Int, Bool)> {
  var ties = List<(F64, Int, Bool)>()
  for index, cord in @cords {
    stops = spots(cord).map(spot => @layout.spot(spot))
    if cord.from == knot { ties.push((stops[1].x, index, false)) }
    if cord.to == knot { ties.push((stops[stops.size - 2].x, index, true)) }
  }

  ties.sorted_by(tie => tie.0).map(tie => (tie.1, tie.2))
}

fn Router.join(edit self, from: Anchor, to: Anchor) -> Route {
  match (from, to) {
    (:rising(x, corners), :rising(to_x, to_corners)) =>
      copy corners + @cross(high_lanes, x, to_x) + to_corners.reversed()
    (:rising(x, corners), :nailed) => copy corners + [nail_at(x)]
    (:hanging(at, _), :hanging(to_at, _)) =>
      [Corner { at }] + @cross(low_lanes, at.x, to_at.x) + [Corner { at: to_at }]
    (:hanging(at, _), :rising(x, corners)) if corners[0].bend == :plain =>
      [Corner { at }] + @cross(low_lanes, at.x, x) + corners.reversed()

    // To reach a wheel or the beam from a hook, a cord first has to turn and rise.
    (:hanging(at, riser_x), _) =>
      [Corner { at }] + @cross(low_lanes, at.x, riser_x) + @join(:rising(riser_x, []), to)
    (:nailed, :nailed) => [nail_at(layout.width / 2.0)]
    else => @join(to, from).reversed()
  }
}

fn nail_at(x: F64) -> Corner { Corner { at: Point { x, y: beam_y } } }

// Takes the first lane that's clear all the way across.
fn Router.cross(edit self, lanes: [F64], from_x: F64, to_x: F64) -> Route {
  (left, right) = (min(from_x, to_x), max(from_x, to_x))
  y = lanes.first_where(
    lane_y => not @spans.any(
      span => span.lane_y == lane_y and span.left < right + 4.0 and left < span.right + 4.0
    )
  ) else panic("there's a lane for every stretch of cord")
  @spans.push(Span { lane_y: y, left, right })
  [from_x, to_x].map(x => Corner { at: Point { x, y }, bend: :guide })
}
