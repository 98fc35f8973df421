import ../rules/helpers { Sketch }
import ../rules/matching
import ../rules/mysteries
import ../rules/notation { rig }
import ../rules/rigging { Part }
import ../rules/tackle { Pull, Tackle }
import ./curves

// The length of a route, with the tails that hang below its eyelets.
fn drawn_length(scene: Layout, cord: Cord, route: Route) -> F64 {
  var length = 0.0
  for i in 1..route.size { length += route[i - 1].at.distance_to(route[i].at) }
  for knot in [cord.from, cord.to] {
    if knot is :part(part) { length += layout.pointer_y(scene.drop_of(part)) - eyelet_y }
  }

  length
}

test "a drawn cord keeps its length while the pulleys stay on the board" (
  sketch: Sketch,
  clamp: Part,
) {
  cords = sketch.cords()
  pulled = Tackle(cords).after(Pull { handle: :a, clamps: [clamp], notches: 1 }) else return
  pose = layout.pose_of(pulled)
  if pose.any(drop => drop.abs() > 6.0) { return }

  expect_lengths_kept(cords, Layout { parts: Part.all, pose })
}

test "every mystery's open box is drawn true, at the full length of every pull" {
  castle = mysteries.castle(each(1..=mysteries.mystery_count))
  rest = Tackle(castle.cords)
  for pull in matching.every_pull(castle.parts()) {
    for notches in [-6, 6] {
      pulled = rest.after(rest.shortened(Pull { ..pull, notches })) else continue
      expect_lengths_kept(castle.cords, Layout {
        parts: castle.parts(),
        pose: layout.pose_of(pulled),
      })
    }
  }
}

fn expect_lengths_kept(cords: [Cord], after: Layout) {
  before = Layout { parts: after.parts }
  (old_routes, new_routes) = (routes(before, cords), routes(after, cords))
  for i, cord in cords {
    stretch = drawn_length(after, cord, new_routes[i]) - drawn_length(before, cord, old_routes[i])
    expect stretch.abs() < 0.001
    expect curves.path(new_routes[i]).starts_with("M ")
  }
}

fn corners(cords: Str) -> List<Text> {
  routes(Layout { parts: [:a, :door] }, rig(cords))
    .map(route => route.map(corner => "{corner.at.x},{corner.at.y}").join(" "))
}

test "a cord goes up from its part, across, under the wheel and up to a nail" {
  expect corners("a wheel1 nail, hook1 door") == [
    "156,350 156,337 156,92 304,92 304,204 344,204 344,24",
    "324,228 324,302 418,302 418,337 418,350",
  ]
}

test "cords that would overlap get lanes of their own, and share an eyelet side by side" {
  expect corners("a door, door a") == [
    "156,350 149,337 149,92 411,92 411,337 418,350",
    "418,350 425,337 425,76 163,76 163,337 156,350",
  ]
}
