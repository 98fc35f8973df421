import ./helpers { Sketch, Tug, moves }
import ./notation { rig }
import ./rigging { Knot }
import ./wording

test "it doesn't matter which pulley is used, or which way a cord is threaded" {
  expect is_match(rig("a wheel1 nail, hook1 door"), rig("door hook3, nail wheel3 a"))
}

test "different cords can make the same relationships" {
  expect is_match(rig("a door, b door, b ladle"), rig("a door, a ladle, b ladle"))

  // One pulley doubles what the other has halved.
  expect is_match(rig("a door"), rig("a wheel1 nail, hook1 hook2, door wheel2 nail"))
}

test "a rigging that's looser or tighter isn't accepted" {
  expect not is_match(rig("a door, b ladle"), rig("a door"))
  expect not is_match(rig("a door"), rig("a door, b ladle"))
  expect not is_match(rig("a door"), [])
}

test "a halving isn't mistaken for a doubling" {
  expect not is_match(rig("a wheel1 nail, hook1 door"), rig("door wheel1 nail, hook1 a"))
}

test "it takes a clamp to tell a shared pull from two plain cords" {
  (shared, plain) = (rig("teaspoon wheel1 ladle, hook1 a"), rig("a teaspoon, a ladle"))
  expect not is_match(shared, plain)
  expect telling_pull([:a, :teaspoon, :ladle], shared, plain)
    == Pull { handle: :a, clamps: [:teaspoon], notches: 1 }
}

test "every handle is tried with every choice of clamps" {
  pulls = every_pull([:a, :b, :door, :ladle])
  expect pulls.size == 16 and Set.of(pulls).size == 16
}

test "riggings that match can't be told apart" (sketch: Sketch, extra: Sketch, clamps: [Part; 2]) {
  cords = sketch.cords()
  other = cords.reversed() + extra.cords()[..1]
  if is_match(cords, other) {
    expect agree_on(Pull { handle: :a, clamps, notches: 2 }, cords, other)
  }
}

// Makes each pull on both riggings, carrying on from the one before, as a player would see it.
fn expect_alike(one: [Cord], other: [Cord], pulls: [Pull]) {
  var ours = Tackle(one), theirs = Tackle(other)
  for pull in pulls {
    expect agree_on(pull, one, other)
    (on_ours, on_theirs) = (Attempt(ours, pull), Attempt(theirs, pull))
    expect wording.attempt(on_ours) == wording.attempt(on_theirs)
    (ours, theirs) = (on_ours.after, on_theirs.after)
    expect moves(ours) == moves(theirs)
  }
}

fn next_pulley(pulley: Pulley) -> Pulley { Pulley.all[(Int(pulley) + 1) % Pulley.all.size] }

fn on_next_pulley(knot: Knot) -> Knot {
  if knot is :hook(pulley) { :hook(next_pulley(pulley)) } else { knot }
}

test "a rigging that's rebuilt backward on other pulleys matches, and moves alike" (
  sketch: Sketch,
  tugs: [Tug; 4],
) {
  cords = sketch.cords()
  rebuilt = cords.reversed().map(cord => Cord {
    from: on_next_pulley(cord.to),
    wheels: cord.wheels.reversed().map(next_pulley),
    to: on_next_pulley(cord.from),
  })

  expect is_match(cords, rebuilt)
  expect_alike(cords, rebuilt, tugs.map(tug => tug.pull()))
}

// Lists every rigging of two cords and one pulley, on two handles and the door.
fn small_riggings() -> List<List<Cord>> {
  knots: List<Knot> = [:part(:a), :part(:b), :part(:door), :hook(:first), :nail]
  var cords = List<Cord>()
  for i, from in knots {
    for to in knots[i..] { cords.push(Cord { from, to }) }
  }

  cords.flat_map(first => cords.flat_map(second => [
    [first, second],
    [Cord { ..first, wheels: [:first] }, second],
  ]))
}

test "small riggings that match move alike under every pull, however each is built" {
  pulls = every_pull([:a, :b, :door])
  var kinds = List<List<Cord>>(), repeats = 0
  for cords in small_riggings() {
    if kinds.first_where(kind => is_match(kind, cords)) is some(kind) {
      expect_alike(kind, cords, pulls)
      repeats += 1
    } else {
      kinds.push(cords)
    }
  }

  // The kinds were counted separately, by row reduction in fractions.
  expect kinds.size == 34 and repeats == 450 - 34
}
