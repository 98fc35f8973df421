// What makes a mystery castle fair. These checks cover every pull, and don't sample.
import ./castles { Castle }
import ./delivery { Delivery, is_level }
import ./helpers { moves, pulls }
import ./linear { Vector, width }
import ./matching
import ./notation { rig }
import ./pegboard { Pegboard }
import ./rigging { Cord, Knot, Part, Pulley }
import ./tackle { Pull, Tackle, travel }

pub type Flaw =
  | too_large
  | lacks_a_part
  | spare_cord
  | idle_part
  | idle_pulley
  | never_tips
  | undelivered
  | too_easy
  | pulley_strays

// `route` is the pulls that are said to deliver the milk.
pub fn flaws(castle: Castle, route: [Pull]) -> List<Flaw> {
  (cords, parts) = (castle.cords, castle.parts())
  pulleys = Pulley.all.filter(pulley => cords.any(cord => cord.touches(pulley)))
  results = matching.every_pull(parts)
    .filter_map(pull => Tackle(cords).after(pull).map(after => (pull, after)))

  Flaw.all.filter(flaw => match flaw {
    :too_large => Pegboard.of(cords) is none
    // Any handle would be fair, but the picture invites a pull of A.
    :lacks_a_part => [Part.a, :door, :teaspoon, :ladle].any(part => not parts.has(part))
    :spare_cord => List
      .filled_by(cords.size, i => cords[..i] + cords[i + 1..])
      .any(others => matching.is_match(cords, others))
    :idle_part => parts.any(part => results.all(((_, after)) => after.drops[part.index()] == 0))
    :idle_pulley =>
      pulleys.any(pulley => results.all(((_, after)) => after.drops[pulley.index()] == 0))
    :never_tips =>
      not results.any(((pull, after)) => pull.clamps.is_empty() and not is_level(after))
    :undelivered => route.size > 4 or not delivers(castle, route)
    :too_easy => castle.shelf == 0
      or results.any(((pull, after)) => is_level(after) and delivers_at_some_length(castle, pull))
    :pulley_strays => not pulleys.all(pulley => is_held_by_the_rulers(castle, pulley))
  })
}

fn delivers(castle: Castle, route: [Pull]) -> Bool {
  var delivery = Delivery(castle.cords, castle.shelf)
  for pull in route { _ = delivery.pull(pull) }
  delivery.is_done()
}

fn delivers_at_some_length(castle: Castle, pull: Pull) -> Bool {
  List
    .filled_by(2 * travel + 1, i => Pull { ..pull, notches: i - travel })
    .any(only => delivers(castle, [only]))
}

// Looks for an equation such as 3 × pulley = A + 2 × door, in which the parts together weigh no
// more than the pulley. It then never goes further than the furthest of them, and they're proved to
// stay on their rulers.
fn is_held_by_the_rulers(castle: Castle, pulley: Pulley) -> Bool {
  var choices: List<List<Int>> = [[pulley.index()]]
  for part in castle.parts() { choices += choices.map(chosen => chosen + [part.index()]) }
  choices.any(
    chosen => equations_among(castle.cords, chosen)
      .any(weights => 2 * weights[pulley.index()].abs() >= weights.sum(weight => weight.abs()))
  )
}

// The equations that every movement obeys, and that mention only the things at these indexes.
fn equations_among(cords: [Cord], indexes: [Int]) -> List<Vector> {
  obeyed_by(linear.solutions(rigging.equations(cords)), indexes)
}

fn obeyed_by(movements: [Vector], indexes: [Int]) -> List<Vector> {
  others = List.filled_by(width, i => i).filter(i => not indexes.has(i))
  linear.solutions(movements + others.map(i => linear.unit(i)))
}

// Lists the rigging with its handles named in every way, and its spoons either way round.
pub fn renamings(cords: [Cord]) -> List<List<Cord>> {
  handles: List<List<Part>> = [
    [:a, :b, :c],
    [:a, :c, :b],
    [:b, :a, :c],
    [:b, :c, :a],
    [:c, :a, :b],
    [:c, :b, :a],
  ]
  loads: List<List<Part>> = [
    [:door, :teaspoon, :ladle, :wooden_spoon],
    [:door, :ladle, :teaspoon, :wooden_spoon],
  ]
  handles.flat_map(first => loads.map(rest => first + rest)).map(names => cords.map(cord => Cord {
    ..cord,
    from: renamed(cord.from, names),
    to: renamed(cord.to, names),
  }))
}

fn renamed(knot: Knot, names: [Part]) -> Knot {
  if knot is :part(part) { :part(names[part.index()]) } else { knot }
}

const fair = "hook1 a, hook1 ladle, b wheel1 teaspoon, c door"

fn flaws_of(cords: Str, shelf: Int, route: Str) -> List<Flaw> {
  flaws(Castle { name: "", hint: "", cords: rig(cords), shelf }, pulls(route))
}

test "a fair castle tips its milk at one pull, and delivers it in two" {
  expect flaws_of(fair, -2, "c -6, b 6").is_empty()
  var tackle = Tackle(rig(fair))
  expect moves(tackle.after(Pull { handle: :a, notches: 1 })) == "a ↓1, b ↑1, teaspoon ↑1, ladle ↓1"
  for pull in pulls("c -6, b 6") { _ = tackle.pull(pull) }
  expect moves(tackle) == "a ↑2, b ↓6, c ↑6, door ↓6, teaspoon ↑2, ladle ↑2"
}

test "each kind of unfair castle is found out" {
  route = "c -6, b 6"
  expect flaws_of(fair, -3, "c -6, b 6, b 3") == [:undelivered]
  expect flaws_of(fair, -2, "c -6, b 3, b 1, b 1, b 1") == [:undelivered]
  expect flaws_of(fair, 0, "c -6") == [:too_easy]
  expect flaws_of("{fair}, wooden_spoon nail", -2, route) == [:idle_part]
  expect flaws_of("{fair}, c door", -2, route) == [:spare_cord]
  expect flaws_of("{fair}, c door, c door, c door", -2, route) == [:too_large, :spare_cord]
  expect flaws_of("{fair}, hook2 nail", -2, route) == [:spare_cord, :idle_pulley]
  expect flaws_of("a door, b teaspoon", -2, "a -6") == [:lacks_a_part, :undelivered]
  expect flaws(castles.all[0], pulls("b 4, a -6")) == [:never_tips]
  expect flaws(castles.all[5], pulls("a -6 b")) == [:too_easy]

  // The third pulley goes twice as far as C.
  expect flaws_of("{fair}, c hook2, nail wheel2 hook3", -2, route) == [:spare_cord, :pulley_strays]
}

test "swapping two handles and the spoons doesn't make a new castle" {
  twin = rig("hook1 c, hook1 teaspoon, b wheel1 ladle, a door")
  expect not matching.is_match(rig(fair), twin)
  expect renamings(rig(fair)).count(cords => matching.is_match(cords, twin)) == 1
  expect Set.of(renamings(twin)).size == 12
}

// Whether any pegboard that agrees with the castle on every pull has to have its relationships.
pub fn is_settled_by_its_pulls(castle: Castle) -> Bool {
  seen = castle.parts().map(part => part.index())
  var movements = List<Vector>(), reasons = List<Vector>()
  for pull in matching.every_pull(castle.parts()) {
    if Tackle(castle.cords).after(pull) is some(after) {
      movements.push(after.drops)
    } else {
      held = equations_among(castle.cords, (pull.clamps + [pull.handle]).map(part => part.index()))
      if held.size == 1 { reasons += held }
    }
  }

  // The pegboard makes these movements. If they rule out every equation but the castle's, it has no
  // others. It jams too, so where only one of the castle's could be the reason, it has that one.
  // If the rest follow from those reasons, it has them all.
  relationship_count = equations_among(castle.cords, seen).size
  obeyed_by(movements, seen).size == relationship_count
    and width - linear.solutions(reasons).size == relationship_count
}

test "some pull shows up any wrong pegboard in the ten, but not if a cord is out of reach" {
  expect castles.all.all(castle => is_settled_by_its_pulls(castle))
  expect not is_settled_by_its_pulls(Castle {
    ..castles.all[0],
    cords: rig("a door, teaspoon ladle"),
  })
}
