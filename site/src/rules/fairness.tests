// What makes a mystery castle fair, beyond what soundness.tests asks of every castle. These checks
// cover every pull, and don't sample.
import ./castles { Castle }
import ./delivery { Delivery, is_level }
import ./helpers { moves, pulls }
import ./matching
import ./notation { rig }
import ./rigging { Part, Pulley }
import ./soundness { Fault, equations_among }
import ./tackle { Pull, Tackle, travel }

pub type Flaw =
  | lacks_a_part
  | spare_cord
  | idle_pulley
  | never_tips
  | too_long
  | too_easy
  | pulley_strays

// `route` is the pulls that are said to deliver the milk.
pub fn flaws(castle: Castle, route: [Pull]) -> List<Flaw> {
  (cords, parts) = (castle.cords, castle.parts())
  pulleys = Pulley.all.filter(pulley => cords.any(cord => cord.touches(pulley)))
  results = matching.every_pull(parts)
    .filter_map(pull => Tackle(cords).after(pull).map(after => (pull, after)))

  Flaw.all.filter(flaw => match flaw {
    // Any handle would be fair, but the picture invites a pull of A.
    :lacks_a_part => [Part.a, :door, :teaspoon, :ladle].any(part => not parts.has(part))
    :spare_cord => List
      .filled_by(cords.size, i => cords[..i] + cords[i + 1..])
      .any(others => matching.is_match(cords, others))
    :idle_pulley =>
      pulleys.any(pulley => results.all(((_, after)) => after.drops[pulley.index()] == 0))
    :never_tips =>
      not results.any(((pull, after)) => pull.clamps.is_empty() and not is_level(after))
    :too_long => route.size > 4
    :too_easy => castle.shelf == 0
      or results.any(((pull, after)) => is_level(after) and delivers_at_some_length(castle, pull))
    :pulley_strays => not pulleys.all(pulley => is_held_by_the_rulers(castle, pulley))
  })
}

fn delivers_at_some_length(castle: Castle, pull: Pull) -> Bool {
  for notches in -travel..=travel {
    var delivery = Delivery(castle.cords, castle.shelf)
    _ = delivery.pull(Pull { ..pull, notches })
    if delivery.is_done() { return true }
  }

  false
}

// Looks for an equation such as 3 × pulley = A + 2 × door, in which the parts together weigh no
// more than the pulley. It then never goes further than the furthest of them, and they're proved to
// stay on their rulers.
fn is_held_by_the_rulers(castle: Castle, pulley: Pulley) -> Bool {
  var choices: List<List<Int>> = [[pulley.index()]]
  for part in castle.parts() { choices += choices.map(chosen => chosen + [part.index()]) }
  choices.any(
    chosen => equations_among(castle.cords, chosen)
      .any(weights => 2 * weights[pulley.index()].abs() >= weights.sum(weight => weight.abs()))
  )
}

const fair = "hook1 a, hook1 ladle, b wheel1 teaspoon, c door"

fn problems_in(castle: Castle, route: Str) -> (List<Fault>, List<Flaw>) {
  (soundness.faults(castle, pulls(route)), flaws(castle, pulls(route)))
}

fn problems_of(cords: Str, shelf: Int, route: Str) -> (List<Fault>, List<Flaw>) {
  problems_in(Castle { name: "", hint: "", cords: rig(cords), shelf }, route)
}

test "a fair castle tips its milk at one pull, and delivers it in two" {
  expect problems_of(fair, -2, "c -6, b 6") == ([], [])
  var tackle = Tackle(rig(fair))
  expect moves(tackle.after(Pull { handle: :a, notches: 1 })) == "a ↓1, b ↑1, teaspoon ↑1, ladle ↓1"
  for pull in pulls("c -6, b 6") { _ = tackle.pull(pull) }
  expect moves(tackle) == "a ↑2, b ↓6, c ↑6, door ↓6, teaspoon ↑2, ladle ↑2"
}

test "each kind of unsound or unfair castle is found out" {
  route = "c -6, b 6"
  expect problems_of(fair, -3, "c -6, b 6, b 3") == ([:undelivered], [])
  expect problems_of(fair, -2, "c -6, b 3, b 1, b 1, b 1") == ([], [:too_long])
  expect problems_of(fair, 0, "c -6") == ([], [:too_easy])
  expect problems_of("{fair}, wooden_spoon nail", -2, route) == ([:idle_part], [])
  expect problems_of("{fair}, c door", -2, route) == ([], [:spare_cord])
  expect problems_of("{fair}, c door, c door, c door", -2, route) == ([:too_large], [:spare_cord])
  expect problems_of("{fair}, hook2 nail", -2, route) == ([], [:spare_cord, :idle_pulley])
  expect problems_of("a door, b teaspoon", -2, "a -6") == ([:undelivered], [:lacks_a_part])
  expect problems_in(castles.all[0], "b 4, a -6") == ([], [:never_tips])
  expect problems_in(castles.all[5], "a -6 b") == ([], [:too_easy])

  // The third pulley goes twice as far as C.
  expect problems_of("{fair}, c hook2, nail wheel2 hook3", -2, route)
    == ([], [:spare_cord, :pulley_strays])
}
