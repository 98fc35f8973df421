// Puts what the rules work out into words: pulls, cords, spots, relationships and verdicts.
import ./attempt { Attempt }
import ./linear { Vector }
import ./pegboard { Refusal, Spot, max_cords }
import ./progress { Verdict }
import ./rigging { Cord, Knot, Part }
import ./tackle { Pull }

pub fn pull(pull: Pull) -> Text {
  clamped = if pull.clamps.is_empty() {
    "nothing"
  } else {
    pull.clamps.map(part => part.noun).join(" and ")
  }

  "pull {pull.handle.label} with {clamped} clamped"
}

pub fn attempt(attempt: Attempt) -> Text {
  (handle, notches) = (attempt.pull.handle.label, attempt.pull.notches)
  if attempt.outcome == :jammed {
    if attempt.pull.clamps.has(attempt.pull.handle) {
      return "Jammed! {handle} is clamped itself, so nothing moved."
    }

    return "Jammed! {handle} can't budge, so nothing moved."
  }

  moved = if notches == 0 {
    "{handle} didn't move"
  } else {
    "{handle} went {if notches < 0 { "up" } else { "down" }} {notches.abs().with_noun("notch", "notches")}"
  }

  part = attempt.stopped_by else return "{moved}."
  "{moved}. Any further would run {part.noun} off its ruler."
}

pub fn knot(knot: Knot) -> Text {
  match knot {
    :part(part) => part.label
    :hook(pulley) => "Hook {pulley.number}"
    :nail => "Beam"
  }
}

pub fn spot(spot: Spot) -> Text {
  match spot {
    :knot(at) => "Tie to {knot(at)}"
    :wheel(pulley) => "Pass under Wheel {pulley.number}"
  }
}

pub fn cord(cord: Cord) -> Text {
  ([knot(cord.from)] + cord.wheels.map(pulley => "Wheel {pulley.number}") + [knot(cord.to)]).join(
    " – "
  )
}

// Writes an equation such as "A − 2 × door = 0", with its first term positive.
pub fn relationship(weights: Vector) -> Text {
  parts = Part.all.filter(part => weights[part.index()] != 0)
  var text = ""
  for i, part in parts {
    weight = weights[part.index()]
    if i > 0 {
      text += if (weight > 0) == (weights[parts[0].index()] > 0) { " + " } else { " − " }
    }

    if weight.abs() != 1 { text += "{weight.abs()} × " }
    text += if part.has_handle() { part.label } else { part.name.replace("_", " ") }
  }

  "{text} = 0"
}

test relationship {
  [0, 0, 1, 1, 0, 0, 0, 0, 0, 0]    => "C + door = 0"
  [-2, 0, 0, 0, -1, 1, 12, 0, 0, 0] => "2 × A + teaspoon − ladle − 12 × wooden spoon = 0"
}

pub fn refusal(refusal: Refusal) -> Text {
  match refusal {
    :out_of_cord => "All {max_cords} cords are in use. Cut one first."
    :starts_at_wheel => "A cord can't be tied to a wheel. Start at an eyelet, a hook or the beam."
    :wheel_is_taken => "That wheel already has a cord under it."
  }
}

pub fn verdict(verdict: Verdict) -> Text {
  match verdict {
    :accepted => "The mice approve! Your rigging has just the same relationships as theirs."
    :contradicts_notebook =>
      "Not yet. The red figures in the notebook show where your pegboard moves differently."
    :shown_wrong(telling, costs_cheese) => {
      cost = if costs_cheese { " That cost the cheese for solving it unaided." } else { "" }
      "Not yet. Nothing in your notebook showed why, so the mice added a line: {pull(telling)}.{cost}"
    }
  }
}
