// What comes of asking for a pull, and how to say it.
import ./motion
import ./rigging { Part }
import ./tackle { Outcome, Pull, Tackle }

pub data Attempt {
  // This is shorter than the pull that was asked for if something reached the end of its ruler.
  pull: Pull,
  outcome: Outcome,
  after: Tackle,
  stopped_by: Part?,
}

pub fn Attempt.new(before: Tackle, asked: Pull) -> Attempt {
  claim result.pull.handle == asked.handle and result.pull.clamps == asked.clamps
  claim (result.outcome == :jammed)
    == motion.is_stuck(before.cords, result.pull.clamps, result.pull.handle)
  claim if result.outcome == :jammed { identical(result.after, before) }

  pull = before.shortened(asked)
  var after = before
  outcome = after.pull(pull)
  stopped_by = if pull == asked {
    none
  } else {
    after.after(Pull { ..pull, notches: if asked.notches < 0 { -1 } else { 1 } })?.off_its_ruler()
  }

  Attempt { pull, outcome, after, stopped_by }
}

pub fn Attempt.summary(self) -> Text {
  handle = @pull.handle.label
  if @outcome == :jammed {
    if @pull.clamps.has(@pull.handle) {
      return "Jammed! {handle} is clamped itself, so nothing moved."
    }

    return "Jammed! {handle} can't budge, so nothing moved."
  }

  moved = if @pull.notches == 0 {
    "{handle} didn't move"
  } else {
    "{handle} went {if @pull.notches < 0 { "up" } else { "down" }} {@pull.notches.abs().with_noun("notch", "notches")}"
  }

  part = @stopped_by else return "{moved}."
  "{moved}. Any further would run {part.noun} off its ruler."
}
