// What comes of asking for a pull.
import ./motion { is_stuck }
import ./rigging { Part }
import ./tackle { Outcome, Pull, Tackle, is_longest_fit, is_on_ruler, is_on_rulers, leads_to }

pub type Attempt {
  // This is shorter than the pull that was asked for if something reached the end of its ruler.
  pub readonly pull: Pull,
  pub readonly outcome: Outcome,
  pub readonly after: Tackle,
  pub readonly stopped_by: Part?,
}
  claim is_on_rulers(@after)

// Whether the attempt is a true account of what happens when this pull is asked for.
pub spec fn Attempt.comes_of(self, before: Tackle, asked: Pull) -> Bool {
  is_longest_fit(before, asked, @pull)
    and leads_to(before, @pull, @after)
    and (@outcome == :jammed) == is_stuck(before.cords, asked.clamps, asked.handle)
    and (@stopped_by is none) == (@pull == asked)
}

pub fn Attempt.new(before: Tackle, asked: Pull) -> Attempt {
  proved require is_on_rulers(before)
  claim result.comes_of(before, asked)
  claim if result.outcome == :jammed { identical(result.after, before) }

  // The part that's blamed is one that another notch would run off its ruler.
  claim if result.stopped_by is some(part) {
    further = Pull {
      ..asked,
      notches: result.pull.notches + if asked.notches < 0 { -1 } else { 1 },
    }

    any beyond: Tackle {
      leads_to(before, further, beyond) and not is_on_ruler(part, beyond)
    }
  }

  pull = before.shortened(asked)
  var after = before
  outcome = after.pull(pull)
  stopped_by = if pull == asked {
    none
  } else {
    before.part_in_the_way(Pull {
      ..asked,
      notches: pull.notches + if asked.notches < 0 { -1 } else { 1 },
    })
  }

  Attempt { pull, outcome, after, stopped_by }
}
