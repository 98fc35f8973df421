// A rigging together with where everything in it now hangs.
part proofs/tackle

import json { Json }
import ./fraction { Fraction }
import ./linear { Vector, width }
import ./motion { is_least, is_stuck }
import ./rigging { Cord, Part, keeps_lengths }

// Each ruler runs this many notches up and down from where its part rests.
pub const travel = 6

// A negative distance lets the cord out.
pub type Notches = Int where -travel <= it <= travel

pub data Pull { handle: Part, clamps: List<Part> = [], notches: Notches }
pub Pull is Json

pub fn Pull.uses_only(self, parts: [Part]) -> Bool {
  @handle.has_handle() and parts.has(@handle) and @clamps.all(part => parts.has(part))
}

pub type Outcome = moved | jammed

// The thing at index i has dropped by exactly `drops[i] / per_notch` notches.
pub type Tackle {
  pub readonly cords: List<Cord>,
  pub readonly drops: Vector,
  pub readonly per_notch: Int,
}
  claim @per_notch > 0
  claim keeps_lengths(@cords, @drops)

pub fn Tackle.new(cords: [Cord]) -> Tackle {
  claim result.cords == cords
  claim every drop in result.drops { drop == 0 }

  Tackle { cords, drops: List.filled(width, 0), per_notch: 1 }
}

pub fn Tackle.drop_of(self, part: Part) -> Fraction {
  claim result.top * @per_notch == @drops[part.index()] * result.bottom

  Fraction(@drops[part.index()], @per_notch)
}

pub fn Tackle.has_readings_of(self, other: Tackle) -> Bool {
  claim result == look_alike(self, other)

  Part.all.all(part => @has_reading_of(other, part))
}

pub fn Tackle.has_reading_of(self, other: Tackle, part: Part) -> Bool {
  claim result == (@drops[part.index()] * other.per_notch == other.drops[part.index()] * @per_notch)

  (ours, theirs) = (@drop_of(part), other.drop_of(part))
  proof fraction.is_equal_by_value(ours, theirs)
  ours == theirs
}

// Whether the part is exactly this many notches lower in `after` than in `before`.
pub spec fn has_dropped(part: Part, notches: Int, before: Tackle, after: Tackle) -> Bool {
  after.drops[part.index()] * before.per_notch
    == (before.drops[part.index()] + notches * before.per_notch) * after.per_notch
}

// How far each thing has dropped from `before` to `after`, in a unit that makes them all whole.
pub spec fn movement(before: Tackle, after: Tackle) -> [Int] {
  linear.mixed(after.drops, before.per_notch, before.drops, after.per_notch)
}

// Whether the pull may leave `before` as `after`. This is the whole rule for a pull.
pub spec fn leads_to(before: Tackle, pull: Pull, after: Tackle) -> Bool {
  if is_stuck(before.cords, pull.clamps, pull.handle) { return identical(after, before) }

  after.cords == before.cords
    and has_dropped(pull.handle, pull.notches, before, after)
    and (every part in pull.clamps { has_dropped(part, 0, before, after) })
    and is_least(before.cords, pull.clamps, pull.handle, movement(before, after))
}

pub fn Tackle.pull(edit self, pull: Pull) -> Outcome {
  claim leads_to(old self, pull, self)
  claim @cords == old @cords
  claim (result == :jammed) == is_stuck(@cords, pull.clamps, pull.handle)
  claim if result == :jammed { identical(self, old self) }
  claim if result == :moved { has_dropped(pull.handle, pull.notches, old self, self) }
  claim every part in pull.clamps { has_dropped(part, 0, old self, self) }

  step = motion.proportions(@cords, pull.clamps, pull.handle) else return :jammed
  lead = step[pull.handle.index()]
  if lead > 0 { @move(step, pull.notches, lead) } else { @move(step, -pull.notches, -lead) }
  proof motion.multiple_is_least(
    @cords,
    pull.clamps,
    pull.handle,
    movement(old self, self),
    lead,
    step,
    pull.notches * old @per_notch * @per_notch,
  )
  :moved
}

// Drops the thing at each index i by `step[i] * top / bottom`.
fn Tackle.move(edit self, step: Vector, top: Int, bottom: Int) {
  proved require bottom > 0 and keeps_lengths(@cords, step)
  claim @cords == old @cords
  claim every i in 0..width {
    @drops[i] * old @per_notch * bottom
      == (old @drops[i] * bottom + step[i] * top * old @per_notch) * @per_notch
  }

  sums: Vector = List.filled_by(width, i => @drops[i] * bottom + step[i] * top * @per_notch)
  per_notch = @per_notch * bottom
  divisor = linear.common_divisor(sums + [per_notch])
  drops: Vector = List.filled_by(width, i => sums[i] / divisor)
  proof rigging.mixes_keep_lengths(@cords, drops, divisor, @drops, bottom, step, -top * @per_notch)
  @drops = drops
  @per_notch = per_notch / divisor
}

// Whether every visible part has dropped just as far in one as in the other.
pub spec fn look_alike(one: Tackle, other: Tackle) -> Bool {
  every part: Part {
    one.drops[part.index()] * other.per_notch == other.drops[part.index()] * one.per_notch
  }
}

pub spec fn is_on_ruler(part: Part, tackle: Tackle) -> Bool {
  -travel * tackle.per_notch <= tackle.drops[part.index()] <= travel * tackle.per_notch
}

pub spec fn is_on_rulers(tackle: Tackle) -> Bool {
  every part: Part { is_on_ruler(part, tackle) }
}

// Whether the whole pull would leave every part on its ruler.
pub spec fn has_room(before: Tackle, pull: Pull) -> Bool {
  every after: Tackle {
    if leads_to(before, pull, after) { is_on_rulers(after) }
  }
}

// Whether `made` is the longest part of the pull that was asked for that there's room for.
pub spec fn is_longest_fit(before: Tackle, asked: Pull, made: Pull) -> Bool {
  made.handle == asked.handle
    and made.clamps == asked.clamps
    and (0 <= made.notches <= asked.notches or asked.notches <= made.notches <= 0)
    and has_room(before, made)
    and every notches: Notches {
      if made.notches < notches <= asked.notches or asked.notches <= notches < made.notches {
        not has_room(before, Pull { ..asked, notches })
      }
    }
}

// Returns a part that's past an end of its ruler, if there is one.
pub fn Tackle.off_its_ruler(self) -> Part? {
  claim (result is none) == is_on_rulers(self)
  claim if result is some(part) { not is_on_ruler(part, self) }

  Part.all.first_where(part => @drops[part.index()].abs() > travel * @per_notch)
}

// Cuts a pull short at the last whole notch before something would run off its ruler.
pub fn Tackle.shortened(self, pull: Pull) -> Pull {
  proved require is_on_rulers(self)
  claim is_longest_fit(self, pull, result)

  for size in reverse 1..pull.notches.abs() + 1 {
    invariant every notches: Notches {
      if size <= notches <= pull.notches or pull.notches <= notches <= -size {
        not has_room(self, Pull { ..pull, notches })
      }
    }

    shorter = Pull { ..pull, notches: if pull.notches < 0 { -size } else { size } }
    if @part_in_the_way(shorter) is none { return shorter }
  }

  proof staying_still_fits(self, Pull { ..pull, notches: 0 })
  Pull { ..pull, notches: 0 }
}

// Returns a part that the whole pull would run off its ruler, if there is one.
pub fn Tackle.part_in_the_way(self, pull: Pull) -> Part? {
  proved require is_on_rulers(self)
  claim (result is none) == has_room(self, pull)
  claim if result is some(part) {
    any after: Tackle { leads_to(self, pull, after) and not is_on_ruler(part, after) }
  }

  after = try @after(pull)
  proof result_shows_room(self, pull, after)
  after.off_its_ruler()
}

// Returns the tackle as the pull would leave it, or none if that's jammed.
pub fn Tackle.after(self, pull: Pull) -> Tackle? {
  claim (result is none) == is_stuck(@cords, pull.clamps, pull.handle)
  claim if result is some(after) { leads_to(self, pull, after) }

  var tackle = self
  if tackle.pull(pull) == :jammed { none } else { tackle }
}
