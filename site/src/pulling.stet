// The clamps and the pulls, and where they've left everything.
import ./game
import ./rules/attempt { Attempt }
import ./rules/rigging { Part }
import ./rules/tackle { Notches, Pull, Tackle }

pub var clamps: List<Part> = []

// The pull that was made last.
var latest: Attempt? = none

// How many pulls have been made, so that one that's repeated is seen to happen again.
pub var pull_count = 0

// The pull that a drag will make if it's let go now.
var preview: Attempt? = none

pub live attempt = @preview else @latest

// Each pull is made from rest.
pub live start = Tackle(game.cords)
pub live tackle = @attempt?.after else @start

pub live jammed_handle = if @attempt?.outcome == :jammed { @attempt?.pull.handle } else { none }

pub fn toggle_clamp(part: Part) {
  @clamps = game.parts.filter(other => @clamps.has(other) != (other == part))
  @latest = none
}

fn attempt_of(handle: Part, notches: Notches) -> Attempt {
  Attempt(@start, Pull { handle, clamps: @clamps, notches })
}

pub fn pull(handle: Part, notches: Notches) {
  @preview = none
  @latest = none
  if notches == 0 { return }

  made = attempt_of(handle, notches)
  @latest = made
  @pull_count += 1
  if game.step == :measure { game.note(made.pull) }
}

// Makes a pull from the notebook, which keeps its place there.
pub fn repeat(pull: Pull) {
  @clamps = pull.clamps
  @latest = Attempt(@start, pull)
  @pull_count += 1
}

pub fn let_go() { @latest = none }

pub fn reset() {
  @clamps = []
  let_go()
}

pub fn show_preview(handle: Part, notches: Notches) { @preview = attempt_of(handle, notches) }
pub fn end_preview() { @preview = none }
