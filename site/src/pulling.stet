// The clamps and the pulls, and where they've left everything.
import ./game
import ./rules/attempt { Attempt }
import ./rules/delivery { Delivery, is_level }
import ./rules/progress { Cheese }
import ./rules/rigging { Part }
import ./rules/tackle { Notches, Pull, Tackle }

pub var clamps: List<Part> = []

// The pull that was made last.
var latest: Attempt? = none

// How many pulls have been made, so that one that's repeated is seen to happen again.
pub var pull_count = 0

// The pull that a drag will make if it's let go now.
pub var preview: Attempt? = none

pub live attempt = @preview else @latest

pub var delivery = new_delivery()

// Cheese is won in the castle that's open, so the delivery has to be that castle's.
tested claim @delivery.tackle.cords == game.castle.cords and @delivery.shelf == game.castle.shelf

// A delivery belongs to one visit, which another tab may end while this one is at any step.
task forget_an_old_delivery {
  run while not game.progress.is_accepted

  @delivery = new_delivery()
}

// A spill or a victory that's shown has been recorded.
tested claim if game.progress.is_accepted and @delivery.is_spilled { game.progress.has_spilled }

tested claim if game.progress.is_accepted and @delivery.is_done() {
  game.progress.cheeses >= Cheese.all.count(cheese => game.progress.has_earned(cheese))
}

live is_delivering = game.step == :deliver
pub live is_over = @is_delivering and (@delivery.is_spilled or @delivery.is_done())

pub live start = starting_tackle()
pub live tackle = @attempt?.after else @start

// The readings come from the cords and clamps in the picture, and in a delivery, from where the
// milk is.
tested claim @tackle.cords == game.cords
tested claim if @attempt is some(shown) { shown.pull.clamps == @clamps }
tested claim if @is_delivering and @preview is none { @tackle == @delivery.tackle }

pub live is_tipping = @is_delivering and not is_level(@tackle)
pub live jammed_handle = if @attempt?.outcome == :jammed { @attempt?.pull.handle } else { none }

// The pulls of a delivery add up, and any other is made from rest. A proof can see that this is on
// its rulers, which it can't of a live value.
fn starting_tackle() -> Tackle {
  if @is_delivering { @delivery.tackle } else { Tackle(game.cords) }
}

pub fn toggle_clamp(part: Part) {
  @clamps = game.parts.filter(other => @clamps.has(other) != (other == part))
  @latest = none
}

fn attempt_of(pull: Pull) -> Attempt { Attempt(starting_tackle(), pull) }

pub fn pull(handle: Part, notches: Notches) {
  if @is_over { return }
  @preview = none
  @latest = none
  if notches == 0 { return }

  asked = Pull { handle, clamps: @clamps, notches }
  made = if @is_delivering { @delivery.pull(asked) } else { attempt_of(asked) }
  @latest = made
  @pull_count += 1
  match game.step {
    :measure => game.note(made.pull)
    :rebuild => {}
    :deliver => game.record(@delivery)
  }
}

// Makes a pull from the notebook, which keeps its place there. With milk at stake, it only sets the
// clamps.
pub fn repeat(pull: Pull) {
  @clamps = pull.clamps
  @latest = if @is_delivering { none } else { attempt_of(pull) }
  @pull_count += 1
}

fn new_delivery() -> Delivery { Delivery(game.castle.cords, game.castle.shelf) }

pub fn forget_last_pull() { @latest = none }

pub fn restart_delivery() {
  @delivery = new_delivery()
  forget_last_pull()
}

pub fn reset() {
  @clamps = []
  restart_delivery()
}

pub fn show_preview(handle: Part, notches: Notches) {
  @preview = attempt_of(Pull { handle, clamps: @clamps, notches })
}

pub fn end_preview() { @preview = none }
