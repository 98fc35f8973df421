// The clamps and the pulls, and where they've left everything.
import ./game
import ./rules/rigging { Part }
import ./rules/tackle { Notches, Pull, Tackle }

pub var clamps: List<Part> = []

// The latest pull. Each one is made from rest.
var latest: Pull? = none

live at_rest = Tackle(game.castle.cords)
live pulled = if @latest is some(pull) { @at_rest.after(pull) } else { @at_rest }

pub live tackle = @pulled else @at_rest

// The handle that has just failed to move.
pub live jammed = if @pulled is none { @latest?.handle } else { none }

pub fn toggle_clamp(part: Part) {
  @clamps = game.parts.filter(other => @clamps.has(other) != (other == part))
  @latest = none
}

pub fn pull(handle: Part, notches: Notches) {
  @latest = @at_rest.shortened(Pull { handle, clamps: @clamps, notches })
}
