// A stroke is a press on a spot of the pegboard, which may go on to drag a cord from there.
import ./rules/pegboard { Spot }
import ./rules/rigging { Pulley }
import ./threading

data Stroke {
  pointer_id: Int,
  start: Spot,
  hovered: Spot?,
  // Once it has left its start, the press is no longer a click.
  is_drag: Bool = false,
  has_ended: Bool = false,
}

// A stroke is kept after it ends, since the browser reports its click later still.
var latest: Stroke? = none
live current = if @latest?.has_ended == false { @latest } else { none }
pub live is_under_way = @current is not none

// A stroke belongs to the pointer that began it, so a second finger is ignored.
pub fn is_stray(event: PointerEvent) -> Bool {
  @current is some(stroke) and stroke.pointer_id != event.id
}

pub fn press(spot: Spot, event: PointerEvent) {
  if event.button != 0 or is_stray(event) { return }
  @latest = Stroke { pointer_id: event.id, start: spot, hovered: spot }
}

// A drag takes in the spot where it began, and catches each wheel that it goes right over.
pub fn move(hovered: Spot?, wheel: Pulley?) {
  stroke = copy @current else return
  is_off_start = hovered != stroke.start
  @latest = Stroke { ..stroke, hovered, is_drag: stroke.is_drag or is_off_start }
  if not is_off_start { return }

  // Its start may refuse a cord, or tie off the one in hand. There's then nothing to drag.
  if not take_in(stroke.start) { return end() }
  if wheel is some(pulley) and not is_held(:knot(:hook(pulley))) { _ = take_in(:wheel(pulley)) }
}

// Takes the cord to this spot unless it's there already, since going back would undo that. Returns
// whether a cord in hand now goes there.
fn take_in(spot: Spot) -> Bool {
  if is_held(spot) { return true }
  threading.take_cord_to(spot)
  is_held(spot)
}

// Whether the cord in hand already goes to this spot.
fn is_held(spot: Spot) -> Bool {
  loose = threading.in_hand else return false
  match spot {
    :knot(knot) => loose.from == knot
    :wheel(pulley) => loose.wheels.has(pulley)
  }
}

// A drag takes in the spot where it ends, unless that would undo part of the cord.
pub fn release(event: PointerEvent) {
  if is_stray(event) { return }
  if @current is some(stroke)
      and stroke.is_drag
      and stroke.hovered is some(spot)
      and threading.in_hand is some(loose)
      and not loose.is_undone_by(spot) {
    threading.take_cord_to(spot)
  }

  end()
}

// The browser also reports a click for a drag that comes back to where it began.
pub fn click(spot: Spot) {
  is_from_a_drag = @latest is some(stroke) and stroke.is_drag and stroke.start == spot
  if not is_from_a_drag { threading.take_cord_to(spot) }
  if edit @latest is some(stroke) { stroke.is_drag = false }
}

// A stroke also ends when its pointer leaves the picture, or its cord is put down.
pub fn end() {
  if edit @latest is some(stroke) { stroke.has_ended = true }
}
