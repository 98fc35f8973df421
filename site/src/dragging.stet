// Pulling a handle with the pointer.
import ./controls
import ./pulling
import ./rules/rigging { Part }
import ./rules/tackle { Notches, travel }
import ./scene/layout

data Drag {
  handle: Part,
  pointer_id: Int,
  start_y: F64,
  // A handle that's already been moved is picked up where it is.
  head_start: F64,
  // This is none until the pointer has moved far enough not to be a tap.
  notches: Notches? = none,
}

var drag: Drag? = none
pub live held_handle = @drag?.handle

// Letting go makes the pull that's on show.
tested claim if @drag is some(held) and held.notches is some(notches) {
  pulling.preview is some(shown)
    and shown.pull.handle == held.handle
    and (shown.pull.notches == notches or shown.stopped_by is not none)
}

// In the middle of a drag, a key, a second finger or another tab can change the clamps or the
// cords, or make another pull.
task end_a_stale_drag {
  restart on pulling.clamps, pulling.start, pulling.pull_count

  cancel()
}

pub fn grab(handle: Part, event: PointerEvent) {
  if event.button != 0 or @drag is not none or pulling.is_over { return }
  head_start = pulling.tackle.drop_of(handle).to_float() - pulling.start.drop_of(handle).to_float()
  @drag = Drag { handle, pointer_id: event.id, start_y: event.client_y, head_start }
}

// The event has to be the whole picture's, since its width gives the scale.
pub fn follow(event: PointerEvent) {
  held = @drag else return
  pixels = event.client_y - held.start_y
  if event.id != held.pointer_id or (held.notches is none and pixels.abs() < 4.0) { return }

  distance = held.head_start + pixels * layout.width / event.width / layout.notch
  notches: Notches = distance.round().to_int_clamped(-travel, travel)
  if notches == held.notches { return }
  @drag = Drag { ..held, notches }
  pulling.show_preview(held.handle, notches)

  // The milk doesn't wait for the handle to be let go.
  if pulling.is_tipping { release(event) }
}

// A tap makes the same pull as the handle's button.
pub fn release(event: PointerEvent) {
  held = @drag else return
  if event.id != held.pointer_id { return }
  @drag = none
  if held.notches is some(notches) {
    pulling.pull(held.handle, notches)
  } else {
    controls.pull(held.handle)
  }
}

pub fn cancel() {
  @drag = none
  pulling.end_preview()
}
