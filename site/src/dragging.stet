// Pulling a handle with the pointer.
import browser
import ./controls
import ./pulling
import ./rules/rigging { Part }
import ./rules/tackle { Notches, Tackle, travel }
import ./scene/layout { Scale }

data Drag {
  handle: Part,
  pointer_id: Int,
  start_y: F64,
  began_in: Surroundings,
  // A handle that's already been moved is picked up where it is.
  head_start: F64,
  // This is none until the pointer has moved far enough not to be a tap.
  notches: Notches? = none,
}

var drag: Drag? = none
pub live held_handle = @drag?.handle

// Two fingers zoom or scroll, and never drag.
tested claim if @finger_count > 1 { @drag is none }

// Letting go makes the pull that's on show.
tested claim if @drag is some(held) and held.notches is some(notches) {
  pulling.preview is some(shown)
    and shown.pull.handle == held.handle
    and (shown.pull.notches == notches or shown.stopped_by is not none)
}

// All that a drag needs to stay as it was when the handle was grabbed.
data Surroundings {
  // A key, another pointer or another tab can change the clamps or the cords, or make another pull.
  clamps: List<Part>,
  start: Tackle,
  pull_count: Int,
  // Zooming the browser changes this, and with it where a still pointer is said to be.
  window_width: Int,
  // A finger that lands on a gliding page is only there to stop it.
  glides_caught: Int,
}

var finger_count = 0
var glides_caught = 0
var window_width = 0

live surroundings = Surroundings {
  clamps: pulling.clamps,
  start: pulling.start,
  pull_count: pulling.pull_count,
  window_width: @window_width,
  glides_caught: @glides_caught,
}

// This is the whole rule for when a drag is dropped unasked. Escape, a change of step and a pointer
// that the browser takes away ask for it, by `cancel`.
fn drop_if_interrupted() {
  held = @drag else return
  if @finger_count > 1 or @surroundings != held.began_in { cancel() }
}

task watch_the_surroundings {
  restart on @surroundings

  drop_if_interrupted()
}

fn measure_the_window() { @window_width = Window.size().0 }

// This goes by touch events, since a finger's pointer is canceled as soon as it scrolls or zooms.
// Each comes just after its pointer's event.
pub fn watch_fingers() {
  window.on_touchstart(event => land(event), passive: false)
  window.on_touchend(event => @finger_count = event.touches.size)
  window.on_touchcancel(event => @finger_count = event.touches.size)
}

fn land(event: TouchEvent) {
  @finger_count = event.touches.size

  // A listener that isn't passive can cancel any touch, except one that catches the page in
  // mid-scroll.
  if not event.cancelable { @glides_caught += 1 }
  drop_if_interrupted()
}

pub fn grab(handle: Part, event: PointerEvent) {
  if event.button != 0 or @drag is not none or pulling.is_over { return }
  measure_the_window()
  head_start = pulling.tackle.drop_of(handle).to_float() - pulling.start.drop_of(handle).to_float()
  @drag = Drag {
    handle,
    pointer_id: event.id,
    start_y: event.client_y,
    began_in: @surroundings,
    head_start,
  }

  drop_if_interrupted()
}

pub fn follow(event: PointerEvent, scale: Scale) {
  if @drag is none { return }
  measure_the_window()
  drop_if_interrupted()
  held = @drag else return
  pixels = event.client_y - held.start_y
  if event.id != held.pointer_id or (held.notches is none and pixels.abs() < 4.0) { return }

  distance = held.head_start + scale.to_units(pixels) / layout.notch
  notches: Notches = distance.round().to_int_clamped(-travel, travel)
  if notches == held.notches { return }
  @drag = Drag { ..held, notches }
  pulling.show_preview(held.handle, notches)

  // The milk doesn't wait for the handle to be let go.
  if pulling.is_tipping { release(event) }
}

// A tap makes the same pull as the handle's button.
pub fn release(event: PointerEvent) {
  held = @drag else return
  if event.id != held.pointer_id { return }
  @drag = none
  if held.notches is some(notches) {
    pulling.pull(held.handle, notches)
  } else {
    controls.pull(held.handle)
  }
}

pub fn cancel() {
  @drag = none
  pulling.end_preview()
}
