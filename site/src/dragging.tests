import test_tabs { BrowserTab, css, open_tab, wait }
import ./helpers {
  deliver_in_tipsy_turret, everything, haul, notebook, open_life_size, open_with_touch, readings,
  status, thread,
}
import ./picture {
  Place, above, below, fridge, handle_a, handle_b, mouse_on_a, notch, point, put_finger,
  slide_finger,
}

with test_tabs

test "a handle follows the pointer a notch at a time, and is picked up again where it was left" {
  tab = open_life_size()
  point(tab, handle_a)
  tab.pointer_down()
  point(tab, below(handle_a, 23.0))
  expect readings(tab) == "↓2 0 ↑2 0 0"
  point(tab, below(handle_a, 192.0))
  tab.pointer_up()
  expect readings(tab) == "↓6 0 ↑6 0 0"

  wait(2s)
  point(tab, below(handle_a, 6.0 * notch))
  tab.pointer_down()
  point(tab, above(handle_a, notch))
  tab.pointer_up()
  expect readings(tab) == "↑1 0 ↓1 0 0"
  expect status(tab) == "A went up 1 notch."
}

test "a tap on a handle makes the chosen pull" {
  tab = open_life_size()
  tab.click("2 notches")
  tab.click(css("[data-handle=b]"))
  expect readings(tab) == "0 ↓2 0 ↑2 ↑2"
}

test "a press that slips three pixels is still a tap" {
  tab = open_life_size()
  tab.click("2 notches")
  point(tab, handle_a)
  tab.pointer_down()
  point(tab, below(handle_a, 3.0))
  tab.pointer_up()
  expect readings(tab) == "↓2 0 ↑2 0 0" and notebook(tab) == ["↓2 | 0 | ↑2 | 0 | 0"]
}

test "a jammed handle stays where it is, however far it's dragged" {
  tab = open_life_size()
  tab.click("Clamp the door")
  point(tab, handle_a)
  tab.pointer_down()
  point(tab, below(handle_a, 82.0))
  wait(1s)
  expect tab.attribute(css("[data-part=a]"), "transform") == "translate(0 496.0)"
  tab.pointer_up()
  expect readings(tab) == "0 0 0 0 0" and tab.count(css(".jam-sign")) == 1
  expect status(tab) == "Jammed! A can't budge, so nothing moved."

  tab.click("Clamp the door")
  expect tab.count(css(".jam-sign")) == 0
}

test "the picture comes to rest where the readings say" {
  tab = open_tab("/")
  tab.click("Pull B")
  wait(2s)
  expect tab.attribute(css("[data-part=b]"), "transform") == "translate(0 540.0)"
  expect tab.attribute(css("[data-part=ladle]"), "transform") == "translate(0 452.0)"
  expect tab.count(css(".mark[y='544']", text: "4")) == 4  // Each ruler has its 4 at that height.

  tab.click("↑ Up")
  tab.click("6 notches")
  tab.click("Let out A")
  wait(2s)
  expect tab.attribute(css("[data-part=ladle]"), "transform") == "translate(0 496.0)"
  expect tab.attribute(css(".door"), "transform") == "translate(418 632) rotate(89.9)"
}

test "a drag that's abandoned, or brought back to rest, isn't written down" {
  tab = open_life_size()
  for is_abandoned in [true, false] {
    point(tab, handle_a)
    tab.pointer_down()
    point(tab, below(handle_a, 3.0 * notch))
    expect readings(tab) == "↓3 0 ↑3 0 0"
    if is_abandoned { tab.press("escape") } else { point(tab, below(handle_a, 1.0)) }
    tab.pointer_up()
    expect readings(tab) == "0 0 0 0 0" and notebook(tab).is_empty()
    wait(2s)
  }
}

fn drag_a_down_three(tab: BrowserTab) {
  point(tab, handle_a)
  tab.pointer_down()
  point(tab, below(handle_a, 3.0 * notch))
  expect readings(tab) == "↓3 0 ↑3 0 0"
}

test "a clamp that's put on during a drag ends it, so that a clamped part isn't shown to move" {
  tab = open_life_size()
  drag_a_down_three(tab)
  tab.press_in("Clamp the door", "enter")
  expect readings(tab) == "0 0 0 0 0"
  tab.pointer_up()
  expect readings(tab) == "0 0 0 0 0" and notebook(tab).is_empty()
}

test "a cord that's undone during a drag ends it, so that it moves nothing" {
  tab = open_life_size()
  tab.click("2. Rebuild")
  thread(tab, "A, Door")
  drag_a_down_three(tab)
  tab.press_in("Undo", "enter")
  expect readings(tab) == "0 0 0 0 0"
  tab.pointer_up()
  expect readings(tab) == "0 0 0 0 0"
}

test "a pull that's made by a key during a drag ends it" {
  tab = open_life_size()
  drag_a_down_three(tab)
  tab.press_in("Pull B", "enter")
  tab.pointer_up()
  expect readings(tab) == "0 ↓4 0 ↑4 ↑4" and notebook(tab) == ["0 | ↓4 | 0 | ↑4 | ↑4"]
}

test "a drag stops where a part would leave its ruler, and letting go makes that shorter pull" {
  tab = open_life_size()
  tab.click("Castle 3: Twin Spoon Tower")
  tab.click("Clamp the ladle")
  point(tab, handle_b)
  tab.pointer_down()
  point(tab, below(handle_b, 5.0 * notch))
  expect readings(tab) == "0 ↓3 0 ↑6 0"
  tab.pointer_up()
  expect notebook(tab) == ["0 | ↓3 | 0 | ↑6 | clamp"]
}

fn open_delivery_on_a_phone() -> BrowserTab {
  tab = open_with_touch(390, 844)
  deliver_in_tipsy_turret(tab)
  tab
}

test "a pinch with one finger on a mouse and one on the fridge spills nothing" {
  set_time_limit(120s)
  (on_mouse, on_fridge) = each((1, 2), (2, 1))
  tab = open_delivery_on_a_phone()
  for finger in 1..=2 {
    put_finger(tab, if finger == on_mouse { mouse_on_a } else { fridge }, finger: finger)
  }

  slide_finger(tab, (60.0, 640.0), finger: on_mouse)
  slide_finger(tab, (440.0, 480.0), finger: on_fridge)
  for finger in 1..=2 { tab.finger_up(finger: finger) }
  expect readings(tab) == "0 0 0 0 0" and tab.count(css(".spill")) == 0

  tab.click("Clamp cord B")
  haul(tab, "A", -6)
  expect readings(tab) == "↑6 0 ↓6 ↓3 ↓3" and tab.count(css(".lit")) == 3
}

test "a second finger that comes late drops the drag, but doesn't take back a spill" {
  set_time_limit(120s)
  tab = open_delivery_on_a_phone()
  tab.click("Clamp cord B")
  put_finger(tab, handle_a)
  slide_finger(tab, above(handle_a, 2.0 * notch))
  expect readings(tab) == "↑2 0 ↓2 ↓1 ↓1"
  put_finger(tab, fridge, finger: 2)
  for finger in 1..=2 { tab.finger_up(finger: finger) }
  expect readings(tab) == "0 0 0 0 0"

  tab.click("Clamp cord B")
  wait(2s)
  put_finger(tab, handle_a)
  slide_finger(tab, mouse_on_a)
  expect readings(tab) == "↓1 ↑1/5 ↑1 ↑1/2 ↑2/5" and tab.count(css(".spill")) == 1
  put_finger(tab, fridge, finger: 2)
  for finger in 1..=2 { tab.finger_up(finger: finger) }
  expect readings(tab) == "↓1 ↑1/5 ↑1 ↑1/2 ↑2/5" and tab.count(css(".spill")) == 1
}

type Gesture = lift_handle_first | lift_other_first | spread | scroll | carry_on_alone

// Finger 1 is on A's mouse, and finger 2 is at `other`. Neither leaves the screen until the
// readings have been checked.
fn gesture_and_lift(tab: BrowserTab, gesture: Gesture, other: Place) {
  match gesture {
    :lift_handle_first | :lift_other_first => {}
    :spread => {
      slide_finger(tab, (60.0, 640.0))
      slide_finger(tab, (other.0 + 10.0, other.1 - 40.0), finger: 2)
    }
    :scroll => {
      slide_finger(tab, above(mouse_on_a, 60.0))
      slide_finger(tab, above(other, 60.0), finger: 2)
    }
    :carry_on_alone => {
      tab.finger_up(finger: 2)
      slide_finger(tab, below(mouse_on_a, 60.0))
    }
  }

  expect readings(tab) == "0 0 0 0 0"
  if gesture == :lift_other_first { tab.finger_up(finger: 2) }
  tab.finger_up()
  if gesture is :lift_handle_first | :spread | :scroll { tab.finger_up(finger: 2) }
}

test "two fingers change nothing, wherever and whenever the other lands, and whatever they do" {
  set_time_limit(120s)

  // The other finger is on the fridge, handle B, a peg, the header, or "Pull B" below the picture.
  (step, other) = each(
    ("1. Measure", fridge),
    ("2. Rebuild", fridge),
    ("3. Lower the door", (203.0, 530.0)),
    ("3. Lower the door", (445.0, 392.0)),
    ("3. Lower the door", (400.0, -170.0)),
    ("3. Lower the door", (660.0, 910.0)),
  )
  tab = open_delivery_on_a_phone()
  tab.click(step)
  before = everything(tab)
  for gesture in Gesture.all {
    for is_handle_first in [true, false] {
      tab.scroll_by(css("html"), 0.0, -5000.0)
      if is_handle_first { put_finger(tab, mouse_on_a) }
      put_finger(tab, other, finger: 2)
      if not is_handle_first { put_finger(tab, mouse_on_a) }
      gesture_and_lift(tab, gesture, other)
      expect everything(tab) == before
    }
  }

  // One finger still plays afterward.
  tab.tap(css("[data-handle=a]"))
  expect readings(tab) == "↓4 ↑4/5 ↑4 ↑2 ↑8/5"
}

test "a mouse can't drag a handle while two fingers are on the screen" {
  set_time_limit(120s)
  is_mouse_first = each(true, false)
  tab = open_with_touch(1400, 804)
  point(tab, handle_a)
  if is_mouse_first { tab.pointer_down() }
  for finger in 1..=2 {
    put_finger(tab, (300.0 * F64(finger), 200.0), finger: finger)
  }

  if not is_mouse_first { tab.pointer_down() }
  point(tab, below(handle_a, 3.0 * notch))
  tab.pointer_up()
  expect readings(tab) == "0 0 0 0 0" and notebook(tab).is_empty()
}

test "a key still pulls while two fingers rest on the screen" {
  tab = open_with_touch(1400, 804)
  tab.focus("Pull A")
  for finger in 1..=2 {
    put_finger(tab, (300.0 * F64(finger), 200.0), finger: finger)
  }

  tab.press("enter")
  for finger in 1..=2 { tab.finger_up(finger: finger) }
  expect readings(tab) == "↓4 0 ↑4 0 0" and notebook(tab) == ["↓4 | 0 | ↑4 | 0 | 0"]
}

test "zooming the browser while a handle is held doesn't pull it" {
  tab = open_life_size()
  point(tab, handle_a)
  tab.pointer_down()

  // At 125%, the window is a fifth fewer pixels across, and a still pointer is at another of them.
  tab.resize(1120, 643, pixel_ratio: 1.25)
  point(tab, below(handle_a, 12.0))
  tab.pointer_up()
  expect readings(tab) == "0 0 0 0 0" and notebook(tab).is_empty()
}
