import test_tabs { BrowserTab, css }
import ./helpers {
  listed_cords, notebook, open_with_touch, put_finger, readings, scrolled, slide_finger,
}

with test_tabs

// Swipes up the picture, right of the fridge, until the whole of the target is in the window.
fn swipe_to(tab: BrowserTab, target: Str, window_height: Int) {
  for _ in 0..12 {
    box = tab.bounding_box(target)
    if box.y >= 0.0 and box.y + box.height <= F64(window_height) { return }
    picture = tab.bounding_box(css(".stage"))
    y = (200.0 - picture.y) * 880.0 / picture.width  // This is 200 pixels down the window.
    put_finger(tab, 640.0, y)
    slide_finger(tab, 640.0, y - 100.0)
    tab.finger_up()
  }

  panic("twelve swipes didn't bring it into sight")
}

test "on a phone that's held sideways, swipes on the picture reach the handles and the buttons" {
  set_time_limit(120s)
  (width, height) = each((844, 390), (667, 375))
  tab = open_with_touch(width, height)
  swipe_to(tab, css("[data-handle=a]"), height)
  expect scrolled(tab) > 0.0
  swipe_to(tab, "Pull A", height)
  expect readings(tab) == "0 0 0 0 0" and notebook(tab).is_empty()
  expect tab.count(css(".clamp[aria-pressed=true]")) == 0
}

test "one finger drags a handle or ties a cord, and the page stays where it is" {
  set_time_limit(120s)
  tab = open_with_touch(844, 390)
  swipe_to(tab, css("[data-handle=a]"), 390)
  at_handle = scrolled(tab)
  put_finger(tab, 109.0, 518.0)
  slide_finger(tab, 109.0, 551.0)
  tab.finger_up()
  expect readings(tab) == "↓3 0 ↑3 0 0" and scrolled(tab) == at_handle

  tab.click("2. Rebuild")
  tab.hover("Tie to A")
  at_eyelet = scrolled(tab)
  put_finger(tab, 109.0, 350.0)
  slide_finger(tab, 418.0, 350.0)
  tab.finger_up()
  expect listed_cords(tab) == ["A – Door"] and scrolled(tab) == at_eyelet
}
