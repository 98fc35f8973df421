import test_tabs { BrowserTab, css }
import ./helpers {
  deliver_in_tipsy_turret, everything, listed_cords, notebook, open_with_touch, readings,
}
import ./picture {
  Place, above, beam, below, cord_from_a, door_eyelet, eyelet_a, handle_a, notch, picture_width,
  put_finger, scrolled, slide_finger,
}

with test_tabs

// Swipes up the picture, right of the fridge, until the whole of the target is in the window.
fn swipe_to(tab: BrowserTab, target: Str, window_height: Int) {
  for _ in 0..12 {
    box = tab.bounding_box(target)
    if box.y >= 0.0 and box.y + box.height <= F64(window_height) { return }
    picture = tab.bounding_box(css(".stage"))
    y = (200.0 - picture.y) * picture_width / picture.width  // This is 200 pixels down the window.
    put_finger(tab, (640.0, y))
    slide_finger(tab, (640.0, y - 100.0))
    tab.finger_up()
  }

  panic("twelve swipes didn't bring it into sight")
}

test "on a phone that's held sideways, swipes on the picture reach the handles and the buttons" {
  set_time_limit(120s)
  (width, height) = each((844, 390), (667, 375))
  tab = open_with_touch(width, height)
  swipe_to(tab, css("[data-handle=a]"), height)
  expect scrolled(tab) > 0.0
  swipe_to(tab, "Pull A", height)
  expect readings(tab) == "0 0 0 0 0" and notebook(tab).is_empty()
  expect tab.count(css(".clamp[aria-pressed=true]")) == 0
}

test "one finger drags a handle or ties a cord, and the page stays where it is" {
  set_time_limit(120s)
  tab = open_with_touch(844, 390)
  swipe_to(tab, css("[data-handle=a]"), 390)
  at_handle = scrolled(tab)
  put_finger(tab, handle_a)
  slide_finger(tab, below(handle_a, 3.0 * notch))
  tab.finger_up()
  expect readings(tab) == "↓3 0 ↑3 0 0" and scrolled(tab) == at_handle

  tab.click("2. Rebuild")
  tab.hover("Tie to A")
  at_eyelet = scrolled(tab)
  put_finger(tab, eyelet_a)
  slide_finger(tab, door_eyelet)
  tab.finger_up()
  expect listed_cords(tab) == ["A – Door"] and scrolled(tab) == at_eyelet
}

// Brings a point of the picture near the middle of the window, swipes up from it, and says whether
// that scrolled the page.
fn scrolls_from(tab: BrowserTab, place: Place, window_height: Int) -> Bool {
  tab.scroll_by(css("html"), 0.0, -5000.0)
  picture = tab.bounding_box(css(".stage"))
  scale = picture.width / picture_width
  tab.scroll_by(css("html"), 0.0, picture.y + place.1 * scale - 0.6 * F64(window_height))
  before = scrolled(tab)
  put_finger(tab, place)
  slide_finger(tab, above(place, 60.0 / scale))
  tab.finger_up()
  scrolled(tab) > before
}

// In Tipsy Turret, these are the box or the bare board, a cord on the pegboard, two pegs, the wall,
// the fridge, a spoon and its ruler, the bucket, and a reading.
const scenery: List<Place> = [
  (760.0, 130.0), cord_from_a, (135.0, 392.0), (445.0, 392.0), (20.0, 520.0), (360.0, 520.0),
  (775.0, 520.0), (654.0, 500.0), (731.0, 590.0), (418.0, 705.0),
]

// These are A, and B's mouse.
const handles: List<Place> = [handle_a, (203.0, 572.0)]

// These are two eyelets, a wheel, a hook and the beam.
const cord_spots: List<Place> = [eyelet_a, (775.0, 350.0), (566.0, 184.0), (324.0, 235.0), beam]

test "a swipe scrolls and changes nothing, unless it starts on a handle or a spot for a cord" {
  set_time_limit(120s)
  (width, height) = each((844, 390), (390, 560), (932, 430))
  step = each("1. Measure", "2. Rebuild", "3. Lower the door")
  tab = open_with_touch(width, height)
  deliver_in_tipsy_turret(tab)
  tab.click(step)
  (bare, held) = if step == "2. Rebuild" {
    (scenery, cord_spots + handles)
  } else {
    (scenery + cord_spots, handles)
  }

  before = everything(tab)
  for place in bare {
    expect scrolls_from(tab, place, height)
    expect everything(tab) == before
  }

  for place in held { expect not scrolls_from(tab, place, height) }
}
