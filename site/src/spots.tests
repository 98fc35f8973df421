import test_tabs { BrowserTab, css }
import ./helpers { listed_cords, open_life_size, open_pegboard, open_pegboard_with_touch, thread }
import ./picture {
  Place, above, beam, door_eyelet, eyelet_a, eyelet_b, first_wheel, mid_air, point, put_finger,
  slide_finger,
}

with test_tabs

test "Escape in the middle of a stroke drops the cord for good" {
  tab = open_pegboard()
  point(tab, eyelet_a)
  tab.pointer_down()
  point(tab, mid_air)
  tab.press("escape")
  point(tab, door_eyelet)
  tab.pointer_up()
  expect listed_cords(tab).is_empty() and tab.count(css(".loose")) == 0
}

test "a stroke from cord C doesn't carry on into a castle that has no cord C" {
  tab = open_life_size()
  tab.click("Castle 4: Cheddar Barbican")
  tab.click("2. Rebuild")
  point(tab, (250.0, 350.0))
  tab.pointer_down()
  tab.press_in("Castle 1: Butter Gate", "enter")
  tab.press_in("Go to the pegboard", "enter")
  point(tab, beam)
  tab.pointer_up()
  expect listed_cords(tab).is_empty() and tab.count(css(".loose")) == 0
}

test "however a stroke's cord is put down, the rest of the stroke does nothing" {
  set_time_limit(120s)
  ways: List<(List<Text>, Bool)> = [
    (["Drop this cord"], true),
    (["Tie to A"], true),
    (["Tie to Ladle"], true),
    (["Undo"], true),
    (["Cut cord 1"], true),
    (["Check my rigging"], true),
    (["1. Measure", "Go to the pegboard"], true),
    (["Cut all"], false),
    (["Castle 2: Halfpint Keep", "Go to the pegboard"], false),
  ]
  (keys, has_moved) = ways[each(0..ways.size)]
  tab = open_pegboard()
  thread(tab, "B, Teaspoon")
  point(tab, eyelet_a)
  tab.pointer_down()
  if has_moved { point(tab, mid_air) }
  for control in keys { tab.press_in(control, "enter") }
  expect tab.count(css(".loose")) == 0

  cords = listed_cords(tab)
  point(tab, door_eyelet)
  tab.pointer_up()
  expect listed_cords(tab) == cords and tab.count(css(".loose")) == 0
}

test "a second finger that brushes the picture doesn't tie off the first one's cord" {
  tab = open_pegboard_with_touch()
  put_finger(tab, eyelet_a)
  slide_finger(tab, eyelet_b)
  put_finger(tab, (600.0, 600.0), finger: 2)
  tab.finger_up(finger: 2)
  slide_finger(tab, door_eyelet)
  tab.finger_up()
  expect listed_cords(tab) == ["A – Door"]
}

test "a stroke ties the same cord, wherever a second finger lands and whenever it lifts" {
  set_time_limit(120s)

  // These are the wall, a spare wheel, an eyelet and the beam.
  other = each((600.0, 600.0), (566.0, 184.0), (775.0, 350.0), beam)
  lifts_first = each(true, false)
  tab = open_pegboard_with_touch()
  put_finger(tab, eyelet_a)
  slide_finger(tab, eyelet_b)
  put_finger(tab, other, finger: 2)
  slide_finger(tab, (other.0 + 2.0, other.1), finger: 2)
  if lifts_first { tab.finger_up(finger: 2) }
  slide_finger(tab, door_eyelet)
  tab.finger_up()
  if not lifts_first { tab.finger_up(finger: 2) }
  expect listed_cords(tab) == ["A – Door"] and tab.count(css(".loose")) == 0
}

test "a click that slips off its spot and back counts once" {
  tab = open_pegboard()
  thread(tab, "A")
  point(tab, above(door_eyelet, 32.0))
  tab.pointer_down()
  point(tab, above(door_eyelet, 40.0))
  point(tab, above(door_eyelet, 32.0))
  tab.pointer_up()
  expect listed_cords(tab) == ["A – Door"] and tab.count(css(".loose")) == 0
}

// Presses on the first point, goes through the others, and lets go.
fn stroke(tab: BrowserTab, points: [Place], is_finger: Bool) {
  for i, place in points {
    if not is_finger {
      point(tab, place)
      if i == 0 { tab.pointer_down() }
    } else if i == 0 {
      put_finger(tab, place)
    } else {
      slide_finger(tab, place)
    }
  }

  if is_finger { tab.finger_up() } else { tab.pointer_up() }
}

test "a stroke that ends where it began does what clicking its spots would, by mouse or finger" {
  set_time_limit(120s)
  is_finger = each(false, true)
  eyelet = above(eyelet_a, 32.0)
  above_eyelet = above(eyelet_a, 40.0)
  beside_wheel = (270.0, 184.0)

  // Each case has the clicks before the stroke, its points, and the cord once the beam is clicked.
  cases: List<(Text, List<Place>, Text)> = [
    ("", [eyelet, above_eyelet, eyelet], "A – Beam"),
    ("Door", [eyelet, above_eyelet, eyelet], "Door – A"),
    ("Door", [first_wheel, beside_wheel, first_wheel], "Door – Wheel 1 – Beam"),
    ("", [eyelet, first_wheel, eyelet], "A – Wheel 1 – A"),
  ]
  (clicks, points, cord) = cases[each(0..cases.size)]
  tab = if is_finger { open_pegboard_with_touch() } else { open_pegboard() }
  if clicks != "" { thread(tab, clicks) }
  stroke(tab, points, is_finger)
  thread(tab, "Beam")
  expect listed_cords(tab) == [cord]
}
