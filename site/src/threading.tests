import test_tabs { BrowserTab, css, wait }
import ./helpers {
  butter_gate_answer, listed_cords, notebook, open_pegboard, open_pegboard_with_touch, readings,
  thread,
}
import ./picture {
  beam, click_at, cord_from_a, eyelet_a, eyelet_b, first_wheel, mid_air, point, put_finger,
  slide_finger,
}
import ./rules/rigging { Cord }
import ./saves { read_save, write_save }

with test_tabs

test "the pegboard obeys the player's cords, and its pulls aren't written in the notebook" {
  tab = open_pegboard()
  thread(tab, "A, Wheel 2, Beam; Hook 2, Ladle")
  expect listed_cords(tab) == ["A – Wheel 2 – Beam", "Hook 2 – Ladle"]
  tab.click("Pull A")
  wait(2s)
  expect readings(tab) == "↓4 0 0 0 ↑2"
  expect tab.attribute(css("[data-pulley='2']"), "transform") == "translate(484 162.0)"
  expect tab.attribute(css(".cord-2 .strand"), "d")
    == "M 484.00 206.00 L 484.00 295.00 A 7.00 7.00 0 0 0 491.00 302.00"
      + " L 768.00 302.00 A 7.00 7.00 0 0 1 775.00 309.00 L 775.00 337.00 L 775.00 350.00"
  expect notebook(tab).is_empty()

  tab.click("1. Measure")
  expect readings(tab) == "0 0 0 0 0" and tab.count(css(".rope")) == 0
}

test "a cord can be dragged from spot to spot" {
  tab = open_pegboard()
  for (from, to) in [(eyelet_a, first_wheel), (first_wheel, beam)] {
    point(tab, from)
    tab.pointer_down()
    point(tab, mid_air)
    point(tab, to)
    tab.pointer_up()
  }

  expect listed_cords(tab) == ["A – Wheel 1 – Beam"] and tab.count(css(".loose")) == 0
}

test "one stroke of a finger takes a cord under a wheel and up to the beam" {
  tab = open_pegboard_with_touch()
  put_finger(tab, eyelet_b)
  for place in [(300.0, 280.0), (480.0, 186.0), (486.0, 180.0), (500.0, 24.0)] {
    slide_finger(tab, place)
  }

  tab.finger_up()
  tab.tap("Tie to Hook 2")
  tab.tap("Tie to Ladle")
  expect listed_cords(tab) == ["B – Wheel 2 – Beam", "Hook 2 – Ladle"]
}

test "a drag that's let go in mid-air leaves the cord in hand, to be finished by a click" {
  tab = open_pegboard()
  point(tab, eyelet_a)
  tab.pointer_down()
  point(tab, mid_air)
  tab.pointer_up()
  expect tab.count(css(".loose")) == 1 and listed_cords(tab).is_empty()
  thread(tab, "Door")
  expect listed_cords(tab) == ["A – Door"]
}

test "a cord can be tied with the keyboard" {
  tab = open_pegboard()
  tab.press_in("Tie to B", "enter")
  tab.press_in("Tie to Door", "space")
  expect listed_cords(tab) == ["B – Door"]
}

test "a half-tied cord is dropped by Escape, by its button, or by leaving the pegboard" {
  tab = open_pegboard()
  for way in 0..3 {
    thread(tab, "A, Wheel 1")
    expect tab.count(css(".loose")) == 1
    match way {
      0 => tab.press("escape")
      1 => tab.click("Drop this cord")
      else => {
        tab.click("1. Measure")
        tab.click("2. Rebuild")
      }
    }

    expect tab.count(css(".loose")) == 0 and listed_cords(tab).is_empty()
  }
}

test "mistakes are explained, and change nothing" {
  tab = open_pegboard()
  thread(tab, "Wheel 1")
  expect tab.is_visible("A cord can't be tied to a wheel. Start at an eyelet, a hook or the beam.")
  thread(tab, "A, Wheel 1, B; Door, Wheel 1")
  expect tab.is_visible("That wheel already has a cord under it.")
  thread(tab, "Beam; A, B; A, B; A, B; A, B; Ladle")
  expect tab.is_visible("All 6 cords are in use. Cut one first.")
  expect listed_cords(tab)[..2] == ["A – Wheel 1 – B", "Door – Beam"]
}

test "cuts can be undone and redone, but not into another castle" {
  tab = open_pegboard()
  thread(tab, "A, Door; B, Ladle; B, Teaspoon")
  tab.click("Cut cord 2")
  expect listed_cords(tab) == ["A – Door", "B – Teaspoon"]
  tab.click("Cut all")
  tab.click("Undo")
  tab.press("ctrl+z")
  expect listed_cords(tab) == ["A – Door", "B – Ladle", "B – Teaspoon"]
  tab.click("Redo")

  tab.click("Castle 2: Halfpint Keep")
  tab.click("2. Rebuild")
  expect listed_cords(tab).is_empty() and tab.is_disabled("Undo")
  tab.reload()
  tab.click("Castle 1: Butter Gate")
  tab.click("2. Rebuild")
  expect listed_cords(tab) == ["A – Door", "B – Teaspoon"]
}

test "the keys for undo and redo work only on the pegboard" {
  tab = open_pegboard()
  thread(tab, "A, Door; B, Ladle")
  tab.press("ctrl+z")
  expect listed_cords(tab) == ["A – Door"]
  for keys in ["ctrl+z", "ctrl+shift+z"] {
    tab.click("1. Measure")
    tab.press(keys)
    tab.click("2. Rebuild")
    expect listed_cords(tab) == ["A – Door"]
  }

  tab.press("ctrl+shift+z")
  expect listed_cords(tab) == ["A – Door", "B – Ladle"]
}

test "a click on a cord cuts it" {
  tab = open_pegboard()
  thread(tab, "A, Door; B, Ladle")
  click_at(tab, cord_from_a)
  expect listed_cords(tab) == ["B – Ladle"]
}

test "a cord isn't cut by a finger's tap, or by a click while another is in hand" {
  tab = open_pegboard_with_touch()
  thread(tab, "A, Door")
  put_finger(tab, cord_from_a)
  tab.finger_up()
  expect listed_cords(tab) == ["A – Door"]

  thread(tab, "B")
  click_at(tab, cord_from_a)
  expect listed_cords(tab) == ["A – Door"] and tab.count(css(".loose")) == 1
  expect tab.has_text(css(".advice"), "Tied to B.")
  tab.press("escape")
  click_at(tab, cord_from_a)
  expect listed_cords(tab).is_empty()
}

test "two tabs build on one pegboard without erasing each other's cords" {
  (one, other) = (open_pegboard(), open_pegboard())
  thread(one, "A, Door; B, Wheel 1")
  thread(other, "Teaspoon, Wheel 1, Ladle")
  wait(1s)
  thread(one, "Beam")
  expect one.is_visible("That wheel already has a cord under it.") and one.is_disabled("Undo")
  expect listed_cords(one) == ["A – Door", "Teaspoon – Wheel 1 – Ladle"]
}

test "Cut all can still be undone after a look at another castle in another tab" {
  (one, other) = (open_pegboard(), open_pegboard())
  thread(one, "A, Door; B, Ladle")
  one.click("Cut all")
  wait(1s)
  other.click("Castle 5: Three Crumb Bastion")
  wait(1s)
  one.press("ctrl+z")
  expect listed_cords(one) == ["A – Door", "B – Ladle"]
}

test "what another tab does away from this pegboard leaves its undo, verdict and pull alone" {
  set_time_limit(120s)
  errands: List<List<Text>> = [
    ["1. Measure", "Pull A"],
    ["Check my rigging"],
    ["3. Lower the door", "Pull A"],
    ["Castle 2: Halfpint Keep", "2. Rebuild", "Tie to A", "Tie to B"],
  ]
  (one, other) = (open_pegboard(), open_pegboard())
  thread(one, "{butter_gate_answer}; A, Beam")
  one.click("Undo")
  one.click("Check my rigging")
  one.click("Pull B")
  wait(1s)
  for control in errands[each(0..errands.size)] { other.click(control) }
  wait(1s)

  expect not one.is_disabled("Undo") and not one.is_disabled("Redo")
  expect one.is_visible("Open the box") and readings(one) == "0 ↓4 0 ↑4 ↑4"
}

test "a cord that another tab cuts ends this tab's undo, verdict and pull" {
  (one, other) = (open_pegboard(), open_pegboard())
  thread(one, butter_gate_answer)
  one.click("Check my rigging")
  one.click("Pull B")
  wait(1s)
  other.click("Cut cord 3")
  wait(1s)
  expect one.is_disabled("Undo") and one.is_visible("Check my rigging")
  expect readings(one) == "0 0 0 0 0"
}

// Another tab ties A to the door, and this one doesn't hear of it, as when it's frozen.
fn miss_a_cord(tab: BrowserTab) {
  var save = read_save(tab)
  save.castles[0].board.cords.insert(0, Cord { from: :part(:a), to: :part(:door) })
  write_save(tab, save, is_heard: false)
}

test "a cord that's tied in a tab that has fallen behind doesn't erase the other tab's" {
  tab = open_pegboard()
  thread(tab, "B, Ladle; B")
  miss_a_cord(tab)
  thread(tab, "Teaspoon")
  expect listed_cords(tab) == ["A – Door", "B – Ladle"]

  // The cord is still in hand, now that the player can see what it's being added to.
  thread(tab, "Teaspoon")
  expect listed_cords(tab) == ["A – Door", "B – Ladle", "B – Teaspoon"]
}

test "no control erases or judges a cord that its tab hasn't shown" {
  set_time_limit(120s)
  control =
    each("Cut cord 1", "Cut all", "Undo", "Redo", "Check my rigging", "Castle 2: Halfpint Keep")
  tab = open_pegboard()
  thread(tab, "B, Ladle; B, Teaspoon")
  tab.click("Undo")
  miss_a_cord(tab)
  tab.click(control)
  tab.press("ctrl+z")

  tab.reload()
  tab.click("Castle 1: Butter Gate")
  tab.click("2. Rebuild")
  expect listed_cords(tab) == ["A – Door", "B – Ladle"] and notebook(tab).is_empty()
}
