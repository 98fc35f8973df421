import test_tabs { BrowserTab, css, wait }
import ./helpers {
  butter_gate_answer, cheeses_won, deliver_in_tipsy_turret, haul, notebook, open_life_size,
  readings, rig_and_open, status, three_crumb_answer,
}
import ./picture { above, below, handle_a, handle_b, notch, point }
import ./saves { Save, SavedCastle, open_with_save, write_save }

with test_tabs

fn open_tipsy_turret() -> BrowserTab {
  tab = open_life_size()
  deliver_in_tipsy_turret(tab)
  tab
}

test "a castle is played from start to finish" {
  tab = open_life_size()
  expect tab.is_disabled("3. Lower the door")
  rig_and_open(tab, butter_gate_answer)
  expect tab.texts(css(".outcome li"))
    == ["Lower the door to ↓6", "Bring the milk to its shelf, at ↑4"]

  haul(tab, "A", -4)
  haul(tab, "B", 4)
  expect readings(tab) == "↑4 ↓4 ↓4 ↑4 ↑4"
  expect tab.texts(css(".met")) == ["Bring the milk to its shelf, at ↑4 (done)"]
  wait(2s)
  expect tab.attribute(css(".yoke"), "transform") == "translate(731 510.0) rotate(0.0)"
  expect tab.attribute(css(".shelf"), "transform") == "translate(731 510)"

  haul(tab, "A", -4)
  expect status(tab).starts_with("A went up 2 notches.") and readings(tab) == "↑6 ↓4 ↓6 ↑4 ↑4"
  expect cheeses_won(tab) == ["Milk delivered", "Solved unaided", "Not a drop spilled"]
  expect tab.is_disabled("Let out A") and notebook(tab).is_empty()

  tab.click("Next castle")
  expect tab.is_visible("Halfpint Keep") and tab.is_disabled("3. Lower the door")
  tab.reload()
  expect tab.count(css("nav button:first-child .lit")) == 3 and tab.count(css(".lit")) == 3
}

test "an empty notebook doesn't promise to write down a delivery's pulls" {
  tab = open_life_size()
  rig_and_open(tab, butter_gate_answer)
  haul(tab, "A", -2)
  expect tab.is_visible("Pulls are written down here while you measure, but not during a delivery.")
  tab.click("1. Measure")
  expect tab.is_visible("Each pull on the castle is written down here.")
}

test "a castle can still be won when the browser has no room to save it" {
  tab = open_life_size()
  tab.click("Pull A")
  tab.set_storage_full(true)
  rig_and_open(tab, butter_gate_answer)
  haul(tab, "A", -6)
  haul(tab, "B", 4)
  expect cheeses_won(tab).size == 3
  expect tab.has_text(css("body"), "Your changes couldn't be saved on this device.")
}

test "a tilt of a tenth of a notch spills the milk, and costs a cheese" {
  tab = open_tipsy_turret()
  haul(tab, "A", -1)
  expect readings(tab) == "↑1 ↓1/5 ↓1 ↓1/2 ↓2/5"
  expect tab.count(css(".spill")) == 1 and tab.is_disabled("Let out A")
  tab.click(css("[data-handle=b]"))
  expect readings(tab) == "↑1 ↓1/5 ↓1 ↓1/2 ↓2/5"

  // The ladle is 1.1 units higher than the teaspoon, and 88 to its right.
  wait(2s)
  expect (tab.attribute(css(".yoke"), "transform") else "").ends_with("rotate(-0.7)")

  tab.click("Fetch more milk")
  expect readings(tab) == "0 0 0 0 0" and tab.count(css(".spill")) == 0
  tab.click("Clamp cord B")
  haul(tab, "A", -6)
  expect cheeses_won(tab) == ["Milk delivered", "Solved unaided"]
}

test "a drag spills the milk as soon as the bucket tips, and can't be taken back" {
  tab = open_tipsy_turret()
  point(tab, handle_a)
  tab.pointer_down()
  point(tab, above(handle_a, 2.0 * notch))
  point(tab, handle_a)
  tab.pointer_up()
  expect tab.count(css(".spill")) == 1 and readings(tab) == "↑2 ↓2/5 ↓2 ↓1 ↓4/5"
}

test "a jam, a visit to the other steps, or a line of the notebook leaves a delivery where it was" {
  tab = open_tipsy_turret()
  tab.click("Clamp cord B")
  haul(tab, "A", -3)
  tab.click("Clamp the door")
  haul(tab, "A", -3)
  expect status(tab).starts_with("Jammed!") and readings(tab) == "↑3 0 ↓3 ↓3/2 ↓3/2"

  tab.click("1. Measure")
  tab.click("Clamp cord B")
  haul(tab, "B", 2)
  expect readings(tab) == "0 ↓2 0 0 ↑1"
  tab.click("Clamp the door")
  tab.click("3. Lower the door")
  tab.click("Set the clamps for: pull B with the door clamped")
  expect readings(tab) == "↑3 0 ↓3 ↓3/2 ↓3/2"
  expect tab.attribute("Clamp the door", "aria-pressed") == "true"
}

test "a peek costs a cheese, which can be won by playing again" {
  tab = open_life_size()
  tab.click("Castle 5: Three Crumb Bastion")
  tab.click("Hint")
  tab.click("Peek behind the box")
  tab.click("Peek")
  rig_and_open(tab, three_crumb_answer)
  haul(tab, "A", -6)
  expect cheeses_won(tab) == ["Milk delivered", "Not a drop spilled"]

  tab.click("Play this castle again")
  tab.click("Cancel")
  expect cheeses_won(tab).size == 2 and tab.count(css(".rope")) == 4
  tab.click("Play this castle again")
  tab.click("Start afresh")
  expect tab.count(css(".rope")) == 0 and tab.count(css(".lit")) == 2
  rig_and_open(tab, three_crumb_answer)
  haul(tab, "A", -6)
  expect tab.count(css(".lit")) == 3
}

test "a worse visit wins fewer cheeses, and the castle keeps its three" {
  set_time_limit(120s)
  tab = open_life_size()
  rig_and_open(tab, butter_gate_answer)
  haul(tab, "A", -6)
  haul(tab, "B", 4)
  expect cheeses_won(tab).size == 3
  for control in ["Play this castle again", "Start afresh", "Hint", "Peek behind the box", "Peek"] {
    tab.click(control)
  }

  rig_and_open(tab, butter_gate_answer)
  haul(tab, "A", -6)
  haul(tab, "B", 4)
  expect cheeses_won(tab) == ["Milk delivered", "Not a drop spilled"]
  expect tab.count(css("nav button:first-child .lit")) == 3
  tab.reload()
  expect tab.count(css("nav button:first-child .lit")) == 3
}

test "the door can be lowered first, and then goes no further" {
  tab = open_life_size()
  rig_and_open(tab, butter_gate_answer)
  haul(tab, "A", -6)
  expect readings(tab) == "↑6 0 ↓6 0 0"
  expect tab.texts(css(".met")) == ["Lower the door to ↓6 (done)"]
  haul(tab, "A", -1)
  expect readings(tab) == "↑6 0 ↓6 0 0"
  expect status(tab) == "A didn't move. Any further would run cord A off its ruler."
}

test "putting everything back leaves the clamps on, and costs no cheese" {
  tab = open_tipsy_turret()
  tab.click("Clamp cord B")
  haul(tab, "A", -3)
  expect readings(tab) == "↑3 0 ↓3 ↓3/2 ↓3/2"
  tab.click("Put everything back")
  expect readings(tab) == "0 0 0 0 0" and tab.attribute("Clamp cord B", "aria-pressed") == "true"
  haul(tab, "A", -6)
  expect cheeses_won(tab).size == 3 and tab.count(css(".lit")) == 3
}

test "a delivery ends if another tab starts its castle afresh" {
  tab = open_tipsy_turret()
  haul(tab, "A", -1)
  write_save(tab, Save {})
  wait(1s)
  expect tab.is_disabled("3. Lower the door") and tab.is_visible("Go to the pegboard")
  expect readings(tab) == "0 0 0 0 0" and tab.count(css(".rope")) == 0
}

test "a finished delivery doesn't outlast its visit, when another tab starts afresh at any step" {
  step = each("1. Measure", "2. Rebuild")
  tab = open_life_size()
  tab.click("Castle 5: Three Crumb Bastion")
  rig_and_open(tab, three_crumb_answer)
  haul(tab, "A", -6)
  tab.click(step)
  write_save(tab, Save {})
  wait(1s)

  rig_and_open(tab, three_crumb_answer)
  expect cheeses_won(tab).is_empty() and readings(tab) == "0 0 0 0"
  haul(tab, "A", -6)
  expect cheeses_won(tab).size == 3 and tab.count(css(".lit")) == 3
}

test "a click on the castle that's already open leaves its delivery where it was" {
  tab = open_tipsy_turret()
  tab.click("Clamp cord B")
  haul(tab, "A", -3)
  tab.click("Castle 6: Tipsy Turret")
  tab.click("3. Lower the door")
  expect readings(tab) == "↑3 0 ↓3 ↓3/2 ↓3/2"
}

test "choosing the castle or the step that's already open changes nothing, at any step" {
  step = each("1. Measure", "2. Rebuild", "3. Lower the door")
  tab = open_tipsy_turret()
  tab.click(step)
  tab.click("Clamp cord B")
  haul(tab, "A", -3)
  shown = tab.screen()
  for control in ["Castle 6: Tipsy Turret", step] {
    tab.click(control)
    expect tab.screen() == shown
  }
}

const nearly =
  "That's nearly there, but off by too little for decimals to show. Choose Fractions to see it."

fn open_quarter_pound_fort() -> BrowserTab {
  tab = open_life_size()
  tab.click("Decimals")
  tab.click("Castle 7: Quarter Pound Fort")
  rig_and_open(
    tab,
    "A, Door; A, Wheel 1, B; Hook 1, Wheel 2, Beam; Hook 2, Teaspoon; Hook 2, Ladle",
  )
  haul(tab, "A", -6)
  tab.click("Clamp cord B")
  haul(tab, "A", 3)
  tab.click("Clamp cord B")
  tab
}

test "spoons that only read as if they were at the shelf get a note that says so" {
  tab = open_quarter_pound_fort()
  haul(tab, "B", -6)
  expect readings(tab) == "↑2.65 ↑5.33 ↓2.65 ↓2 ↓2"
  expect tab.count(css(".met")) == 0 and tab.is_visible(nearly)
  tab.click("Fractions")
  expect readings(tab).ends_with("↓407/204 ↓407/204") and not tab.is_visible(nearly)
  tab.click("Decimals")
  expect tab.is_visible(nearly)
  tab.click("Clamp cord A")
  haul(tab, "B", 1)
  expect readings(tab).ends_with("↓1.75 ↓1.75") and not tab.is_visible(nearly)
}

// Whether the door, or both spoons, are written just as their goals are.
fn goals_read(tab: BrowserTab, shelf: Str) -> [Bool; 2] {
  (names, figures) = (tab.texts(css(".name")), tab.texts(css(".reading")))
  door = names.find("Door") else panic("every castle has a door, and then its two spoons")
  [figures[door] == "↓6", figures[door + 1] == shelf and figures[door + 2] == shelf]
}

// Fractions are exact, so the note is due just where decimals read as a goal and they don't.
fn expect_note_if_misleading(tab: BrowserTab, shelf: Str) -> Bool {
  tab.press_in("Fractions", "enter")
  exact = goals_read(tab, shelf)
  expect not tab.is_visible(nearly)
  tab.press_in("Decimals", "enter")
  is_misleading = goals_read(tab, shelf) != exact
  expect tab.is_visible(nearly) == is_misleading
  is_misleading
}

test "the note shows just when a reading misleads, from above or below and on either side of 0" {
  set_time_limit(120s)

  // Each of these ends within 0.005 of its shelf. A pull has the clamps to switch, and A's notches.
  routes: List<(Int, Text, List<(List<Text>, Int)>)> = [
    (89, "↓1", [([], -5), (["cord B"], 3), (["cord B", "the door"], -3)]),
    (89, "↓1", [([], -4), (["cord B"], 4), (["cord B", "the door"], -5)]),
    (91, "↑2", [([], -1), (["the door"], -4), (["the wooden spoon"], 2), ([], 6)]),
    (91, "↑2", [([], 1), (["the door"], -3), (["the wooden spoon"], 1), ([], 6)]),
  ]
  (number, shelf, pulls) = routes[each(0..routes.size)]
  var save = Save {}
  save.mysteries[number] = SavedCastle { is_accepted: true }
  tab = open_with_save(save, address: "/#mystery-{number}")
  tab.click("3. Lower the door")
  for i, (switched, notches) in pulls {
    for part in switched { tab.click("Clamp {part}") }
    haul(tab, "A", notches)
    expect expect_note_if_misleading(tab, shelf) == (i == pulls.size - 1)
  }
}

test "the note follows the readings during a drag" {
  set_time_limit(120s)
  tab = open_quarter_pound_fort()
  wait(2s)
  start = below(handle_b, 2.0 * notch)
  point(tab, start)
  tab.pointer_down()
  for notches in [5, 6, 4] {
    point(tab, above(start, F64(notches) * notch))
    expect expect_note_if_misleading(tab, "↓2") == (notches == 6)
  }
}
