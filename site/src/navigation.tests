import test_tabs { BrowserTab, css, open_tab, role }
import ./helpers {
  castle_name, cheeses_won, choose_mystery, haul, listed_cords, mystery_1_answer, notebook,
  readings, rig_and_open, thread,
}
import ./rules/deliveries
import ./rules/mysteries { MysteryNumber }
import ./rules/wording
import ./saves { Save, SavedCastle, open_with_save, open_with_saved_text }

with test_tabs

// Wins three cheeses in The Deep Freeze, with this many already won in each of the other nine.
fn finish_the_ten(cheeses_each: Int) -> BrowserTab {
  var save = Save { last_played: 9 }
  for index in 0..9 { save.castles[index] = SavedCastle { cheeses: cheeses_each } }
  tab = open_with_save(save)
  rig_and_open(
    tab,
    "Hook 1, A; Hook 2, B; Hook 3, B; Door, Wheel 1, Wheel 2, Teaspoon; Ladle, Wheel 3, Wooden",
  )
  tab.click("Clamp cord A")
  haul(tab, "B", 4)
  for peg in ["cord A", "cord B", "the teaspoon"] { tab.click("Clamp {peg}") }
  haul(tab, "A", -5)
  tab
}

test "finishing the ten says that it's all ten, and offers the next castle" {
  tab = finish_the_ten(3)
  expect tab.is_visible("That's all ten castles, with 30 of 30 cheeses.")
  expect tab.is_visible("Next castle")
}

test "the ten are finished without a mystery, and lead on to the first of those" {
  set_time_limit(120s)
  tab = finish_the_ten(2)
  expect tab.has_text(css(".outcome"), "with 21 of 30 cheeses.")

  tab.click("Next castle")
  expect castle_name(tab) == "Mystery castle 1" and tab.is_disabled("3. Lower the door")
  haul(tab, "A", 1)
  expect readings(tab) == "↓1 ↑1 0 0 ↑1 ↓1"
  tab.click("Hint")
  expect tab.has_text(css(".hint"), "4 cords and 1 pulley")
  expect tab.has_text(css(".hint"), "2 × A + B + teaspoon = 0")

  tab.reload()
  rig_and_open(tab, mystery_1_answer)
  haul(tab, "A", 1)
  tab.click("Fetch more milk")
  haul(tab, "C", -6)
  haul(tab, "B", 6)
  expect readings(tab) == "↑2 ↓6 ↑6 ↓6 ↑2 ↑2"
  expect cheeses_won(tab) == ["Milk delivered", "Solved unaided"]
  expect not tab.has_text(css(".outcome"), "of 30 cheeses.")
}

// Ties the mice's cords in the opposite order, each from its other end, and delivers the milk.
fn win_backward(tab: BrowserTab, number: MysteryNumber) {
  spots = mysteries.castle(number).cords.map(wording.cord).join(",").replace(" – ", ",")
  rig_and_open(tab, spots.split(',').list().reversed().join(","))
  for pull in deliveries.known(:mystery(number)) {
    for part in pull.clamps { tab.click("Clamp {part.noun}") }
    haul(tab, pull.handle.label, pull.notches)
    for part in pull.clamps { tab.click("Clamp {part.noun}") }
  }
}

test "the first and last mysteries of each size are won, and count only among the mysteries" {
  set_time_limit(5m)
  tab = open_tab("/")
  for (number, pulleys) in [(1, 1), (10, 1), (11, 2), (50, 2), (51, 3), (100, 3)] {
    if number is 11 | 51 { tab.click("Next castle") } else { choose_mystery(tab, number) }
    expect castle_name(tab) == "Mystery castle {number}"
    win_backward(tab, number)
    expect tab.count(css(".block")) == pulleys and cheeses_won(tab).size == 3
    expect tab.is_visible("Next castle") == (number < 100)
  }

  tab.click("Mystery")
  expect tab.is_visible("18 of 300 cheeses") and tab.count(css("nav .lit")) == 0
  expect tab.texts(css(".tower:has(.lit:last-child)")) == ["1", "10", "11", "50", "51", "100"]
}

// The page wrote this before it had any mysteries.
const old_save = `{"last_played":2,"castles":[[0,{"notebook":[],"board":{"cords":[`
  + `{"from":{"part":"a"},"wheels":[],"to":{"part":"door"}},`
  + `{"from":{"part":"b"},"wheels":[],"to":{"part":"teaspoon"}},`
  + `{"from":{"part":"b"},"wheels":[],"to":{"part":"ladle"}}]},`
  + `"is_accepted":true,"has_peeked":false,"was_corrected":false,"has_spilled":false,"cheeses":3}],`
  + `[2,{"notebook":[{"handle":"b","clamps":["ladle"],"notches":2}],"board":{"cords":[`
  + `{"from":{"part":"a"},"wheels":[],"to":{"part":"door"}},`
  + `{"from":{"hook":"first"},"wheels":[],"to":{"part":"b"}}]},`
  + `"is_accepted":false,"has_peeked":false,"was_corrected":false,"has_spilled":false,"cheeses":0}]]}`

test "an old save opens whole, and mystery 3 is kept apart from castle 3" {
  set_time_limit(120s)
  tab = open_with_saved_text(old_save)
  expect castle_name(tab) == "Twin Spoon Tower"
  tab.click("Mystery")
  expect tab.is_visible("0 of 300 cheeses")
  for control in ["Mystery castle 3", "Hint", "Peek behind the box", "Peek", "2. Rebuild"] {
    tab.click(control)
  }

  thread(tab, "C, Ladle")

  tab.reload()
  expect castle_name(tab) == "Mystery castle 3" and tab.count(css(".lifted")) == 1
  tab.click("2. Rebuild")
  expect listed_cords(tab) == ["C – Ladle"] and notebook(tab).is_empty()

  tab.click("Castle 3: Twin Spoon Tower")
  expect notebook(tab) == ["0 | ↓2 | 0 | ↑4 | clamp"] and tab.count(css(".lifted")) == 0
  tab.click("2. Rebuild")
  expect listed_cords(tab) == ["A – Door", "Hook 1 – B"]
  expect tab.count(css("nav button:first-child .lit")) == 3 and tab.count(css(".lit")) == 3
}

test "a mystery can be chosen by keyboard" {
  tab = open_tab("/")
  tab.press_in("Mystery", "enter")
  for key in ["tab", "home", "left", "up", "down", "down", "right", "enter"] { tab.press(key) }

  expect castle_name(tab) == "Mystery castle 22" and tab.is_focused("Mystery")
  for key in ["space", "tab", "end", "right", "down", "up", "left", "space"] { tab.press(key) }

  expect castle_name(tab) == "Mystery castle 89"
  tab.press("enter")
  expect tab.texts(css(".tower[aria-current=true]")) == ["89"]
  tab.press("escape")
  expect tab.count(css("dialog")) == 0 and castle_name(tab) == "Mystery castle 89"
}

test "choosing the mystery that's already open changes nothing" {
  tab = open_tab("/")
  choose_mystery(tab, 12)
  for control in ["2. Rebuild", "Tie to A", "Tie to Door", "Clamp cord B", "Pull A"] {
    tab.click(control)
  }

  shown = tab.screen()
  choose_mystery(tab, 12)
  expect tab.screen() == shown
}

test "all hundred mysteries can be reached, at any width" {
  set_time_limit(120s)
  tab = open_tab("/")
  for width in [320, 360, 420, 480, 900] {
    tab.resize(width, 568)
    tab.click("Mystery")
    boxes = tab.bounding_boxes(css("dialog .tower"))
    expect boxes.size == 100 and boxes.all(box => box.x >= 0.0 and box.x + box.width <= F64(width))
    expect not tab.overflows_horizontally(css("html, dialog, nav, .tower, .mystery"))
    tab.click(role(:button, "Mystery castle 100"))
    expect castle_name(tab) == "Mystery castle 100" and not tab.overflows_horizontally(css("html"))
  }
}

fn save_at_mystery_12(unwon: [Int]) -> Save {
  var save = Save { last_mystery: 12 }
  for number in mysteries.numbers {
    if not unwon.has(number) { save.mysteries[number] = SavedCastle { cheeses: 1 } }
  }

  save
}

test "a surprise is a mystery that has no cheese and isn't open" {
  tab = open_with_save(save_at_mystery_12([12, 80]))
  for number in [80, 12, 80, 12] {
    tab.press_in("Mystery", "enter")
    expect tab.is_focused("Surprise me")
    tab.press("enter")
    expect castle_name(tab) == "Mystery castle {number}"
  }
}

test "if every other mystery has cheese, a surprise is any of them" {
  set_time_limit(120s)
  tab = open_with_save(each(save_at_mystery_12([]), save_at_mystery_12([12])))
  var opened = Set<Text>()
  for _ in 0..4 {
    tab.click("Mystery")
    tab.click("Surprise me")
    opened.add(castle_name(tab))
    choose_mystery(tab, 12)
  }

  expect opened.size > 1 and not opened.has("Mystery castle 12")
}
