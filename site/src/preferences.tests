import test_tabs { BrowserTab, css, open_tab, wait }
import ./helpers {
  choose_mystery, halfpint_keep_answer, haul, listed_cords, notebook, open_life_size, readings,
  rig_and_open, thread,
}
import ./picture { below, handle_b, notch, point }
import ./saves { open_with_saved_text, saved_text }

with test_tabs

fn chosen(tab: BrowserTab) -> Text { tab.texts(css(".notebook [aria-pressed=true]")).join(" ") }

fn open_with_decimals() -> BrowserTab {
  tab = open_tab("/")
  tab.click("Decimals")
  tab
}

test "switching rewrites the readings and the notebook at once, there and back" {
  tab = open_tab("/")
  expect chosen(tab) == "Fractions"
  tab.click("Castle 2: Halfpint Keep")
  haul(tab, "B", 3)
  expect readings(tab) == "0 ↓3 0 ↑3/2 ↑3/2"
  tab.click("Decimals")
  expect chosen(tab) == "Decimals"
  expect readings(tab) == "0 ↓3 0 ↑1.5 ↑1.5" and notebook(tab) == ["0 | ↓3 | 0 | ↑1.5 | ↑1.5"]
  tab.click("Fractions")
  expect readings(tab) == "0 ↓3 0 ↑3/2 ↑3/2" and notebook(tab) == ["0 | ↓3 | 0 | ↑3/2 | ↑3/2"]
}

test "a decimal that's less than one has a 0 before its point" {
  tab = open_with_decimals()
  tab.click("Castle 7: Quarter Pound Fort")
  tab.click("Clamp cord A")
  haul(tab, "B", 3)
  expect readings(tab) == "0 ↓3 0 ↑0.75 ↑0.75"
  expect notebook(tab) == ["clamp | ↓3 | 0 | ↑0.75 | ↑0.75"]
}

test "a mystery is read in decimals too" {
  tab = open_with_decimals()
  choose_mystery(tab, 93)
  tab.click("Clamp the door")
  haul(tab, "A", 3)
  expect readings(tab) == "↓3 ↑0.6 0 ↑1.2 ↓0.6 ↑1.2"
}

test "red figures are decimals, and a jam reads as it did" {
  tab = open_with_decimals()
  haul(tab, "B", 3)
  tab.click("Clamp the door")
  haul(tab, "A", 3)
  tab.click("2. Rebuild")
  thread(tab, halfpint_keep_answer)
  expect notebook(tab)
    == ["jam | 0 | clamp | 0 | 0", "0 | ↓3 | 0 | ↑3 Yours: ↑1.5 | ↑3 Yours: ↑1.5"]
  expect tab.texts(css(".score")) == ["Your pegboard fits 1 of 2. Its figures are in red."]
}

test "a figure that rounds to the castle's is still red, and a note says how to see why" {
  tab = open_with_decimals()
  tab.click("Castle 6: Tipsy Turret")
  haul(tab, "B", 1)
  tab.click("2. Rebuild")
  thread(tab, "A, Wheel 2, Door; A, Wheel 1, B; Teaspoon, Wheel 3, Ladle; Ladle, Hook 1")
  expect tab.count(css(".yours")) > 0 and tab.count(css(".rounded")) == 0
  thread(tab, "Hook 2, Hook 3")
  expect notebook(tab)[0].ends_with("| ↑0.45 Yours: ↑0.45")
  expect tab.texts(css(".notebook header small")) == [
    "Your pegboard fits 0 of 1. Its figures are in red.",
    "A red figure differs by too little for decimals to show. Choose Fractions to see it.",
  ]

  tab.click("Fractions")
  expect notebook(tab)[0].ends_with("| ↑9/20 Yours: ↑5/11") and tab.count(css(".rounded")) == 0
}

test "a delivery goes on after a switch, and starting afresh keeps the choice" {
  tab = open_tab("/")
  tab.click("Castle 2: Halfpint Keep")
  rig_and_open(tab, halfpint_keep_answer)
  haul(tab, "B", 5)
  tab.click("Decimals")
  expect readings(tab) == "0 ↓5 0 ↑2.5 ↑2.5"
  haul(tab, "B", 1)
  haul(tab, "A", -6)
  expect readings(tab) == "↑6 ↓6 ↓6 ↑3 ↑3" and tab.count(css(".lit")) == 3
  tab.click("Play this castle again")
  tab.click("Start afresh")
  expect tab.is_disabled("3. Lower the door") and chosen(tab) == "Decimals"
}

// The page wrote this before it had the switch.
const older_save = `{"last_played":1,"castles":[[1,{"notebook":[{"handle":"b","clamps":[],"notches":3}],"board":{"cords":[]},"is_accepted":false,"has_peeked":false,"was_corrected":false,"has_spilled":false,"cheeses":0}]],"mysteries":[[3,{"notebook":[],"board":{"cords":[{"from":{"part":"a"},"wheels":[],"to":{"part":"door"}}]},"is_accepted":false,"has_peeked":false,"was_corrected":false,"has_spilled":false,"cheeses":0}]]}`

test "an older save opens with fractions, and the choice reaches every tab, visit and castle" {
  set_time_limit(120s)
  first = open_with_saved_text(older_save)
  second = open_tab("/")
  expect chosen(first) == "Fractions" and notebook(second) == ["0 | ↓3 | 0 | ↑3/2 | ↑3/2"]
  first.click("Decimals")
  wait(1s)
  for tab in [first, second] {
    expect chosen(tab) == "Decimals" and notebook(tab) == ["0 | ↓3 | 0 | ↑1.5 | ↑1.5"]
    tab.reload()
    expect chosen(tab) == "Decimals" and notebook(tab) == ["0 | ↓3 | 0 | ↑1.5 | ↑1.5"]
  }

  choose_mystery(second, 3)
  second.click("2. Rebuild")
  expect listed_cords(second) == ["A – Door"] and chosen(second) == "Decimals"
}

test "switching changes nothing but the figures, at any step" {
  set_time_limit(120s)
  step = each("1. Measure", "2. Rebuild", "3. Lower the door")
  tab = open_tab("/")
  tab.click("Castle 2: Halfpint Keep")
  haul(tab, "B", 3)
  rig_and_open(tab, halfpint_keep_answer)
  haul(tab, "B", 2)
  tab.click(step)
  tab.click("Clamp the door")
  haul(tab, "B", 1)
  wait(2s)
  (shown, drawn, progress) = (page_text(tab), positions(tab), saved_text(tab))

  tab.click("Decimals")
  expect page_text(tab) != shown
  expect page_text(tab) == shown.replace("↑3/2", "↑1.5").replace("↑1/2", "↑0.5")
  expect positions(tab) == drawn and saved_text(tab) == progress
  expect tab.count(css(".clamp[aria-pressed=true]")) == 1
  tab.click("Fractions")
  expect page_text(tab) == shown
}

fn page_text(tab: BrowserTab) -> Text { tab.texts(css("main")).join("") }

fn positions(tab: BrowserTab) -> List<Text?> {
  [
    tab.attribute(css(".load[data-part=b]"), "transform"),
    tab.attribute(css(".load[data-part=teaspoon]"), "transform"),
    tab.attribute(css(".load[data-part=ladle]"), "transform"),
  ]
}

test "switching leaves a cord in hand, and the pegboard's undo" {
  tab = open_tab("/")
  tab.click("2. Rebuild")
  thread(tab, "A, Door; B")
  tab.click("Decimals")
  thread(tab, "Ladle")
  expect listed_cords(tab) == ["A – Door", "B – Ladle"]
  tab.click("Fractions")
  tab.click("Undo")
  expect listed_cords(tab) == ["A – Door"]
}

test "the switch works by keyboard, even in the middle of a drag" {
  tab = open_life_size()
  tab.click("Castle 2: Halfpint Keep")
  point(tab, handle_b)
  tab.pointer_down()
  point(tab, below(handle_b, 3.0 * notch))
  tab.focus("Pull B")
  tab.press("tab")
  tab.press("tab")
  tab.press("enter")
  expect tab.is_focused("Decimals") and readings(tab) == "0 ↓3 0 ↑1.5 ↑1.5"
  tab.pointer_up()
  expect notebook(tab) == ["0 | ↓3 | 0 | ↑1.5 | ↑1.5"]
  tab.press("shift+tab")
  tab.press("space")
  expect readings(tab) == "0 ↓3 0 ↑3/2 ↑3/2"
}

test "a choice that can't be read gives fractions, and costs no progress" {
  tab = open_with_saved_text(older_save)
  tab.store(:local, "drawbridge-numerals", `"roman"`)
  tab.reload()
  expect chosen(tab) == "Fractions" and notebook(tab) == ["0 | ↓3 | 0 | ↑3/2 | ↑3/2"]
}

test "the switch still works when the browser has no room to save it" {
  tab = open_with_saved_text(older_save)
  tab.set_storage_full(true)
  tab.click("Decimals")
  expect notebook(tab) == ["0 | ↓3 | 0 | ↑1.5 | ↑1.5"]
}
