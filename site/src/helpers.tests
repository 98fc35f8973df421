import test_tabs { BrowserTab, css, open_blank_tab, open_tab, role }
import ./saves { saved_text }

// The mice's cords, as `thread` takes them.
pub const butter_gate_answer = "A, Door; B, Teaspoon; B, Ladle"
pub const halfpint_keep_answer = "A, Door; B, Wheel 1, Beam; Hook 1, Teaspoon; Hook 1, Ladle"
pub const three_crumb_answer = "A, Door; A, Wheel 1, Teaspoon; Hook 1, Teaspoon; Hook 1, Ladle"
pub const mystery_1_answer = "Hook 1, A; Hook 1, Ladle; B, Wheel 1, Teaspoon; C, Door"

// The distances that are written under the parts, from left to right.
pub fn readings(tab: BrowserTab) -> Text { tab.texts(css(".reading")).join(" ") }

pub fn status(tab: BrowserTab) -> Text { tab.texts(css(".controls [role=status]")).join("") }

pub fn castle_name(tab: BrowserTab) -> Text { tab.texts(css(".task h2")).join("") }

// The cheeses that the delivery on show has won.
pub fn cheeses_won(tab: BrowserTab) -> List<Text> { tab.texts(css(".cheeses li:not(.missed)")) }

pub fn choose_mystery(tab: BrowserTab, number: Int) {
  tab.click("Mystery")
  tab.click(role(:button, "Mystery castle {number}"))
}

// Opens the page at a size where one pixel is one unit of the picture.
pub fn open_life_size() -> BrowserTab {
  tab = open_tab("/")
  tab.resize(1400, 804)
  tab
}

pub fn open_pegboard() -> BrowserTab {
  tab = open_life_size()
  tab.click("2. Rebuild")
  tab
}

pub fn open_with_touch(width: Int, height: Int) -> BrowserTab {
  tab = open_blank_tab()
  tab.add_touch_screen()
  tab.visit("/")
  tab.resize(width, height)
  tab
}

pub fn open_pegboard_with_touch() -> BrowserTab {
  tab = open_with_touch(1400, 804)
  tab.click("2. Rebuild")
  tab
}

// The notebook's lines, with the cells of each from left to right.
pub fn notebook(tab: BrowserTab) -> List<Text> {
  columns = tab.count(css(".notebook th"))
  cells = tab.texts(css(".notebook td:has(.pulled, .clamped, .distance)"))
  cells.chunks(columns).map(line => line.join(" | "))
}

// Clicks each spot of some cords, which are written as in "A, Wheel 1, Beam; Hook 1, Door".
pub fn thread(tab: BrowserTab, cords: Str) {
  for spot in cords.replace(";", ",").split(',') {
    name = spot.trim()
    tab.click(if name.starts_with("Wheel") { "Pass under {name}" } else { "Tie to {name}" })
  }
}

pub fn rig_and_open(tab: BrowserTab, cords: Str) {
  tab.click("2. Rebuild")
  thread(tab, cords)
  tab.click("Check my rigging")
  tab.click("Open the box")
}

pub fn deliver_in_tipsy_turret(tab: BrowserTab) {
  tab.click("Castle 6: Tipsy Turret")
  rig_and_open(tab, "A, Door; A, Wheel 1, Beam; Hook 1, Teaspoon; A, Wheel 2, B; Hook 2, Ladle")
}

// All that's shown and all that's saved, to compare before and after.
pub fn everything(tab: BrowserTab) -> (Text, Text?) { (tab.screen(), saved_text(tab)) }

pub fn listed_cords(tab: BrowserTab) -> List<Text> {
  tab.texts(css("[aria-label='Your cords'] span"))
}

// Makes a pull with the buttons. A negative distance lets the cord out.
pub fn haul(tab: BrowserTab, handle: Str, notches: Int) {
  tab.click(if notches < 0 { "↑ Up" } else { "↓ Down" })
  tab.click(notches.abs().with_noun("notch", "notches"))
  tab.click(if notches < 0 { "Let out {handle}" } else { "Pull {handle}" })
}
