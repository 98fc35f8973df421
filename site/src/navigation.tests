import test_tabs { BrowserTab, css }
import ./helpers { castle_name, haul, open_with_save, readings, rig_and_open }

with test_tabs

test "the ten are finished without a mystery, and lead on to the first of those" {
  set_time_limit(120s)
  won = List.filled_by(9, index => "[{index},\{\"cheeses\":2}]").join(",")
  tab = open_with_save("\{\"last_played\":9,\"castles\":[{won}]}")
  rig_and_open(
    tab,
    "Hook 1, A; Hook 2, B; Hook 3, B; Door, Wheel 1, Wheel 2, Teaspoon; Ladle, Wheel 3, Wooden",
  )
  tab.click("Clamp cord A")
  haul(tab, "B", 4)
  for peg in ["cord A", "cord B", "the teaspoon"] { tab.click("Clamp {peg}") }
  haul(tab, "A", -5)
  expect tab.has_text(css(".outcome"), "with 21 of 30 cheeses.")

  tab.click("Next castle")
  expect castle_name(tab) == "Mystery castle 1" and tab.is_disabled("3. Lower the door")
  haul(tab, "A", 1)
  expect readings(tab) == "↓1 ↑1 0 0 ↑1 ↓1"
  tab.click("Hint")
  expect tab.has_text(css(".hint"), "4 cords and 1 pulley")
  expect tab.has_text(css(".hint"), "2 × A + B + teaspoon = 0")

  tab.reload()
  rig_and_open(tab, "Hook 1, A; Hook 1, Ladle; B, Wheel 1, Teaspoon; C, Door")
  haul(tab, "A", 1)
  tab.click("Fetch more milk")
  haul(tab, "C", -6)
  haul(tab, "B", 6)
  expect readings(tab) == "↑2 ↓6 ↑6 ↓6 ↑2 ↑2"
  expect tab.texts(css(".cheeses li:not(.missed)")) == ["Milk delivered", "Solved unaided"]
  expect not tab.has_text(css(".outcome"), "of 30 cheeses.")
}
