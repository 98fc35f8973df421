import test_tabs { css, open_tab }
import ./helpers { readings }

with test_tabs

test "a pull moves the parts that are tied to its handle" {
  tab = open_tab("/")
  expect tab.texts(css(".name")) == ["A", "B", "Door", "Teaspoon", "Ladle"]
  expect readings(tab) == "0 0 0 0 0"
  tab.click("Pull A")
  expect readings(tab) == "↓4 0 ↑4 0 0"
  tab.click("↑ Up")
  tab.click("3 notches")
  tab.click("Let out B")
  expect readings(tab) == "0 ↑3 0 ↓3 ↓3"
}

test "a newcomer is invited to pull, and can read how to play" {
  tab = open_tab("/")
  expect tab.count(css(".invitation")) == 1
  tab.click("Pull A")
  expect tab.count(css(".invitation")) == 0

  tab.click("How to play")
  expect tab.count(css("dialog figure")) == 3
  tab.click("To the fridge!")
  expect tab.count(css("dialog")) == 0
  tab.click("Go to the pegboard")
  expect tab.is_visible("Check my rigging")
}
