import test_tabs { BrowserTab, css, open_tab }
import ./helpers { haul, notebook, thread }

with test_tabs

fn said(tab: BrowserTab) -> Text { tab.texts(css(".advice")).join("") }

test "a rigging unlike the mice's is accepted if it has the same relationships, and the box opens" {
  tab = open_tab("/")
  tab.click("Castle 3: Twin Spoon Tower")
  tab.click("2. Rebuild")
  expect tab.is_disabled("Check my rigging")
  thread(tab, "Door, Hook 1; Hook 1, Hook 2; Hook 2, A; Ladle, Wheel 3, Teaspoon; B, Hook 3")
  tab.click("Check my rigging")
  expect said(tab).starts_with("The mice approve!")

  tab.click("1. Measure")
  expect tab.count(css(".lifted")) == 1 and tab.count(css(".rope")) == 3
  expect tab.count(css(".block")) == 1
}

test "the notebook shows where the pegboard differs" {
  tab = open_tab("/")
  tab.click("Castle 2: Halfpint Keep")
  tab.click("Pull A")
  tab.click("Pull B")
  tab.click("2. Rebuild")
  thread(tab, "A, Door; B, Ladle")
  expect tab.texts(css(".score")) == ["Your pegboard fits 1 of 2. Its figures are in red."]
  expect tab.texts(css(".yours")) == ["Yours: 0", "Yours: ↑4"]
  tab.click("Check my rigging")
  expect said(tab).starts_with("Not yet. The red figures") and notebook(tab).size == 2

  tab.click("Cut cord 2")
  expect said(tab).starts_with("Build a rigging")
  thread(tab, "B, Wheel 1, Beam; Hook 1, Ladle; Hook 1, Teaspoon")
  expect tab.texts(css(".score")) == ["Your pegboard fits 2 of 2"] and tab.count(css(".yours")) == 0
}

test "a wrong rigging that fits the notebook is shown a pull that it gets wrong" {
  tab = open_tab("/")
  tab.click("Castle 3: Twin Spoon Tower")
  tab.click("Pull A")
  tab.click("Pull B")
  tab.click("2. Rebuild")
  thread(tab, "A, Door; B, Teaspoon; B, Ladle")
  tab.click("Check my rigging")
  expect said(tab)
    == "Not yet. Nothing in your notebook showed why, so the mice added a line: pull B with the teaspoon clamped."
  expect notebook(tab)[0] == "0 | ↓3 Yours: jam | 0 | clamp | ↑6 Yours: 0"

  tab.click("Check my rigging")
  expect said(tab).starts_with("Not yet. The red figures") and notebook(tab).size == 3
  tab.click("1. Measure")
  expect tab.count(css(".lifted")) == 0 and tab.count(css(".rope")) == 0
}

test "the box is opened for a peek only once that's confirmed" {
  tab = open_tab("/")
  tab.click("Hint")
  tab.click("Peek behind the box")
  tab.click("Cancel")
  expect tab.count(css(".rope")) == 0
  tab.click("Peek behind the box")
  tab.click("Peek")
  expect tab.count(css(".rope")) == 3
  tab.click("Castle 2: Halfpint Keep")
  expect tab.count(css(".rope")) == 0
}

const warning = "If your rigging is wrong and your notebook doesn't show it, the mice add a pull. That costs a cheese."
const cost = "That cost the cheese for solving it unaided."

fn win_butter_gate(tab: BrowserTab) -> Int {
  tab.click("Open the box")
  haul(tab, "A", -6)
  haul(tab, "B", 4)
  tab.count(css(".cheeses li:not(.missed)"))
}

test "a check that costs a cheese is warned of, and says so just once" {
  tab = open_tab("/")
  tab.click("Pull A")
  tab.click("2. Rebuild")
  thread(tab, "A, Door")
  expect tab.is_visible(warning)
  tab.click("Check my rigging")
  expect said(tab).ends_with("added a line: pull B with nothing clamped. {cost}")
  expect not tab.is_visible(warning)
  tab.click("Check my rigging")
  expect said(tab).starts_with("Not yet.") and not said(tab).contains("cheese")

  thread(tab, "B, Teaspoon; B, Ladle")
  tab.click("Check my rigging")
  expect win_butter_gate(tab) == 2
  tab.click("Play this castle again")
  tab.click("Start afresh")
  tab.click("2. Rebuild")
  expect tab.is_visible(warning)
}

test "a check that's free names no cost, and the warning stays until the rigging is accepted" {
  tab = open_tab("/")
  tab.click("Pull B")
  tab.click("2. Rebuild")
  thread(tab, "A, Door")
  tab.click("Check my rigging")
  expect said(tab).starts_with("Not yet.") and not said(tab).contains("cheese")
  expect tab.is_visible(warning)
  thread(tab, "B, Teaspoon; B, Ladle")
  expect tab.is_visible(warning)
  tab.click("Check my rigging")
  expect not tab.is_visible(warning) and win_butter_gate(tab) == 3
}

test "after a peek, there's no warning and a check names no cost" {
  tab = open_tab("/")
  for control in ["Hint", "Peek behind the box", "Peek", "2. Rebuild"] { tab.click(control) }
  thread(tab, "A, Door")
  expect not tab.is_visible(warning)
  tab.click("Check my rigging")
  expect said(tab).ends_with("added a line: pull B with nothing clamped.")
}
