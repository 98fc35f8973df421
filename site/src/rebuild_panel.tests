import test_tabs { BrowserTab, css, open_tab, wait }
import ./helpers { butter_gate_answer, cheeses_won, haul, notebook, thread }
import ./rules/campaign { Campaign }
import ./saves { SavedCastle, read_save, saved_text, write_save }

with test_tabs

fn said(tab: BrowserTab) -> Text { tab.texts(css(".advice")).join("") }

test "a rigging unlike the mice's is accepted if it has the same relationships, and the box opens" {
  tab = open_tab("/")
  tab.click("Castle 3: Twin Spoon Tower")
  tab.click("2. Rebuild")
  expect tab.is_disabled("Check my rigging")
  thread(tab, "Door, Hook 1; Hook 1, Hook 2; Hook 2, A; Ladle, Wheel 3, Teaspoon; B, Hook 3")
  tab.click("Check my rigging")
  expect said(tab).starts_with("The mice approve!")

  tab.click("1. Measure")
  expect tab.count(css(".lifted")) == 1 and tab.count(css(".rope")) == 3
  expect tab.count(css(".block")) == 1
}

test "the notebook shows where the pegboard differs" {
  tab = open_tab("/")
  tab.click("Castle 2: Halfpint Keep")
  tab.click("Pull A")
  tab.click("Pull B")
  tab.click("2. Rebuild")
  thread(tab, "A, Door; B, Ladle")
  expect tab.texts(css(".score")) == ["Your pegboard fits 1 of 2. Its figures are in red."]
  expect tab.texts(css(".yours")) == ["Yours: 0", "Yours: ↑4"]
  tab.click("Check my rigging")
  expect said(tab).starts_with("Not yet. The red figures") and notebook(tab).size == 2

  tab.click("Cut cord 2")
  expect said(tab).starts_with("Build a rigging")
  thread(tab, "B, Wheel 1, Beam; Hook 1, Ladle; Hook 1, Teaspoon")
  expect tab.texts(css(".score")) == ["Your pegboard fits 2 of 2"] and tab.count(css(".yours")) == 0
}

test "a wrong rigging that fits the notebook is shown a pull that it gets wrong" {
  tab = open_tab("/")
  tab.click("Castle 3: Twin Spoon Tower")
  tab.click("Pull A")
  tab.click("Pull B")
  tab.click("2. Rebuild")
  thread(tab, butter_gate_answer)
  tab.click("Check my rigging")
  expect said(tab)
    == "Not yet. Nothing in your notebook showed why, so the mice added a line: pull B with the teaspoon clamped. {cost}"
  expect notebook(tab)[0] == "0 | ↓3 Yours: jam | 0 | clamp | ↑6 Yours: 0"

  tab.click("Check my rigging")
  expect said(tab).starts_with("Not yet. The red figures") and notebook(tab).size == 3
  tab.click("1. Measure")
  expect tab.count(css(".lifted")) == 0 and tab.count(css(".rope")) == 0
}

test "the box is opened for a peek only once that's confirmed" {
  tab = open_tab("/")
  tab.click("Hint")
  tab.click("Peek behind the box")
  tab.click("Cancel")
  expect tab.count(css(".rope")) == 0
  tab.click("Peek behind the box")
  tab.click("Peek")
  expect tab.count(css(".rope")) == 3
  tab.click("Castle 2: Halfpint Keep")
  expect tab.count(css(".rope")) == 0
}

const warning = "If your rigging is wrong and your notebook doesn't show it, the mice add a pull. That costs a cheese."
const cost = "That cost the cheese for solving it unaided."

fn win_butter_gate(tab: BrowserTab) -> Int {
  tab.click("Open the box")
  haul(tab, "A", -6)
  haul(tab, "B", 4)
  cheeses_won(tab).size
}

test "a check that costs a cheese is warned of, and says so just once" {
  tab = open_tab("/")
  tab.click("Pull A")
  tab.click("2. Rebuild")
  thread(tab, "A, Door")
  expect tab.is_visible(warning)
  tab.click("Check my rigging")
  expect said(tab).ends_with("added a line: pull B with nothing clamped. {cost}")
  expect not tab.is_visible(warning)
  tab.click("Check my rigging")
  expect said(tab).starts_with("Not yet.") and not said(tab).contains("cheese")

  thread(tab, "B, Teaspoon; B, Ladle")
  tab.click("Check my rigging")
  expect win_butter_gate(tab) == 2
  tab.click("Play this castle again")
  tab.click("Start afresh")
  tab.click("2. Rebuild")
  expect tab.is_visible(warning)
}

test "a check that's free names no cost, and the warning stays until the rigging is accepted" {
  tab = open_tab("/")
  tab.click("Pull B")
  tab.click("2. Rebuild")
  thread(tab, "A, Door")
  tab.click("Check my rigging")
  expect said(tab).starts_with("Not yet.") and not said(tab).contains("cheese")
  expect tab.is_visible(warning)
  thread(tab, "B, Teaspoon; B, Ladle")
  expect tab.is_visible(warning)
  tab.click("Check my rigging")
  expect not tab.is_visible(warning) and win_butter_gate(tab) == 3
}

test "after a peek, there's no warning and a check names no cost" {
  tab = open_tab("/")
  for control in ["Hint", "Peek behind the box", "Peek", "2. Rebuild"] { tab.click(control) }
  thread(tab, "A, Door")
  expect not tab.is_visible(warning)
  tab.click("Check my rigging")
  expect said(tab).ends_with("added a line: pull B with nothing clamped.")
}

fn has_unaided_cheese(tab: BrowserTab) -> Bool {
  saved = saved_text(tab) else panic("the pegboard is saved")
  campaign = Campaign.read(saved) else panic("what was saved can be read")
  campaign.progress(:named(0)).has_earned(:unaided)
}

// Makes a check, and holds what the verdict says against what the save has lost.
fn check_and_compare(tab: BrowserTab) -> Bool {
  had_cheese = has_unaided_cheese(tab)
  tab.click("Check my rigging")
  is_lost = had_cheese and not has_unaided_cheese(tab)
  expect said(tab).ends_with(cost) == is_lost and said(tab).contains("cheese") == is_lost
  is_lost
}

test "whatever came before, the warning shows just when a check could cost, and no loss is silent" {
  set_time_limit(120s)
  tab = open_tab("/")
  tab.click("2. Rebuild")
  thread(tab, "A, Door")
  var save = read_save(tab), losses = 0

  // Each bit of the number sets one of the save's four flags.
  for bits in 0..16 {
    save.castles[0] = SavedCastle {
      ..save.castles[0],
      is_accepted: bits & 1 != 0,
      has_peeked: bits & 2 != 0,
      was_corrected: bits & 4 != 0,
      has_spilled: bits & 8 != 0,
    }

    write_save(tab, save)
    wait(1s)

    // The pegboard is wrong and the notebook is empty, so this check costs if any could.
    is_warned = tab.is_visible(warning)
    expect check_and_compare(tab) == is_warned
    expect not check_and_compare(tab) and not tab.is_visible(warning)
    if is_warned { losses += 1 }
  }

  expect losses == 2  // Those are the fresh visit, with and without a spill.
}

test "a verdict goes by the save, when another tab has peeked or started afresh unseen" {
  (seen, unseen) = each((false, true), (true, false))
  tab = open_tab("/")
  tab.click("2. Rebuild")
  thread(tab, "A, Door")
  var save = read_save(tab)
  save.castles[0].has_peeked = seen
  write_save(tab, save)
  wait(1s)
  save.castles[0].has_peeked = unseen
  write_save(tab, save, is_heard: false)
  expect check_and_compare(tab) == not unseen
}
