import test_tabs { BrowserTab, css, open_tab, wait }
import ./helpers {
  castle_name, choose_mystery, haul, listed_cords, mystery_1_answer, notebook, readings,
  rig_and_open, thread,
}
import ./saves { open_with_saved_text, saved_text }

with test_tabs

// The page would fill in the fields that this leaves out, so any write to it shows.
const at_castle_4 = `{"last_played":3,"castles":[[3,{"has_peeked":true,"cheeses":2}]]}`
const notice = "Mystery castles are numbered 1 to 100."

test "a link opens its castle whichever was played last, and one of the ten clears it" {
  set_time_limit(120s)
  tab = open_with_saved_text(at_castle_4, address: "/#mystery-37")
  expect castle_name(tab) == "Mystery castle 37" and not tab.is_visible(notice)
  expect tab.is_visible("Go to the pegboard") and tab.count(css(".lifted, .rope")) == 0
  fresh = open_tab("/#mystery-37", browser: "fresh")
  for control in ["Pull A", "Pull B", "Clamp the door", "Pull A"] {
    tab.click(control)
    fresh.click(control)
  }

  expect notebook(tab).size == 3 and notebook(tab) == notebook(fresh)

  // The distance isn't saved, so it shows that the page wasn't loaded again.
  tab.click("2 notches")
  tab.visit("/#mystery-38")
  expect castle_name(tab) == "Mystery castle 38"
    and tab.attribute("2 notches", "aria-pressed") == "true"
  expect tab.count(css(".clamp[aria-pressed=true]")) == 0 and notebook(tab).is_empty()

  tab.click("Castle 2: Halfpint Keep")
  tab.reload()
  expect castle_name(tab) == "Halfpint Keep" and tab.address() == "/"
}

test "the address follows the open mystery, and keeps its query" {
  tab = open_tab("/?from=mum#top")
  expect tab.address() == "/?from=mum#top" and not tab.is_visible(notice)
  choose_mystery(tab, 64)
  expect tab.address() == "/?from=mum#mystery-64"
  tab.click("Castle 1: Butter Gate")
  expect tab.address() == "/?from=mum"
}

test "a visit with no ending reopens the mystery that a link opened" {
  open_tab("/#mystery-64").close()
  tab = open_tab("/")
  expect castle_name(tab) == "Mystery castle 64" and tab.address() == "/#mystery-64"
}

test "a bad link is explained, and changes nothing" {
  set_time_limit(120s)
  tab = open_with_saved_text(at_castle_4, address: "/#mystery-{each("0", "101", "2.5", "", "%")}")
  wait(1m)
  expect castle_name(tab) == "Cheddar Barbican" and tab.is_visible(notice)
  expect saved_text(tab) == at_castle_4
  choose_mystery(tab, 1)
  wait(1s)
  expect not tab.is_visible(notice)
}

test "a bad ending leaves an open mystery as it was, with its own ending" {
  tab = open_tab("/#mystery-1")
  haul(tab, "A", 1)
  for _ in 0..2 {
    tab.visit("/#mystery-101")
    expect tab.is_visible(notice) and tab.address() == "/#mystery-1"
    expect readings(tab) == "↓1 ↑1 0 0 ↑1 ↓1"
    tab.click("OK")
    wait(1s)
    expect not tab.is_visible(notice)
  }
}

test "two tabs stay in their own mysteries, with their own cords" {
  set_time_limit(120s)
  (one, other) = (open_tab("/#mystery-5"), open_tab("/#mystery-6"))
  for control in ["2. Rebuild", "Tie to A"] {
    one.click(control)
    other.click(control)
  }

  thread(one, "Door")
  thread(other, "Ladle")
  for tab in [one, other] {
    tab.reload()
    tab.click("2. Rebuild")
  }

  expect castle_name(one) == "Mystery castle 5" and listed_cords(one) == ["A – Door"]
  expect castle_name(other) == "Mystery castle 6" and listed_cords(other) == ["A – Ladle"]
}

test "two tabs in one mystery build on the same pegboard" {
  (one, other) = (open_tab("/#mystery-5"), open_tab("/#mystery-5"))
  for tab in [one, other] { tab.click("2. Rebuild") }
  thread(one, "A, Door; B")
  thread(other, "C, Ladle")
  wait(1s)
  thread(one, "Beam")
  expect listed_cords(one) == ["A – Door", "C – Ladle", "B – Beam"]
}

test "a question about one castle can't be answered in the one that a link opens" {
  set_time_limit(120s)
  tab = open_tab("/#mystery-2")
  tab.click("Pull A")
  tab.visit("/#mystery-1")
  if each(true, false) {
    tab.click("Hint")
    tab.click("Peek behind the box")
  } else {
    rig_and_open(tab, mystery_1_answer)
    haul(tab, "C", -6)
    haul(tab, "B", 6)
    tab.click("Play this castle again")
  }

  expect tab.count(css("dialog")) == 1
  tab.visit("/#mystery-2")
  expect castle_name(tab) == "Mystery castle 2" and tab.count(css("dialog")) == 0
  expect notebook(tab).size == 1 and tab.count(css(".lifted")) == 0
}

test "a link drops the cord in hand and the undo history, and Back returns" {
  tab = open_tab("/#mystery-5")
  tab.click("2. Rebuild")
  thread(tab, "A, Door; Wooden")
  tab.visit("/#mystery-1")
  tab.click("2. Rebuild")
  expect tab.count(css(".loose")) == 0 and tab.is_disabled("Undo") and listed_cords(tab).is_empty()
  tab.back()
  expect castle_name(tab) == "Mystery castle 5"
}
