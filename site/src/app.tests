import test_tabs { BrowserTab, css, open_tab }
import ./helpers {
  butter_gate_answer, castle_name, cheeses_won, listed_cords, notebook, readings, thread,
}
import ./rules/notation { rig }
import ./rules/tackle { Pull }
import ./saves { Save, SavedBoard, SavedCastle, open_with_save, read_save, write_save }

with test_tabs

test "a pull moves the parts that are tied to its handle" {
  tab = open_tab("/")
  expect tab.texts(css(".name")) == ["A", "B", "Door", "Teaspoon", "Ladle"]
  expect readings(tab) == "0 0 0 0 0"
  tab.click("Pull A")
  expect readings(tab) == "↓4 0 ↑4 0 0"
  tab.click("↑ Up")
  tab.click("3 notches")
  tab.click("Let out B")
  expect readings(tab) == "0 ↑3 0 ↓3 ↓3"
}

test "README.md's example runs as it's shown" {
  tab = open_tab("/")
  tab.click("Pull A")
  expect readings(tab) == "↓4 0 ↑4 0 0"
  tab.click("Pull B")
  expect readings(tab) == "0 ↓4 0 ↑4 ↑4"
  tab.click("Go to the pegboard")
  thread(tab, butter_gate_answer)
  expect readings(tab) == "0 0 0 0 0"
  tab.click("Check my rigging")
  tab.click("Open the box")
  expect readings(tab) == "0 0 0 0 0"
  tab.click("Pull B")
  expect readings(tab) == "0 ↓4 0 ↑4 ↑4"
  for control in ["↑ Up", "6 notches", "Let out A"] { tab.click(control) }
  expect readings(tab) == "↑6 ↓4 ↓6 ↑4 ↑4"
  expect tab.is_visible("The bridge is down!") and cheeses_won(tab).size == 3
}

test "a newcomer is invited to pull, and can read how to play" {
  tab = open_tab("/")
  expect tab.count(css(".invitation")) == 1
  tab.click("Pull A")
  expect tab.count(css(".invitation")) == 0

  tab.click("How to play")
  expect tab.count(css("dialog figure")) == 3
  expect tab.has_text(css("dialog"), "Mystery castles. After the ten come a hundred more")
  expect tab.has_text(css("dialog"), "Choose Decimals, by the notebook")
  expect tab.has_text(
    css("dialog"),
    "one for delivering the milk, one for solving it unaided, and one for not spilling a drop",
  )
  tab.click("To the fridge!")
  expect tab.count(css("dialog")) == 0
  tab.click("Go to the pegboard")
  expect tab.is_visible("Check my rigging")
}

test "the largest castle fits a phone at every step" {
  tab = open_tab("/")
  tab.resize(360, 740)
  tab.click("Castle 8: Castle Gorgonzola")
  tab.click("Pull A")
  expect not tab.overflows_horizontally(css("html"))
  tab.click("2. Rebuild")
  thread(tab, "A, Wheel 1, C; Hook 1, Door; B, Wheel 2, Teaspoon; Hook 2, Wooden; B, Ladle")
  expect not tab.overflows_horizontally(css("html"))
  tab.click("Check my rigging")
  tab.click("Open the box")
  expect not tab.overflows_horizontally(css("html"))
}

test "the box says how many movable pulleys it hides" {
  tab = open_tab("/")
  expect tab.texts(css(".count")) == ["NO"]
  tab.click("Castle 10: The Deep Freeze")
  expect tab.texts(css(".count")) == ["3"]
}

test "damaged progress gives a fresh game" {
  tab = open_tab("/")
  write_save(tab, Save { last_played: 99 })
  tab.reload()
  tab.click("Pull A")
  expect tab.is_visible("Butter Gate") and readings(tab) == "↓4 0 ↑4 0 0"
}

test "a saved cord on a part that the castle lacks is left out, and the rest can be checked" {
  tab = open_tab("/")
  tab.click("2. Rebuild")
  thread(tab, "{butter_gate_answer}; Beam, Hook 1")
  var save = read_save(tab)
  save.castles[0].board.cords[3].to = :part(:c)
  write_save(tab, save)
  tab.reload()
  tab.click("2. Rebuild")
  tab.click("Check my rigging")
  expect tab.is_visible("Open the box")
  expect listed_cords(tab) == ["A – Door", "B – Teaspoon", "B – Ladle"]
}

test "stray cords and pulls are left out of both kinds of castle, and all the rest is kept" {
  var save = Save { last_mystery: 1 }
  save.castles[0] = SavedCastle {
    notebook: [Pull { handle: :c, notches: 2 }, Pull { handle: :b, notches: 2 }],
    cheeses: 3,
  }

  save.mysteries[1] = SavedCastle {
    notebook: [
      Pull { handle: :a, clamps: [:wooden_spoon], notches: 1 },
      Pull { handle: :a, notches: 1 },
    ],
    board: SavedBoard { cords: rig("wooden_spoon a, c door") },
    cheeses: 2,
  }

  tab = open_with_save(save)
  expect castle_name(tab) == "Mystery castle 1"
  expect notebook(tab) == ["↓1 | ↑1 | 0 | 0 | ↑1 | ↓1"]
  tab.click("2. Rebuild")
  expect listed_cords(tab) == ["C – Door"]
  tab.click("Mystery")
  expect tab.is_visible("2 of 300 cheeses")
  tab.click("Close")

  tab.click("Castle 1: Butter Gate")
  expect tab.count(css("nav button:first-child .lit")) == 3
  expect notebook(tab) == ["0 | ↓2 | 0 | ↑2 | ↑2"]
}

test "nothing breaks under random clicks" {
  set_time_limit(120s)
  step = each("1. Measure", "2. Rebuild")
  tab = open_tab("/")
  tab.click("Castle 8: Castle Gorgonzola")
  tab.click(step)
  tab.run_random_steps(80)
}

// The space above the title, or that between it and the picture, whichever is less.
fn title_clearance(tab: BrowserTab) -> F64 {
  title = tab.bounding_box(css("h1"))
  min(title.y, tab.bounding_box(css(".frame")).y - title.y - title.height)
}

test "in a window that's 900 pixels wide, the title is clear of the top edge and the picture" {
  tab = open_tab("/")
  tab.resize(900, 700)
  expect title_clearance(tab) >= 6.0
}

test "the title stays clear at every width, on two lines at most" {
  set_time_limit(120s)
  tab = open_tab("/")
  for width in 320..=1600 by 20 {
    tab.resize(width, 700)
    expect title_clearance(tab) >= 6.0 and tab.bounding_box(css("h1")).height < 60.0
    expect not tab.overflows_horizontally(css("h1"))
  }
}
