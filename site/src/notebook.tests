import test_tabs { css, open_tab, wait }
import ./helpers { haul, notebook, readings, status, thread }
import ./rules/castles
import ./rules/notation
import ./saves { Save, SavedBoard, SavedCastle, write_save }

with test_tabs

test "each pull is written down with its clamps, and the newest is first" {
  tab = open_tab("/")
  expect tab.is_visible("Each pull on the castle is written down here.")
  tab.click("Castle 4: Cheddar Barbican")
  tab.click("Pull A")
  tab.click("Clamp cord B")
  tab.click("3 notches")
  tab.click("Pull A")
  tab.click("Clamp the door")
  tab.click("Pull A")
  expect tab.texts(css(".notebook th")) == ["A", "B", "C", "Door", "Tea", "Ladle"]
  expect notebook(tab) == [
    "jam | clamp | 0 | clamp | 0 | 0",
    "↓3 | clamp | 0 | ↑3/2 | 0 | 0",
    "↓4 | ↑4/5 | 0 | ↑8/5 | 0 | 0",
  ]
}

test "a pull that differs only in distance replaces its line, and one that's cut short says so" {
  tab = open_tab("/")
  tab.click("Castle 3: Twin Spoon Tower")
  tab.click("Clamp the ladle")
  tab.click("1 notch")
  tab.click("Pull B")
  tab.click("5 notches")
  tab.click("Pull B")
  expect notebook(tab) == ["0 | ↓3 | 0 | ↑6 | clamp"]
  expect status(tab) == "B went down 3 notches. Any further would run the teaspoon off its ruler."
}

test "a line can be repeated, clamps and all" {
  tab = open_tab("/")
  tab.click("Clamp the ladle")
  tab.click("Pull A")
  tab.click("Clamp the ladle")
  tab.click("Pull B")
  tab.click("Repeat: pull A with the ladle clamped")
  expect readings(tab) == "↓4 0 ↑4 0 0"
  expect tab.count(css(".clamp[aria-pressed=true]")) == 1
  expect notebook(tab) == ["0 | ↓4 | 0 | ↑4 | ↑4", "↓4 | 0 | ↑4 | 0 | clamp"]
}

test "each castle has its own notebook, which outlasts a reload" {
  tab = open_tab("/")
  tab.click("Clamp the ladle")
  tab.click("Pull A")
  tab.click("Castle 2: Halfpint Keep")
  expect notebook(tab).is_empty() and readings(tab) == "0 0 0 0 0"
  tab.click("Pull B")
  tab.reload()
  expect notebook(tab) == ["0 | ↓4 | 0 | ↑2 | ↑2"]
  tab.click("Castle 1: Butter Gate")
  expect notebook(tab) == ["↓4 | 0 | ↑4 | 0 | clamp"]
}

test "a phone shows the whole of a measurement such as 12/5" {
  tab = open_tab("/")
  tab.resize(340, 740)
  tab.click("Castle 8: Castle Gorgonzola")
  haul(tab, "A", 6)
  expect notebook(tab) == ["↓6 | 0 | ↑6/5 | ↑12/5 | 0 | 0 | 0"]
  expect not tab.overflows_horizontally(css(".notebook td"))
}

test "no figure is cut off or runs into another, however long it is and at any width" {
  set_time_limit(120s)
  (choice, figures) = each(
    ("Fractions", "↓6 0 0 ↑6/85 ↑12/85 ↑24/85 ↑48/85"),
    ("Decimals", "↓6 0 0 ↑0.07 ↑0.14 ↑0.28 ↑0.56"),
  )
  tab = open_tab("/")
  tab.resize(320, 800)
  tab.click(choice)
  tab.click("Castle 8: Castle Gorgonzola")
  haul(tab, "B", 6)
  tab.click("Clamp cord B")
  haul(tab, "A", 6)
  tab.click("2. Rebuild")
  thread(tab, "A, Wheel 1, Door; Hook 1, Wheel 2, Teaspoon; Hook 2, Wheel 3, Ladle; Hook 3, Wooden")
  haul(tab, "A", 6)
  expect readings(tab) == figures

  for width in [320, 360, 599, 900, 1400] {
    tab.resize(width, 800)
    expect not tab.overflows_horizontally(css("html, .notebook :is(td, .yours, .pulled)"))
    boxes = tab.bounding_boxes(css(".reading"))
    for i in 1..boxes.size { expect not boxes[i - 1].overlaps(boxes[i]) }

    // Whatever doesn't fit can be scrolled to.
    tab.scroll_by(css(".notebook table"), 500, 0)
    wait(1s)
    expect tab.bounding_boxes(css(".yours")).all(box => box.x + box.width <= F64(width))
  }
}

test "a handle that's pulled while it's clamped shows both its jam and its clamp" {
  tab = open_tab("/")
  tab.click("Pull A")
  tab.click("Clamp cord A")
  tab.click("Pull B")
  tab.click("Pull A")
  lines: List<Text> = [
    "jam clamp | 0 | 0 | 0 | 0",
    "clamp | ↓4 | 0 | ↑4 | ↑4",
    "↓4 | 0 | ↑4 | 0 | 0",
  ]
  expect notebook(tab) == lines
  tab.reload()
  expect notebook(tab) == lines

  tab.click("Clamp the door")
  tab.click("Pull A")
  expect notebook(tab)[0] == "jam | 0 | clamp | 0 | 0"
}

// Lists each handle's pull with each set of clamps, even those that clamp the handle itself.
fn every_possible_line(parts: [Part]) -> List<Pull> {
  var clamp_sets: List<List<Part>> = [[]]
  for part in parts {
    clamp_sets = clamp_sets + clamp_sets.map(clamps => clamps + [part])
  }

  parts
    .filter(part => part.has_handle())
    .flat_map(handle => clamp_sets.map(clamps => Pull { handle, clamps, notches: 1 }))
}

test "every line that could be saved shows just the clamps that were on for its pull" {
  set_time_limit(120s)
  tab = open_tab("/")
  tab.click("Castle 8: Castle Gorgonzola")  // This has every part.
  tab.click(each("1. Measure", "2. Rebuild"))
  parts = castles.all[7].parts()
  board = SavedBoard { cords: notation.rig("a door") }

  // A longer notebook only draws the lines that are in sight.
  for pulls in every_possible_line(parts).chunks(32) {
    var save = Save {}
    save.castles[7] = SavedCastle { notebook: pulls, board }
    write_save(tab, save)
    wait(1s)
    lines = notebook(tab)
    expect lines.size == pulls.size
    for i, line in lines {
      cells = line.split('|').list()
      expect parts.filter(part => cells[part.index()].contains("clamp")) == pulls[i].clamps
    }
  }
}
