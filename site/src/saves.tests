// Writes and reads saves for the page tests, as another tab or a hand would. These types repeat the
// save's format on purpose, so that a test can save what the page's own types never would.
import json { Json }
import test_tabs { BrowserTab, open_blank_tab }
import ./rules/rigging { Cord }
import ./rules/tackle { Pull }

const slot = "drawbridge"

pub data SavedBoard { cords: List<Cord> = [] }

pub data SavedCastle {
  notebook: List<Pull> = [],
  board: SavedBoard = SavedBoard {},
  is_accepted: Bool = false,
  has_peeked: Bool = false,
  was_corrected: Bool = false,
  has_spilled: Bool = false,
  cheeses: Int = 0,
}

// The ten are numbered from 0, and the mysteries from 1.
pub data Save {
  last_played: Int = 0,
  castles: Map<Int, SavedCastle> = Map(),
  last_mystery: Int? = none,
  mysteries: Map<Int, SavedCastle> = Map(),
}

pub Save is Json

pub fn saved_text(tab: BrowserTab) -> Text? { tab.stored(:local, slot) }

pub fn read_save(tab: BrowserTab) -> Save {
  json.decode<Save>(saved_text(tab) else panic("nothing has been saved"))
}

// If it isn't heard, the tab falls behind, as one that's frozen does.
pub fn write_save(tab: BrowserTab, save: Save, is_heard: Bool = true) {
  tab.store(:local, slot, json.encode(save), is_heard: is_heard)
}

pub fn open_with_save(save: Save, address: Str = "/") -> BrowserTab {
  open_with_saved_text(json.encode(save), address: address)
}

// This is for a save whose very words matter, such as one that an older page wrote.
pub fn open_with_saved_text(text: Str, address: Str = "/") -> BrowserTab {
  tab = open_blank_tab()
  tab.store(:local, slot, text)
  tab.visit(address)
  tab
}
