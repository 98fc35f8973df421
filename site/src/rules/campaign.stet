// The whole of a save: every castle's progress, and which castle was opened last.
import json { Json }
import ./castle_id { CastleId }
import ./castles { CastleIndex, castle_count }
import ./mysteries { MysteryNumber }
import ./progress { Progress }

// The mysteries have fields of their own, so that a page from before them can still read the rest.
pub data Campaign {
  last_played: CastleIndex = 0,
  castles: Map<CastleIndex, Progress> = Map(),
  // This is none if one of the ten has been opened since.
  last_mystery: MysteryNumber? = none,
  mysteries: Map<MysteryNumber, Progress> = Map(),
}

pub Campaign is Json

// Reads what was saved, perhaps by an older page or by hand. A cord or a pull that its castle
// couldn't have is left out, since refusing the save would lose every castle's progress.
pub fn Campaign.read(text: Str) -> Campaign? {
  claim (result is none) == (json.try_decode<Campaign>(text) is none)
  claim if result is some(campaign) {
    every index, progress in campaign.castles { progress.uses_only(castles.all[index].parts()) }
  }

  claim if result is some(campaign) {
    every number, progress in campaign.mysteries {
      progress.uses_only(mysteries.castle(number).parts())
    }
  }

  // Nothing else is lost.
  claim if result is some(campaign) and json.try_decode<Campaign>(text) is some(saved) {
    campaign.last_played == saved.last_played and every index, progress in saved.castles {
      campaign.castles.get(index) == progress.limited_to(castles.all[index].parts())
    }
  }

  claim if result is some(campaign) and json.try_decode<Campaign>(text) is some(saved) {
    campaign.last_mystery == saved.last_mystery and every number, progress in saved.mysteries {
      campaign.mysteries.get(number) == progress.limited_to(mysteries.castle(number).parts())
    }
  }

  var campaign = try json.try_decode<Campaign>(text)
  for index, edit progress in campaign.castles {
    progress = progress.limited_to(castles.all[index].parts())
  }

  for number, edit progress in campaign.mysteries {
    progress = progress.limited_to(mysteries.castle(number).parts())
  }

  campaign
}

pub fn Campaign.last_opened(self) -> CastleId {
  if @last_mystery is some(number) { :mystery(number) } else { :named(@last_played) }
}

pub fn Campaign.open(edit self, id: CastleId) {
  claim @last_opened() == id
  claim identical(@castles, old @castles) and identical(@mysteries, old @mysteries)

  match id {
    :named(index) => {
      @last_played = index
      @last_mystery = none
    }
    :mystery(number) => @last_mystery = number
  }
}

pub fn Campaign.progress(self, id: CastleId) -> Progress {
  match id {
    :named(index) => @castles.get(index) else Progress()
    :mystery(number) => @mysteries.get(number) else Progress()
  }
}

pub fn Campaign.play<R: Owned>(edit self, id: CastleId, act: fn(edit Progress) -> R) -> R {
  // Whatever is done in one castle, every other castle's progress stays as it was.
  claim every other: CastleId {
    if other != id { @progress(other) == (old self).progress(other) }
  }

  act(edit @in_castle(id))
}

fn Campaign.in_castle(edit self, id: CastleId) -> edit Progress {
  match id {
    :named(index) => @castles.get_or_insert(index, Progress())
    :mystery(number) => @mysteries.get_or_insert(number, Progress())
  }
}

pub fn Campaign.mystery_cheese_count(self) -> Int {
  @mysteries.values().sum(progress => progress.cheeses)
}

// Lists the mysteries that "Surprise me" may open, while `open` is open.
pub fn Campaign.surprises(self, open: CastleId) -> List<MysteryNumber> {
  spec is_any_unwon = any number: MysteryNumber {
    open != :mystery(number) and @progress(:mystery(number)).cheeses == 0
  }

  claim not result.is_empty()
  claim every number: MysteryNumber {
    result.has(number)
      == (open != :mystery(number)
        and (@progress(:mystery(number)).cheeses == 0 or not is_any_unwon))
  }

  prove every number: MysteryNumber {
    mysteries.numbers[number - 1] == number and mysteries.numbers.has(number)
  }

  others = mysteries.numbers.filter(number => open != :mystery(number))
  unwon = others.filter(number => @progress(:mystery(number)).cheeses == 0)
  if unwon.is_empty() { others } else { unwon }
}

// This and `is_complete` are about the ten alone.
pub fn Campaign.cheese_count(self) -> Int { @castles.values().sum(progress => progress.cheeses) }

pub fn Campaign.is_complete(self) -> Bool {
  @castles.count((_, progress) => progress.cheeses > 0) == castle_count
}
