// The whole of a save: every castle's progress, and which castle was opened last.
import json { Json }
import ./castle_id { CastleId }
import ./castles { CastleIndex, castle_count }
import ./mysteries { MysteryNumber }
import ./progress { Progress }

// The mysteries have fields of their own, so that a page from before them can still read the rest.
pub data Campaign {
  last_played: CastleIndex = 0,
  castles: Map<CastleIndex, Progress> = Map(),
  // This is none if one of the ten has been opened since.
  last_mystery: MysteryNumber? = none,
  mysteries: Map<MysteryNumber, Progress> = Map(),
}

pub Campaign is Json

// Reads what was saved, perhaps by an older page or by hand. A cord or a pull that its castle
// couldn't have is left out, since refusing the save would lose every castle's progress.
pub fn Campaign.read(text: Str) -> Campaign? {
  claim (result is none) == (json.try_decode<Campaign>(text) is none)
  claim if result is some(campaign) {
    every id: CastleId { campaign.progress(id).uses_only(id.castle().parts()) }
  }

  // Nothing else is lost.
  claim if result is some(campaign) and json.try_decode<Campaign>(text) is some(saved) {
    campaign.last_played == saved.last_played
      and campaign.last_mystery == saved.last_mystery
      and every id: CastleId { is_read_from(saved, id, campaign) }
  }

  saved = try json.try_decode<Campaign>(text)
  var campaign = Campaign { ..saved, castles: Map(), mysteries: Map() }
  ids = saved.played()
  for done, id in ids {
    invariant campaign.last_played == saved.last_played
      and campaign.last_mystery == saved.last_mystery
    invariant every other: CastleId {
      if ids[..done].has(other) {
        is_read_from(saved, other, campaign)
      } else {
        campaign.find(other) is none
      }
    }

    progress = saved.find(id) else panic("a castle that was played has progress")
    campaign.in_castle(id) = progress.limited_to(id.castle().parts())
  }

  campaign
}

// Whether the castle has just what was saved for it, less what it couldn't have.
spec fn is_read_from(saved: Campaign, id: CastleId, campaign: Campaign) -> Bool {
  progress = saved.find(id) else return campaign.find(id) is none
  campaign.find(id) == progress.limited_to(id.castle().parts())
}

// Lists the castles that have any progress saved.
fn Campaign.played(self) -> List<CastleId> {
  claim every id: CastleId { result.has(id) == (@find(id) is not none) }

  @castles.keys().map(index => CastleId.named(index))
    + @mysteries.keys().map(number => CastleId.mystery(number))
}

pub fn Campaign.last_opened(self) -> CastleId {
  if @last_mystery is some(number) { :mystery(number) } else { :named(@last_played) }
}

pub fn Campaign.open(edit self, id: CastleId) {
  claim @last_opened() == id
  claim identical(@castles, old @castles) and identical(@mysteries, old @mysteries)

  match id {
    :named(index) => {
      @last_played = index
      @last_mystery = none
    }
    :mystery(number) => @last_mystery = number
  }
}

pub fn Campaign.progress(self, id: CastleId) -> Progress { @find(id) else Progress() }

fn Campaign.find(self, id: CastleId) -> read Progress? {
  match id {
    :named(index) => @castles.get(index)
    :mystery(number) => @mysteries.get(number)
  }
}

pub fn Campaign.play<R: Owned>(edit self, id: CastleId, act: fn(edit Progress) -> R) -> R {
  // Whatever is done in one castle, every other castle's progress stays as it was.
  claim every other: CastleId {
    if other != id { @progress(other) == (old self).progress(other) }
  }

  act(edit @in_castle(id))
}

fn Campaign.in_castle(edit self, id: CastleId) -> edit Progress {
  match id {
    :named(index) => @castles.get_or_insert(index, Progress())
    :mystery(number) => @mysteries.get_or_insert(number, Progress())
  }
}

// Lists the mysteries that "Surprise me" may open, while `open` is open.
pub fn Campaign.surprises(self, open: CastleId) -> List<MysteryNumber> {
  spec is_any_unwon = any number: MysteryNumber {
    open != :mystery(number) and @progress(:mystery(number)).cheeses == 0
  }

  claim not result.is_empty()
  claim every number: MysteryNumber {
    result.has(number)
      == (open != :mystery(number)
        and (@progress(:mystery(number)).cheeses == 0 or not is_any_unwon))
  }

  prove every number: MysteryNumber {
    mysteries.numbers[number - 1] == number and mysteries.numbers.has(number)
  }

  others = mysteries.numbers.filter(number => open != :mystery(number))
  unwon = others.filter(number => @progress(:mystery(number)).cheeses == 0)
  if unwon.is_empty() { others } else { unwon }
}

pub fn Campaign.cheeses_in_the_mysteries(self) -> Int {
  @mysteries.values().sum(progress => progress.cheeses)
}

pub fn Campaign.cheeses_in_the_ten(self) -> Int {
  @castles.values().sum(progress => progress.cheeses)
}

pub fn Campaign.has_finished_the_ten(self) -> Bool {
  @castles.count((_, progress) => progress.cheeses > 0) == castle_count
}
