// Which castle is meant: one of the ten that have names, or a mystery.
import ./castles { Castle, CastleIndex, castle_count }
import ./mysteries { MysteryNumber, mystery_count }

pub type CastleId = named(CastleIndex) | mystery(MysteryNumber)

pub fn CastleId.castle(self) -> Castle {
  match self {
    :named(index) => castles.all[index]
    :mystery(number) => mysteries.castle(number)
  }
}

pub fn CastleId.next(self) -> CastleId? {
  match self {
    :named(index) if index + 1 < castle_count => :named(index + 1)
    :named(_) => :mystery(1)
    :mystery(number) if number < mystery_count => :mystery(number + 1)
    :mystery(_) => none
  }
}

expect CastleId.named(8).next() == :named(9)
expect CastleId.named(9).next() == :mystery(1)
expect CastleId.mystery(99).next() == :mystery(100)
expect CastleId.mystery(100).next() is none
