import ./castle_id { CastleId }
import ./castles { castle_count }
import ./mysteries
import ./rigging { Cord, Knot, Part, Pulley }
import ./tackle { Notches, Pull, Tackle }

// Lists what has moved, as in "a ↓4, door ↑2".
pub fn moves(tackle: Tackle?) -> Text {
  after = tackle else return "jammed"
  moved = Part.all.filter(part => after.drop_of(part).top != 0)
  moved.map(part => "{part.name} {after.drop_of(part).arrow_text()}").join(", ")
}

pub type CordNumber = Int where 0 <= it < 6

// Generates what a pegboard can hold, which is up to six cords, and one under each wheel.
pub data Sketch { knots: [(Knot, Knot); 6], last: CordNumber, cord_under: [CordNumber; 3] }

pub fn Sketch.cords(self) -> List<Cord> {
  var cords = @knots[..@last + 1].map(((from, to)) => Cord { from, to })
  for i, number in @cord_under {
    if number <= @last { cords[number].wheels.push(Pulley.all[i]) }
  }

  cords
}

pub type HandleNumber = Int where 0 <= it < 3

// Generates a pull of any handle, with few enough clamps that it often isn't jammed.
pub data Tug { handle: HandleNumber, clamps: [Part?; 2], notches: Notches }

pub fn Tug.pull(self) -> Pull {
  Pull { handle: Part.all[@handle], clamps: @clamps.filter_map(part => part), notches: @notches }
}

// Reads pulls such as "a -6, b 2 door ladle", each of which has a handle, a distance and any
// clamps.
pub fn pulls(text: Str) -> List<Pull> {
  text.split(',').list().map(pull => {
    words = pull.words().list()
    Pull {
      handle: part_named(words[0]),
      notches: words[1].to_int() else panic("that's no distance"),
      clamps: words[2..].map(word => part_named(word)),
    }
  })
}

fn part_named(word: Str) -> Part { Part.from_name(word) else panic("there's no such part") }

// The ten, and then the hundred.
pub fn every_castle() -> List<CastleId> {
  List.filled_by(castle_count, index => CastleId.named(index))
    + mysteries.numbers.map(number => CastleId.mystery(number))
}
