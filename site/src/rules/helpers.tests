import ./rigging { Cord, Knot, Part, Pulley }
import ./tackle { Pull, Tackle }

// Reads cords such as "a wheel1 nail, hook1 door".
pub fn rig(text: Str) -> List<Cord> {
  text.split(',').list().filter(cord => not cord.is_blank()).map(cord => read_cord(cord))
}

fn read_cord(text: Str) -> Cord {
  words = text.words().list()
  wheels = words[1..words.size - 1].map(word => read_pulley(word))
  Cord { from: read_knot(words[0]), wheels, to: read_knot(words[words.size - 1]) }
}

fn read_pulley(word: Str) -> Pulley { Pulley.all[Int(word[word.size - 1] - '1')] }

fn read_knot(word: Str) -> Knot {
  if word == "nail" { return :nail }
  if word.starts_with("hook") { return :hook(read_pulley(word)) }
  :part(Part.from_name(word) else panic("there's no such part"))
}

// Lists what has moved, as in "a ↓4, door ↑2".
pub fn moves(tackle: Tackle?) -> Text {
  after = tackle else return "jammed"
  moved = Part.all.filter(part => after.drop_of(part).top != 0)
  moved.map(part => "{part.name} {after.drop_of(part).arrow_text()}").join(", ")
}

pub type CordNumber = Int where 0 <= it < 6

// Generates what a pegboard can hold, which is up to six cords, and one under each wheel.
pub data Sketch { knots: [(Knot, Knot); 6], last: CordNumber, cord_under: [CordNumber; 3] }

pub fn Sketch.cords(self) -> List<Cord> {
  var cords = @knots[..@last + 1].map(((from, to)) => Cord { from, to })
  for i, number in @cord_under {
    if number <= @last { cords[number].wheels.push(Pulley.all[i]) }
  }

  cords
}
