// A short way to write a rigging in the source. It panics at a mistake, so it's not for input.
import ./rigging { Cord, Knot, Part, Pulley }

// Reads cords such as "a wheel1 nail, hook1 door".
pub fn rig(text: Str) -> List<Cord> {
  text.split(',').list().filter(cord => not cord.is_blank()).map(cord => read_cord(cord))
}

fn read_cord(text: Str) -> Cord {
  words = text.words().list()
  wheels = words[1..words.size - 1].map(word => read_pulley(word))
  Cord { from: read_knot(words[0]), wheels, to: read_knot(words[words.size - 1]) }
}

fn read_pulley(word: Str) -> Pulley { Pulley.all[Int(word[word.size - 1] - '1')] }

fn read_knot(word: Str) -> Knot {
  if word == "nail" { return :nail }
  if word.starts_with("hook") { return :hook(read_pulley(word)) }
  :part(Part.from_name(word) else panic("there's no such part"))
}
