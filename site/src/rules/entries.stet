// What a line of the notebook says of each part.
import fields
import ./fraction { Fraction }
import ./matching
import ./numerals { Numerals }
import ./rigging { Cord, Part }
import ./tackle { Pull, Tackle }

// The castle's figure, and the pegboard's if its part moves differently. Decimals can read alike
// even then.
pub data Entry { castle: Text, board: Text? }
pub Entry is fields.Fields

pub fn Entry.reads_alike(self) -> Bool { @board == @castle }

// The entries are indexed by part.
pub fn for_pull(pull: Pull, castle: [Cord], board: [Cord], numerals: Numerals) -> List<Entry> {
  // Rounding never hides a line that counts against the pegboard, or marks one that doesn't.
  claim if matching.agree_on(pull, castle, board) returns is_agreed {
    result.all(entry => entry.board is none) == is_agreed
  }

  (in_castle, on_board) = (Tackle(castle).after(pull), Tackle(board).after(pull))
  entries = Part.all.map(part => entry_for(part, pull, in_castle, on_board, numerals))

  // If neither jams, the entries compare the parts' exact distances.
  prove if in_castle is some(one) and on_board is some(other) {
    every part: Part {
      (entries[part.index()].board is none)
        == (one.drops[part.index()] * other.per_notch == other.drops[part.index()] * one.per_notch)
    }
  }

  prove if in_castle is some(one) and on_board is some(other) {
    entries.all(entry => entry.board is none) == tackle.look_alike(one, other)
  }

  // If just one jams, that shows at the handle.
  prove if (in_castle is none) != (on_board is none) {
    entries[pull.handle.index()].board is not none
  }

  entries
}

// A tackle is none if the pull jammed it.
fn entry_for(
  part: Part,
  pull: Pull,
  in_castle: Tackle?,
  on_board: Tackle?,
  numerals: Numerals,
) -> Entry {
  claim if in_castle is some(one) and on_board is some(other) {
    (result.board is none) == one.has_reading_of(other, part)
  }

  claim if part == pull.handle and (in_castle is none) != (on_board is none) {
    result.board is not none
  }

  (measured, yours) = (figure(in_castle, pull, part), figure(on_board, pull, part))
  Entry {
    castle: measured.text(numerals),
    board: if yours == measured { none } else { yours.text(numerals) },
  }
}

type Figure = jam | drop(Fraction)

fn figure(after: Tackle?, pull: Pull, part: Part) -> Figure {
  if after is some(moved) { return :drop(moved.drop_of(part)) }
  if part == pull.handle { :jam } else { :drop(Fraction(0)) }
}

fn Figure.text(self, numerals: Numerals) -> Text {
  match self {
    :jam => "jam"
    :drop(distance) => numerals.write(distance)
  }
}
