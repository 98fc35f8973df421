// What a line of the notebook says of each part.
import fields
import ./fraction { Fraction }
import ./matching
import ./numerals { Numerals }
import ./rigging { Cord, Part, part_count }
import ./tackle { Pull, Tackle }

// The castle's figure, and the pegboard's if its part moves differently. Decimals can read alike
// even then.
pub data Entry { castle: Text, board: Text? }
pub Entry is fields.Fields

pub fn Entry.reads_alike(self) -> Bool { @board == @castle }

// The entries are indexed by part.
pub fn for_pull(pull: Pull, castle: [Cord], board: [Cord], numerals: Numerals) -> List<Entry> {
  // Rounding never hides a line that counts against the pegboard, or marks one that doesn't.
  claim result.all(entry => entry.board is none) == matching.agree_on(pull, castle, board)

  (in_castle, on_board) = (Tackle(castle).after(pull), Tackle(board).after(pull))
  Part.all.map(part => {
    (measured, yours) = (figure(in_castle, pull, part), figure(on_board, pull, part))
    Entry {
      castle: measured.text(numerals),
      board: if yours == measured { none } else { yours.text(numerals) },
    }
  })
}

type Figure = jam | drop(Fraction)

// `after` is none if the pull jammed.
fn figure(after: Tackle?, pull: Pull, part: Part) -> Figure {
  if after is some(tackle) { return :drop(tackle.drop_of(part)) }
  if part == pull.handle { :jam } else { :drop(Fraction(0)) }
}

fn Figure.text(self, numerals: Numerals) -> Text {
  match self {
    :jam => "jam"
    :drop(distance) => numerals.write(distance)
  }
}
