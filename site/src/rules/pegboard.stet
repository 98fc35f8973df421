// The player's own rigging, and how cords are threaded on it.
import json { Json }
import ./rigging { Cord, Knot, Pulley }

pub const max_cords = 6

// Anything that a cord can be taken to.
pub type Spot = knot(Knot) | wheel(Pulley)

// A cord that's tied at one end so far.
pub data LooseCord { from: Knot, wheels: List<Pulley> = [] }

// Whether going to this spot takes the cord out from under a wheel, or unties it.
pub fn LooseCord.is_undone_by(self, spot: Spot) -> Bool {
  match spot {
    :wheel(pulley) => @wheels.has(pulley)
    :knot(knot) => knot == @from and @wheels.is_empty()
  }
}

pub type Pegboard { pub readonly cords: List<Cord> = [] }
  claim fits(@cords), "doesn't fit on the pegboard"

pub Pegboard is Json

// There's only so much cord, and each wheel has a single groove.
fn fits(cords: [Cord]) -> Bool {
  cords.size <= max_cords
    and Pulley.all.all(
      pulley => cords.sum(cord => cord.wheels.count(wheel => wheel == pulley)) <= 1
    )
}

pub fn Pegboard.new() -> Pegboard { Pegboard {} }

pub fn Pegboard.of(cords: [Cord]) -> Pegboard? {
  if fits(cords) { Pegboard { cords } } else { none }
}

pub fn Pegboard.without(self, cord_index: Int) -> Pegboard {
  claim result.cords
    == if 0 <= cord_index < @cords.size {
      @cords[..cord_index] + @cords[cord_index + 1..]
    } else {
      @cords
    }

  var kept = @cords
  if 0 <= cord_index < kept.size { _ = kept.remove(cord_index) }
  Pegboard.of(kept) else panic("fewer cords always fit")
}

pub type Refusal = out_of_cord | starts_at_wheel | wheel_is_taken

// What comes of taking the cord in hand, if there is one, to a spot.
pub type Threaded = holding(LooseCord) | tied(Pegboard) | dropped | refused(Refusal)

pub fn Pegboard.thread(self, in_hand: LooseCord?, spot: Spot) -> Threaded {
  // Tying off adds just the cord that was in hand, and disturbs no other.
  claim if result is :tied(board) {
    in_hand is some(held)
      and spot is :knot(to)
      and board.cords == @cords + [Cord { from: held.from, wheels: held.wheels, to }]
  }

  loose = in_hand else return @start_at(spot)
  match spot {
    :wheel(pulley) => @pass_under(loose, pulley)
    :knot(_) if loose.is_undone_by(spot) => :dropped
    :knot(knot) => @tie_off(Cord { from: loose.from, wheels: loose.wheels, to: knot })
  }
}

fn Pegboard.start_at(self, spot: Spot) -> Threaded {
  if @cords.size >= max_cords { return :refused(:out_of_cord) }
  :knot(from) = spot else return :refused(:starts_at_wheel)
  :holding(LooseCord { from })
}

// Going back to a wheel takes the cord out from under it.
fn Pegboard.pass_under(self, loose: LooseCord, pulley: Pulley) -> Threaded {
  if @cords.any(cord => cord.wheels.has(pulley)) { return :refused(:wheel_is_taken) }
  wheels = if loose.wheels.has(pulley) {
    loose.wheels.filter(wheel => wheel != pulley)
  } else {
    loose.wheels + [pulley]
  }

  :holding(LooseCord { ..loose, wheels })
}

// The board may have changed in another tab since this cord was begun.
fn Pegboard.tie_off(self, cord: Cord) -> Threaded {
  if @cords.size >= max_cords { return :refused(:out_of_cord) }
  :tied(Pegboard.of(@cords + [cord]) else return :refused(:wheel_is_taken))
}
