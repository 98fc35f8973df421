import ./castles
import ./notation { rig }

fn board(cords: Str) -> Pegboard { Pegboard.of(rig(cords)) else panic("that doesn't fit") }

const from_a = LooseCord { from: :part(:a) }
const under_first = LooseCord { from: :part(:a), wheels: [:first] }

test "a cord is tied at one end, passed under a wheel, and tied off" {
  expect Pegboard().step(none, :knot(:part(:a))) == :holding(from_a)
  expect Pegboard().step(from_a, :wheel(:first)) == :holding(under_first)
  expect board("b door").step(under_first, :knot(:nail)) == :tied(board("b door, a wheel1 nail"))
}

test "going back to a spot undoes it" {
  expect Pegboard().step(under_first, :wheel(:first)) == :holding(from_a)
  expect Pegboard().step(from_a, :knot(:part(:a))) == :dropped
}

test "a cord can't begin at a wheel, or share one" {
  expect Pegboard().step(none, :wheel(:first)) == :refused(:starts_at_wheel)
  expect board("b wheel1 door").step(from_a, :wheel(:first)) == :refused(:wheel_is_taken)
  expect board("b wheel1 door").step(under_first, :knot(:nail)) == :refused(:wheel_is_taken)
}

test "there are six cords" {
  five = "a b, a c, a door, a ladle, a nail"
  expect board(five).step(from_a, :knot(:part(:b))) is :tied(_)
  expect board("{five}, b c").step(none, :knot(:nail)) == :refused(:out_of_cord)
  expect board("{five}, b c").step(from_a, :knot(:nail)) == :refused(:out_of_cord)
}

test "cutting a cord leaves the others in order" {
  expect board("a b, b c, c door").without(1) == board("a b, c door")
  expect board("a b").without(1) == board("a b")
}

test "a saved board that couldn't have been built isn't read" {
  twice = `{"cords":[{"from":"nail","wheels":["first","first"],"to":"nail"}]}`
  expect json.try_decode<Pegboard>(twice) is none
  expect json.try_decode<Pegboard>(twice.replace(`"first",`, "")) == board("nail wheel1 nail")
}

test "every castle's rigging fits on the pegboard" {
  expect castles.all.all(castle => Pegboard.of(castle.cords) is not none)
}
