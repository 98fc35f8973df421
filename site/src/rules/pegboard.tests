import ./notation { rig }

fn board(cords: Str) -> Pegboard { Pegboard.of(rig(cords)) else panic("that doesn't fit") }

const from_a = LooseCord { from: :part(:a) }
const under_first = LooseCord { from: :part(:a), wheels: [:first] }

test "a cord is tied at one end, passed under a wheel, and tied off" {
  expect Pegboard().thread(none, :knot(:part(:a))) == :holding(from_a)
  expect Pegboard().thread(from_a, :wheel(:first)) == :holding(under_first)
  expect board("b door").thread(under_first, :knot(:nail)) == :tied(board("b door, a wheel1 nail"))
}

test "going back to a spot undoes it" {
  expect Pegboard().thread(under_first, :wheel(:first)) == :holding(from_a)
  expect Pegboard().thread(from_a, :knot(:part(:a))) == :dropped
}

test "a cord can't begin at a wheel, or share one" {
  expect Pegboard().thread(none, :wheel(:first)) == :refused(:starts_at_wheel)
  expect board("b wheel1 door").thread(from_a, :wheel(:first)) == :refused(:wheel_is_taken)
  expect board("b wheel1 door").thread(under_first, :knot(:nail)) == :refused(:wheel_is_taken)
}

test "there are six cords" {
  five = "a b, a c, a door, a ladle, a nail"
  expect board(five).thread(from_a, :knot(:part(:b))) is :tied(_)
  expect board("{five}, b c").thread(none, :knot(:nail)) == :refused(:out_of_cord)
  expect board("{five}, b c").thread(from_a, :knot(:nail)) == :refused(:out_of_cord)
}

test "cutting a cord leaves the others in order" {
  expect board("a b, b c, c door").without(1) == board("a b, c door")
  expect board("a b").without(1) == board("a b")
}

test "a saved board that couldn't have been built isn't read" {
  twice = `{"cords":[{"from":"nail","wheels":["first","first"],"to":"nail"}]}`
  expect json.try_decode<Pegboard>(twice) is none
  expect json.try_decode<Pegboard>(twice.replace(`"first",`, "")) == board("nail wheel1 nail")
}
