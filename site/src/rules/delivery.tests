import ./notation { rig }

test "the job is done when the door is down and the milk is at its shelf" {
  var delivery = Delivery(rig("a door, b teaspoon, b ladle"), -4)
  _ = delivery.pull(Pull { handle: :a, notches: -6 })
  expect delivery.is_door_down() and not delivery.is_done()
  _ = delivery.pull(Pull { handle: :b, notches: 5 })
  expect not delivery.is_done()
  _ = delivery.pull(Pull { handle: :b, notches: -1 })
  expect delivery.is_done()
}

test "milk that's spilled stays spilled, though everything ends up in its place" {
  var delivery = Delivery(rig("a door, b teaspoon, c ladle"), -1)
  _ = delivery.pull(Pull { handle: :a, notches: -6 })
  _ = delivery.pull(Pull { handle: :b, notches: 1 })
  _ = delivery.pull(Pull { handle: :c, notches: 1 })
  expect is_level(delivery.tackle) and delivery.is_spilled and not delivery.is_done()
}
