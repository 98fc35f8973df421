import ./notation { rig }

test "the job is done when the door is down and the milk is at its shelf" {
  var delivery = Delivery(rig("a door, b teaspoon, b ladle"), -4)
  _ = delivery.pull(Pull { handle: :a, notches: -6 })
  expect delivery.is_door_down() and not delivery.is_done()
  _ = delivery.pull(Pull { handle: :b, notches: 5 })
  expect not delivery.is_done()
  _ = delivery.pull(Pull { handle: :b, notches: -1 })
  expect delivery.is_done()
}

test "milk that's spilled stays spilled, though everything ends up in its place" {
  var delivery = Delivery(rig("a door, b teaspoon, c ladle"), -1)
  _ = delivery.pull(Pull { handle: :a, notches: -6 })
  _ = delivery.pull(Pull { handle: :b, notches: 1 })
  _ = delivery.pull(Pull { handle: :c, notches: 1 })
  expect is_level(delivery.tackle) and delivery.is_spilled and not delivery.is_done()
}

test "a delivery's pulls stop at the ends of the rulers" {
  var delivery = Delivery(rig("door wheel1 nail, hook1 a"), 0)
  expect delivery.pull(Pull { handle: :a, notches: -2 }).stopped_by is none
  attempt = delivery.pull(Pull { handle: :a, notches: -6 })
  expect attempt.pull.notches == -1 and attempt.stopped_by == :door and delivery.is_done()
}
