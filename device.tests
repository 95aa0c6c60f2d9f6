test "a store is saved by a flush of its line and then a fence" {
  var device = Device(2)
  device.store(9, 7)
  expect device.words[9] == 7

  device.fence()
  device.flush(0)
  device.fence()
  device.flush(1)
  expect device.has_unsaved_stores()

  device.fence()
  expect not device.has_unsaved_stores()
  expect device.cost == Cost { stores: 1, flushes: 2, fences: 3 }
}

test "a flush doesn't cover a later store to its line" {
  var device = Device(1)
  device.flush(0)
  device.store(0, 7)
  device.fence()
  expect device.has_unsaved_stores()
}

test "a trace has what happened since it was started" {
  var device = Device(1)
  device.store(0, 1)
  expect device.trace.is_empty()

  earlier = device.cost
  device.start_trace()
  device.store(1, 2)
  device.flush(0)
  device.fence()
  expect device.trace == [:store(1, 2), :flush(0), :fence]
  expect device.cost.since(earlier) == Cost { stores: 1, flushes: 1, fences: 1 }
}
