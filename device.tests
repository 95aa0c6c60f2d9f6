test "a store is saved by a flush of its line and then a fence" {
  var device = Device(2)
  device.store(9, 7)
  expect device.words[9] == 7

  device.fence()
  device.flush(0)
  device.fence()
  device.flush(1)
  expect device.has_unsaved_stores()

  device.fence()
  expect not device.has_unsaved_stores()
  expect device.cost == Cost { stores: 1, flushes: 2, fences: 3 }
}

test "a flush doesn't cover a later store to its line" {
  var device = Device(1)
  device.flush(0)
  device.store(0, 7)
  device.fence()
  expect device.has_unsaved_stores()
}

test "a trace has what happened since it was started" {
  var device = Device(1)
  device.store(0, 1)
  expect device.trace.is_empty()

  earlier = device.cost
  device.start_trace()
  device.store(1, 2)
  device.flush(0)
  device.fence()
  expect device.trace == [:store(1, 2), :flush(0), :fence]
  expect device.cost.since(earlier) == Cost { stores: 1, flushes: 1, fences: 1 }
}

// What each possible restart has at two addresses.
fn outcomes(device: Device, first: Size, second: Size) -> List<(u64, u64)> {
  device.possible_restarts().map(each => (each.words[first], each.words[second])).sorted()
}

test "lines are written back in any order, even if they were flushed in order" {
  var device = Device(2)
  device.store(0, 1)
  device.flush(0)
  device.store(8, 2)
  device.flush(1)
  expect outcomes(device, 0, 8) == [(0, 0), (0, 2), (1, 0), (1, 2)]
}

test "a fence puts flushed lines in order" {
  var device = Device(2)
  device.store(0, 1)
  device.flush(0)
  device.fence()
  device.store(8, 2)
  expect outcomes(device, 0, 8) == [(1, 0), (1, 2)]
}

test "a cut keeps the first few stores of a line" {
  var device = Device(1)
  device.store(1, 1)
  device.store(0, 2)
  device.store(1, 3)
  expect outcomes(device, 0, 1) == [(0, 0), (0, 1), (2, 1), (2, 3)]
}

test "the first restart keeps everything, and the last unsaved line loses its stores first" {
  var device = Device(2)
  device.store(0, 1)
  device.store(8, 2)
  device.flush(1)  // A flushed line comes before the others.
  device.store(0, 3)
  expect device.possible_restarts().map(each => (each.words[8], each.words[0]))
    == [(2, 3), (2, 1), (2, 0), (0, 3), (0, 1), (0, 0)]
}

test "two restarts may have the same words" {
  var device = Device(1)
  device.store(0, 1)
  device.store(0, 0)
  expect device.possible_restarts().map(each => each.words[0]) == [0, 1, 0]
}

test "seeds choose among all of the possible restarts" {
  var device = Device(2), seen = Set<(u64, u64)>()
  device.store(0, 1)
  device.store(8, 2)
  device.store(0, 3)
  for seed in 0..100 {
    var restarted = copy device
    restarted.restart(seed)
    expect not restarted.has_unsaved_stores()
    _ = seen.add((restarted.words[0], restarted.words[8]))
  }

  expect seen.keys().sorted() == outcomes(device, 0, 8)
}

test "nothing works from a cut until a restart" {
  var device = Device(1)
  device.cut_power_after(2)
  device.store(0, 1)
  expect device.store(1, 2) fails PowerCut {}

  device.cut_power_after(5)
  expect device.store(1, 3) fails PowerCut {}
  expect device.flush(0) fails PowerCut {}
  expect device.fence() fails PowerCut {}
  expect outcomes(device, 0, 1) == [(0, 0), (1, 0), (1, 2)]

  device.restart(0)
  expect device.store(1, 3) succeeds
}

test "a few restarts can be taken from 2^100" {
  var device = Device(100)
  expect device.restarts().count() == 1

  for line in 0..100 { device.store(8 * line, 1) }
  var taken = List<List<u64>>()
  for restarted in device.restarts() {
    taken.push(restarted.words)
    if taken.size == 3 { break }
  }

  expect Set.of(taken).size == 3
}

test "using a restart or the cut device doesn't change the restarts that are still to come" {
  var device = Device(2), seen = List<(u64, u64)>()
  device.start_trace()
  device.store(0, 1)
  var restarts = device.restarts()
  while restarts.next() is some(next) {
    var restarted = next
    expect restarted.cost == Cost { stores: 1 } and restarted.trace == [:store(0, 1)]
    seen.push((restarted.words[0], restarted.words[8]))
    restarted.store(8, 2)
    device.store(8, 3)
  }

  expect seen == [(1, 0), (0, 0)]
  expect restarts.next() is none
}
