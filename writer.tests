fn traced_writer() -> Writer {
  var writer = Writer(Device(3))
  writer.start_trace()
  writer
}

test "a line is flushed once, as the writer leaves it" {
  var writer = traced_writer()
  for address in [9, 8, 7] { writer.store(address, 1) }
  writer.finish()
  expect writer.device.trace
    == [:store(9, 1), :store(8, 1), :flush(1), :fence, :store(7, 1), :flush(0), :fence]
}

test "hidden stores share a fence" {
  var writer = traced_writer()
  for address in [16, 8, 1] { writer.store_hidden(address, 1) }
  writer.store(0, 1)
  writer.finish()
  expect writer.device.cost.flushes == 3 and writer.device.cost.fences == 2
}

test "a store that changes nothing costs nothing" {
  var writer = traced_writer()
  writer.store(0, 0)
  writer.store_hidden(8, 0)
  writer.finish()
  expect writer.device.trace.is_empty()
}

data Step { line: u8, is_hidden: Bool }
type Steps = List<Step> where it.size <= 8

test "a store only survives a cut if all the earlier ones do" (steps: Steps) {
  var writer = Writer(Device(3)), addresses = List<Size>()
  for number, step in steps {
    address = Int(step.line) % 3 * 8 + number
    addresses.push(address)
    if step.is_hidden { writer.store_hidden(address, 1) } else { writer.store(address, 1) }

    for restarted in writer.device.possible_restarts() {
      for later in 0..addresses.size {
        if not steps[later].is_hidden and restarted.words[addresses[later]] == 1 {
          expect addresses[..later].all(earlier => restarted.words[earlier] == 1)
        }
      }
    }
  }

  writer.finish()
  expect not writer.device.has_unsaved_stores()
}
