// Checks that no mix of calls on a device gets slower when much of the device is unsaved.

import logless { Device }
import random

const backlog_size = 200_000
const call_count = 200_000

type Backlog = unflushed_lines | unfenced_lines | stores_to_one_word
type Call = store | flush | fence | start_trace | cut_power_after

fn device_with(backlog: Backlog) -> Device {
  var device = Device(backlog_size)
  for i in 0..backlog_size {
    device.store(if backlog is :stores_to_one_word { 0 } else { 8 * i }, u64(i))
    if backlog is :unfenced_lines { device.flush(i) }
  }

  device
}

// Makes random calls of these kinds on the first two lines, and returns how long that took.
fn time_calls(take device: Device, calls: [Call], limit: Duration) -> Duration {
  var rng = random.new(1)
  start = Clock.monotonic()
  for _ in 0..call_count {
    match calls[rng.below(calls.size)] {
      :store => device.store(rng.below(16), 1)
      :flush => device.flush(rng.below(2))
      :fence => device.fence()
      :start_trace => device.start_trace()
      :cut_power_after => device.cut_power_after(call_count)
    }

    if Clock.monotonic() - start > limit { panic("a call's work grows with what's unsaved") }
  }

  Clock.monotonic() - start
}

// The backlog should make no difference. A call that looked through it would be thousands of times
// slower, so the limit can leave room for noise.
fn main() {
  var mixes: List<List<Call>> = [[]]
  for call in Call.all { mixes += mixes.map(mix => mix + [call]) }

  for backlog in Backlog.all {
    device = device_with(backlog)
    for mix in mixes[1..] {
      usual = time_calls(Device(2), mix, limit: 1m)
      _ = time_calls(copy device, mix, limit: 1s + usual * 100)
    }
  }
}
