// Checks the device from outside the package, against a model that works out everything from the
// list of calls that have been made.

import logless { Cost, Device, Event, PowerCut }

const lines = 3

type Call =
  | store(u8, u8)
  | flush(u8)
  | fence
  | cut_power_after(u8)
  | start_trace
  | stop_trace
  | restart(Int)

type Calls = List<Call> where it.size <= 14

type Model {
  // What the latest restart left, and what has happened since.
  start: List<u64> = List.filled(8 * lines, u64(0)),
  events: List<Event> = [],
  // These three go on through a restart.
  all_events: List<Event> = [],
  traced_from: Int? = none,
  traced_to: Int? = none,
  stores_left: Int? = none,
}

// A line's words after the first few events.
fn Model.line_after(self, line: Size, count: Int) -> List<u64> {
  var words = copy @start
  for event in @events[..count] {
    if event is :store(address, word) { words[address] = word }
  }

  copy words.chunk(line, 8)
}

// A line was last written back at some moment, and no earlier than its last flush before a fence.
fn Model.images(self) -> Set<List<u64>> {
  fenced = @events[..@events.find_last_where(event => event is :fence) else 0]
  var images = Set.of([List<u64>()])
  for line in 0..lines {
    earliest = fenced.find_last_where(event => event == :flush(line)) else 0
    for image in replace(edit images, Set()) {
      for moment in earliest..=@events.size { _ = images.add(image + @line_after(line, moment)) }
    }
  }

  images
}

fn Model.apply(edit self, event: Event) fails PowerCut {
  if @stores_left == 0 { fail PowerCut {} }
  @events.push(event)
  @all_events.push(event)
  if event is :store(_, _) { @stores_left = @stores_left.map(left => left - 1) }
  if @stores_left == 0 { fail PowerCut {} }
}

fn apply(edit device: Device, event: Event) fails PowerCut {
  match event {
    :store(address, word) => device.store(address, word)
    :flush(line) => device.flush(line)
    :fence => device.fence()
  }
}

fn apply_to_both(edit device: Device, edit model: Model, event: Event) {
  model.apply(event) catch PowerCut(_) {
    expect apply(edit device, event) fails PowerCut {}
    return
  }

  apply(edit device, event)
}

fn make_call(edit device: Device, edit model: Model, call: Call) {
  match call {
    :store(at, word) => {
      apply_to_both(edit device, edit model, :store(Int(at) % (8 * lines), u64(word)))
    }
    :flush(line) => apply_to_both(edit device, edit model, :flush(Int(line) % lines))
    :fence => apply_to_both(edit device, edit model, :fence)
    :cut_power_after(number) => {
      stores = 1 + Int(number) % 4
      device.cut_power_after(stores)
      if model.stores_left != 0 { model.stores_left = stores }
    }
    :start_trace => {
      device.start_trace()
      model.traced_from = model.all_events.size
      model.traced_to = none
    }
    :stop_trace => {
      device.stop_trace()
      model.traced_to = model.traced_to else model.all_events.size
    }
    :restart(seed) => {
      device.restart(seed)
      expect model.images().has(device.words)
      model = Model { ..model, start: device.words, events: [], stores_left: none }
    }
  }
}

test "any run of calls leaves just what the model does" (calls: Calls) {
  var device = Device(lines), model = Model {}
  for call in calls {
    make_call(edit device, edit model, call)
    expect Set.of(device.possible_restarts().map(restarted => restarted.words)) == model.images()

    events = model.all_events
    end = model.traced_to else events.size
    expect device.trace == events[model.traced_from else end..end]
    expect device.cost == Cost {
      stores: events.count(event => event is :store(_, _)),
      flushes: events.count(event => event is :flush(_)),
      fences: events.count(event => event is :fence),
    }
  }
}

// Six stores leave at most 27 images, so one would be missed by chance less than once in 10^14.
test "seeds reach all that the model does" (events: [u8; 6]) {
  var device = Device(lines), model = Model {}
  for number, event in events {
    call: Call = match event % 4 {
      0 => :flush(event / 4)
      1 => :fence
      else => :store(event / 4, u8(number + 1))
    }

    make_call(edit device, edit model, call)
  }

  var seen = Set<List<u64>>()
  for seed in -500..500 {
    var restarted = copy device
    restarted.restart(seed)
    _ = seen.add(restarted.words)
  }

  expect seen == model.images()
}
