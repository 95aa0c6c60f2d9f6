// Inserts one key, and shows what a power cut at each of its stores would leave.

import logless { Device, Entry, PowerCut, Tree, lines_for }

fn listed(entries: [Entry]) -> Text { entries.map(entry => "{entry.key}={entry.value}").join(" ") }

fn main() {
  var tree = Tree.open(Device(lines_for(100)))
  for key in [u64(10), 20, 30, 40] { _ = tree.insert(key, key * 10) }

  var whole = copy tree
  cost = whole.insert(15, 150).cost
  Console.print("Inserting 15=150 takes {cost}. A cut can leave:\n")
  Console.print("store  {"the leaf's slots".pad_end(36)} what a scan shows")

  var seen = Set<Text>()
  for stores in 1..=cost.stores {
    var cut = copy tree
    cut.cut_power_after(stores)
    _ = cut.insert(15, 150) catch PowerCut(_) {}

    // The device may or may not have written back its latest stores, so look at each possibility.
    for device in cut.device().possible_restarts() {
      reopened = Tree.open(device)
      slots = listed(reopened.raw_leaves()[0])
      if seen.add(slots) {
        Console.print("{"{stores}".pad_start(5)}  {slots.pad_end(36)} {listed(reopened.scan())}")
      }
    }
  }
}
