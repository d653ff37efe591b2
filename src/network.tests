// Sends the numbers below 100 at minute 0, and returns those that arrive by `until`, in order.
fn carry(faults: Faults, until: Minute, seed: u32 = 1) -> List<Int> {
  var network = Network<Int>.new(random.new(seed)), arrived = List<Int>()
  for number in 0..100 { network.send(number, 0, faults) }
  while network.next_arrival(until) is some(number) { arrived.push(number) }
  if until >= faults.max_delay {
    expect arrived.size == 100 - network.lost + network.duplicated
  }

  arrived
}

test "a perfect network delivers everything in order, a minute later" {
  expect carry(Faults {}, 0).is_empty()
  expect carry(Faults {}, 1) == List.filled_by(100, number => number)
}

test "messages are lost, repeated and reordered as asked" (seed: u32) {
  expect carry(Faults { loss: 100 }, 1, seed).is_empty()
  expect carry(Faults { duplication: 100 }, 1, seed) == List.filled_by(200, number => number / 2)
  delayed = carry(Faults { max_delay: 60 }, 60, seed)
  expect not delayed.is_sorted() and delayed.sorted() == List.filled_by(100, number => number)
}
