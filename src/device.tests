import ./samples { maze_v1, meta_v1 }

const first = Offer { id: TestId(0), draft: maze_v1, due: 90 }
const second = Offer { id: TestId(1), draft: meta_v1, due: 120 }

fn working_on(offer: Offer) -> Device {
  var device = Device()
  device.receive(:offer(offer))
  device
}

test "a device checks in every five minutes, and accepts an offer at once" {
  var device = Device()
  expect device.tick(0) == [:free]
  expect device.tick(4).is_empty()
  expect device.tick(5) == [:free]
  device.receive(:offer(first))
  expect device.tick(6) == [:working(first.id)]
}

test "a result is repeated until its receipt comes, and a repeated offer doesn't restart it" {
  var device = working_on(first)
  device.end_test(:finished)
  expect device.tick(30) == [:ended(first.id, :finished), :free]
  expect device.tick(35) == [:ended(first.id, :finished), :free]
  device.receive(:receipt(first.id))
  device.receive(:offer(first))
  expect device.tick(40) == [:free]
}

test "an abandoned test is handed back when it's due, and can't be finished afterward" {
  var device = working_on(first)
  expect device.tick(89) == [:working(first.id)]
  expect device.tick(90) == [:ended(first.id, :handed_back), :free]
  device.end_test(:finished)
  expect device.tick(95) == [:ended(first.id, :handed_back), :free]
}

test "a later offer, which may be a spoiler, ends the current test" {
  var device = working_on(first)
  device.receive(:offer(second))
  expect device.tick(40) == [:ended(first.id, :handed_back), :working(second.id)]
}

test "an offer that was overtaken by a later one is never started" {
  var device = working_on(second)
  device.end_test(:finished)
  device.receive(:offer(first))
  expect device.current is none
}
