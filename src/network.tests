// Sends the number of each of the first 1,000 minutes, and lists (minute, message) as they arrive.
fn deliveries(faults: Faults) -> (List<(Int, Int)>, Traffic) {
  var network = new<Int>(faults, 7), arrived = List<(Int, Int)>()
  for now in 0..1000 + faults.delay {
    for message in network.deliver(now) { arrived.push((now, message)) }
    if now < 1000 { network.send(now, now) }
  }

  expect not network.carries_any(_ => true)
  (arrived, network.traffic)
}

test "with no faults, each message arrives once, in the next minute" {
  expect deliveries(Faults {}).0 == List.filled_by(1000, sent => (sent + 1, sent))
}

test "messages are lost, repeated and reordered, and the counts add up" {
  (arrived, traffic) = deliveries(Faults { loss: 30, repeats: 10, delay: 5 })
  expect traffic.sent == 1000 and 250 < traffic.lost < 350 and 40 < traffic.repeated < 100
  expect arrived.size == traffic.sent - traffic.lost + traffic.repeated
  expect arrived.all(((now, sent)) => 1 <= now - sent <= 5)
  expect not arrived.map(((_, sent)) => sent).is_sorted()
}

test "nothing crosses a link that's down" {
  var network = new<Int>(Faults {}, 7)
  network.send(1, 0, is_link_down: true)
  expect network.deliver(1).is_empty() and network.traffic.lost == 1
}
