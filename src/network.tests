fn send_a_thousand(loss: Percent, repeats: Percent) -> (List<Int>, Traffic) {
  var network = Network<Int>.new(random.new(1), loss, repeats), arrived = List<Int>()
  for packet in 0..1000 { network.send(packet) }
  for _ in 0..max_repeat_delay { arrived.append(network.tick()) }
  (arrived, network.traffic)
}

test "with no faults, every packet arrives once, out of order" {
  (arrived, _) = send_a_thousand(0, 0)
  expect not arrived.is_sorted() and arrived.sorted() == List.filled_by(1000, packet => packet)
}

test "packets are lost and repeated about as often as was asked, and are counted" {
  (arrived, traffic) = send_a_thousand(30, 10)
  expect Set.of(arrived).size == 1000 - traffic.lost
  expect arrived.size == 1000 - traffic.lost + traffic.repeated
  expect 250 < traffic.lost < 350 and 40 < traffic.repeated < 100
}
