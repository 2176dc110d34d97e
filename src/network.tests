import ./basics { Coop }
import ./ledger { Receipt }
import ./post { Post }

// Sends 1,000 receipts at time 0, and returns the network with what it delivered in each second.
fn carry_receipts(conditions: Conditions) -> (Network, List<List<Packet>>) {
  var network = Network.new(conditions, random.new(1)), sender = Post.new(Coop(0), 10)
  for job in 0..1000 {
    sender.send(Coop(1), :receipt(Receipt { job, seconds: 1 }), 0)
  }

  for packet in sender.flush(0) { network.send(packet, 0) }

  var by_second = List.filled(conditions.max_delay + 1, List<Packet>())
  for now in 0..by_second.size {
    while network.deliver(now) is some(packet) { by_second[now].push(packet) }
  }

  expect network.next_arrival() is none
  (network, by_second)
}

test "a sound network delivers each packet once, after its delay" {
  (network, by_second) =
    carry_receipts(Conditions { loss_percent: 0, repeat_percent: 0, min_delay: 2, max_delay: 2 })
  expect by_second.map(packets => packets.size) == [0, 0, 1000]
  expect by_second[2].map(packet => packet.number).is_sorted()
  expect network.receipts == Traffic { sent: 1000 } and network.others == Traffic {}
}

test "a faulty network loses, repeats and spreads out packets, and counts what it did" {
  (network, by_second) =
    carry_receipts(Conditions { loss_percent: 30, repeat_percent: 50, min_delay: 1, max_delay: 3 })
  expect by_second.map(packets => packets.is_empty()) == [true, false, false, false]
  expect 250 < network.receipts.lost < 350 and 300 < network.receipts.repeated < 400

  numbers = by_second.flat_map(packets => packets.map(packet => packet.number))
  expect Set.of(numbers).size == 1000 - network.receipts.lost
  expect numbers.size == 1000 - network.receipts.lost + network.receipts.repeated
}
