const a = Coop(0)
const b = Coop(1)

test "a message is sent again until it's acknowledged" {
  var sender = Post.new(a, 10), receiver = Post.new(b, 10)
  sender.send(b, :ask(a), 0)
  [packet] = sender.flush(0) else panic("one packet")
  expect sender.flush(9).is_empty() and sender.next_retry() == 10
  expect sender.flush(10) == [packet]

  expect receiver.receive(packet) == [:ask(a)]
  expect receiver.receive(packet).is_empty()
  acks = receiver.flush(11)
  expect acks.size == 2
  expect sender.receive(acks[1]).is_empty()
  expect sender.flush(12).is_empty() and sender.next_retry() is none
}

// A delivery leaves the packet in flight, so that it can arrive again.
type Step = send | wait | deliver(u8) | lose(u8)

test "messages arrive once and in order, whatever happens to packets" (steps: List<Step>) {
  var posts = [Post.new(a, 2), Post.new(b, 2)], in_flight = List<Packet>(), now = 0
  var sent = List<Message>(), delivered = List<Message>()
  for step in steps {
    match step {
      :send => {
        sent.push(:ask(Coop(sent.size)))
        posts[0].send(b, sent[sent.size - 1], now)
      }
      :wait => now += 1
      :deliver(pick) => if not in_flight.is_empty() {
        packet = in_flight[Int(pick) % in_flight.size]
        delivered += posts[Int(packet.to)].receive(packet)
      }
      :lose(pick) => if not in_flight.is_empty() { in_flight.remove(Int(pick) % in_flight.size) }
    }

    for edit post in posts { in_flight += post.flush(now) }
    expect delivered == sent.first_items(delivered.size)
  }

  // One round of retries on a sound network delivers the rest.
  now += 2
  for packet in posts[0].flush(now) { delivered += posts[1].receive(packet) }
  for ack in posts[1].flush(now) { _ = posts[0].receive(ack) }
  expect delivered == sent
  expect posts[0].flush(now).is_empty() and posts[0].next_retry() is none
}
