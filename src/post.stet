// Delivers each message once and in order, over a network that loses, repeats and reorders packets.
// Since jobs travel in messages, this is what keeps a job from being lost or run in two places.
import ./jobs { Coop, Seconds }
import ./messages { Message, may_go_to }

pub type Content = message(Message) | ack

// Messages from one node to another are numbered from 0, and an ack has its message's number.
pub type Packet {
  pub readonly from: Coop,
  pub readonly to: Coop,
  pub readonly number: Int,
  pub readonly content: Content,
}
  // Nothing else crosses the network, so a job never travels to a cooperative that it excludes.
  claim if @content is :message(message) { may_go_to(message, @to) }

type Link {
  next_to_send: Int = 0,
  unacked: Map<Int, Packet> = Map(),
  next_to_deliver: Int = 0,
  early: Map<Int, Message> = Map(),  // These wait for an earlier message.
}

type Retry { due: Seconds, to: Coop, number: Int }

// One node's ends of its links to the others.
pub type Post {
  me: Coop,
  retry_after: Seconds,
  links: Map<Coop, Link> = Map(),
  retries: Deque<Retry> = Deque(),  // soonest first
  outgoing: List<Packet> = [],
}

pub fn Post.new(me: Coop, retry_after: Seconds) -> Post {
  require retry_after > 0

  Post { me, retry_after }
}

pub fn Post.send(edit self, to: Coop, take message: Message, now: Seconds) {
  proved require may_go_to(message, to)

  edit link = @links.get_or_insert(to, Link {})
  number = link.next_to_send
  link.next_to_send += 1
  packet = Packet { from: @me, to, number, content: :message(message) }
  link.unacked[number] = packet
  @outgoing.push(packet)
  @retries.push_back(Retry { due: now + @retry_after, to, number })
}

// Returns the sender's messages that this packet makes ready, in the order that they were sent.
pub fn Post.receive(edit self, packet: Packet) -> List<Message> {
  edit link = @links.get_or_insert(packet.from, Link {})
  :message(message) = packet.content else {
    link.unacked.swap_remove(packet.number)
    return []
  }

  // A repeat is acknowledged too, because the first ack may have been lost.
  @outgoing.push(Packet { from: @me, to: packet.from, number: packet.number, content: :ack })
  if packet.number >= link.next_to_deliver { link.early[packet.number] = message }

  var ready = List<Message>()
  while link.early.swap_remove(link.next_to_deliver) is some(next) {
    ready.push(next)
    link.next_to_deliver += 1
  }

  ready
}

// Returns the packets to put on the network: the new ones, and those whose ack is overdue.
pub fn Post.flush(edit self, now: Seconds) -> List<Packet> {
  while @retries.first() is some(retry) {
    packet = @links[retry.to].unacked.get(retry.number)
    if packet is some(overdue) {
      if retry.due > now { break }
      @outgoing.push(overdue)
      @retries.push_back(Retry { ..retry, due: now + @retry_after })
    }

    @retries.pop_front()
  }

  replace(edit @outgoing, [])
}

// After a flush, this is none once every message has been acknowledged.
pub fn Post.next_retry(self) -> Seconds? { @retries.first()?.due }
