// Delivers each message once and in order, over a network that loses, repeats and reorders packets.
// Since jobs travel in messages, this is what keeps a job from being lost or run in two places.
part proofs/post

import ./basics { Coop, Seconds }
import ./history { messages_with }
import ./jobs { Job }
import ./ledger { Receipt }
import ./messages { Letter, Message, cargo, may_go_to }

pub type Content = message(Message) | ack

// Messages from one node to another are numbered from 0, and an ack has its message's number.
pub type Packet {
  pub readonly from: Coop,
  pub readonly to: Coop,
  pub readonly number: Int,
  pub readonly content: Content,
}
  // Nothing else crosses the network, so a job never travels to a cooperative that it excludes, and
  // a homebound one only travels home.
  claim if @content is :message(message) { may_go_to(message, @to) }

pub spec fn Packet.cargo(self) -> [Job] {
  if @content is :message(message) { cargo(message) } else { [] }
}

pub spec fn receipts_from(packets: [Packet], host: Coop) -> [Receipt] {
  packets.flat_map(
    packet => if packet.from == host and packet.content is :message(:receipt(receipt)) {
      [receipt]
    } else {
      []
    }
  )
}

type Link {
  next_to_send: Int = 0,
  unacked: Map<Int, Packet> = Map(),
  next_to_deliver: Int = 0,
  early: Map<Int, Message> = Map(),  // These wait for an earlier message.
}

// Removes the messages whose turn has come.
fn Link.take_ready(edit self) -> List<Message> {
  spec first = old @next_to_deliver
  claim @next_to_deliver == first + result.size and not @early.has(@next_to_deliver)
  claim are_taken(old @early, @early, first, result)

  var ready = List<Message>()
  while @early.swap_remove(@next_to_deliver) is some(next) {
    ready.push(next)
    @next_to_deliver += 1
  }

  ready
}

type Retry { due: Seconds, to: Coop, number: Int }

// One node's ends of its links to the others.
pub type Post {
  pub readonly me: Coop,
  retry_after: Seconds,
  links: Map<Coop, Link> = Map(),
  retries: Deque<Retry> = Deque(),  // soonest first
  outgoing: List<Packet> = [],

  // All that has happened so far, in order. Only claims read these, so they take no memory.
  pub readonly sent: ProofOnly<List<Letter>> = proof_only([]),
  pub readonly heard: ProofOnly<List<Packet>> = proof_only([]),
  pub readonly delivered: ProofOnly<List<Letter>> = proof_only([]),
}
  claim every packet in @outgoing { @wrote(packet) }
  claim every peer: Coop { @tracks_sent(peer) }
  claim every peer: Coop { @tracks_heard(peer) }
  // A message that hasn't been acknowledged has a retry in the queue.
  claim every peer, link in @links {
    every number, packet in link.unacked {
      @wrote(packet) and @retries.items().any(retry => retry.to == peer and retry.number == number)
    }
  }

// The packet has a message that this post sent, under its number, or acknowledges one that it
// heard.
pub spec fn Post.wrote(self, packet: Packet) -> Bool {
  packet.from == @me and match packet.content {
    :message(message) => messages_with(@sent, packet.to).get(packet.number) == message
    :ack => @heard.any(heard => {
      heard.from == packet.to and heard.number == packet.number and heard.content is :message(_)
    })
  }
}

pub fn Post.new(me: Coop, retry_after: Seconds) -> Post {
  require retry_after > 0

  Post { me, retry_after }
}

pub fn Post.send(edit self, to: Coop, take message: Message, now: Seconds) {
  proved require may_go_to(message, to)
  claim @sent == old @sent + [Letter { peer: to, message: old message }]

  @sent = proof_only(@sent + [Letter { peer: to, message }])
  edit link = @links.get_or_insert(to, Link {})
  number = link.next_to_send
  link.next_to_send += 1
  packet = Packet { from: @me, to, number, content: :message(message) }
  link.unacked[number] = packet
  @outgoing.push(packet)
  @retries.push_back(Retry { due: now + @retry_after, to, number })
}

// Returns the sender's messages that this packet makes ready, in the order that they were sent.
pub fn Post.receive(edit self, packet: Packet) -> List<Message> {
  claim @heard == old @heard + [packet]
  claim @delivered == old @delivered + result.map(message => Letter { peer: packet.from, message })

  @heard = proof_only(@heard + [packet])
  edit link = @links.get_or_insert(packet.from, Link {})
  :message(message) = packet.content else {
    link.unacked.swap_remove(packet.number)
    return []
  }

  // A repeat is acknowledged too, because the first ack may have been lost.
  @outgoing.push(Packet { from: @me, to: packet.from, number: packet.number, content: :ack })
  if packet.number >= link.next_to_deliver { link.early[packet.number] = message }

  ready = link.take_ready()
  @delivered =
    proof_only(@delivered + ready.map(each => Letter { peer: packet.from, message: each }))
  prove every peer: Coop {
    messages_with(@delivered, peer)
      == messages_with(old @delivered, peer) + if peer == packet.from { ready } else { [] }
  }

  prove (old self).tracks_heard(packet.from)
  prove @has_heard(packet.from, packet.number, :message(message))
  prove every at, each in ready {
    @has_heard(packet.from, messages_with(old @delivered, packet.from).size + at, :message(each))
  }

  prove @tracks_heard(packet.from)
  ready
}

// Returns the packets to put on the network: the new ones, and those whose ack is overdue.
pub fn Post.flush(edit self, now: Seconds) -> List<Packet> {
  claim every packet in result { @wrote(packet) }

  while @retries.first() is some(retry) {
    packet = @links[retry.to].unacked.get(retry.number)
    if packet is some(overdue) {
      if retry.due > now { break }
      @outgoing.push(overdue)
      @retries.push_back(Retry { ..retry, due: now + @retry_after })
    }

    @retries.pop_front()
  }

  replace(edit @outgoing, [])
}

// After a flush, this is none once every message has been acknowledged.
pub fn Post.next_retry(self) -> Seconds? { @retries.first()?.due }

// All that this post has heard in the other's name was written by that one, and addressed here.
// Packets may still have been lost, repeated or reordered in any way.
pub spec fn Post.hears_truly(self, other: Post) -> Bool {
  every packet in @heard {
    if packet.from == other.me { packet.to == @me and other.wrote(packet) }
  }
}

// What has been delivered is the start of what was sent: nothing is skipped, repeated or reordered.
pub proof fn delivers_once_and_in_order(sender: Post, receiver: Post) {
  require receiver.hears_truly(sender)

  claim messages_with(receiver.delivered, sender.me)
    .is_prefix_of(messages_with(sender.sent, receiver.me))

  prove receiver.tracks_heard(sender.me)
  prove every number, message in messages_with(receiver.delivered, sender.me) {
    messages_with(sender.sent, receiver.me).get(number) == message
  }
}

// A sender only stops trying when everything has been delivered.
pub proof fn delivers_everything(sender: Post, receiver: Post) {
  require receiver.hears_truly(sender), sender.hears_truly(receiver), sender.next_retry() is none

  claim messages_with(receiver.delivered, sender.me) == messages_with(sender.sent, receiver.me)

  delivers_once_and_in_order(sender, receiver)
  prove sender.tracks_sent(receiver.me) and receiver.tracks_heard(sender.me)

  // The message that the receiver waits for has no ack, so it would still be due for a retry.
  next = messages_with(receiver.delivered, sender.me).size
  prove not sender.has_heard(receiver.me, next, :ack)
}
