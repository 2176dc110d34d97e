// How a post's links follow from its history. Only proofs use this.
part of post

spec fn Post.has_heard(self, from: Coop, number: Int, content: Content) -> Bool {
  @heard.any(
    packet => packet.from == from and packet.number == number and packet.content == content
  )
}

// Each message to this peer is kept until its ack is heard.
spec fn Post.tracks_sent(self, peer: Coop) -> Bool {
  sent = messages_with(@sent, peer)
  link = @links.get(peer) else return sent.size == 0
  link.next_to_send == sent.size
    and every number in 0..sent.size { link.unacked.has(number) or @has_heard(peer, number, :ack) }
}

// The messages that were heard from this peer are those that are delivered or waiting their turn.
spec fn Post.tracks_heard(self, peer: Coop) -> Bool {
  delivered = messages_with(@delivered, peer)
  link = @links.get(peer)
    else return delivered.size == 0 and every packet in @heard { packet.from != peer }

  link.next_to_deliver == delivered.size
    and not link.early.has(link.next_to_deliver)
    and (every number, message in delivered { @has_heard(peer, number, :message(message)) })
    and (every number, message in link.early { @has_heard(peer, number, :message(message)) })
    and every packet in @heard {
      if packet.from == peer and packet.content is :message(_) {
        packet.number < link.next_to_deliver or link.early.has(packet.number)
      }
    }
}

// `taken` has the messages of `all` from number `first` on, and `left` has the later ones.
spec fn are_taken(
  all: Map<Int, Message>,
  left: Map<Int, Message>,
  first: Int,
  taken: [Message],
) -> Bool {
  (every at, message in taken { all.get(first + at) == message })
    and (every number, message in left { all.get(number) == message })
    and every number, _ in all { number < first + taken.size or left.has(number) }
}

pub proof fn delivers_what_it_heard(post: Post) {
  claim every letter in post.delivered {
    post.heard.any(
      packet => packet.from == letter.peer and packet.content == :message(letter.message)
    )
  } by {
    prove post.tracks_heard(letter.peer)
  }
}

pub proof fn has_heard_from_every_peer(post: Post) {
  require post.next_retry() is none

  claim every letter in post.sent { post.heard.any(packet => packet.from == letter.peer) } by {
    prove post.tracks_sent(letter.peer)
  }
}
