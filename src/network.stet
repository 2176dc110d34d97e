// A simulated network that delays, loses and repeats packets. A seed decides every fault.
import random
import ./basics { Seconds }
import ./post { Packet }

// If every packet were lost, no receipt could ever arrive.
pub type LossPercent = Int where 0 <= it <= 99
pub type Percent = Int where 0 <= it <= 100

pub data Conditions {
  loss_percent: LossPercent,
  repeat_percent: Percent,
  min_delay: Seconds,
  max_delay: Seconds,
} where 1 <= min_delay <= max_delay

pub data Traffic { sent: Int = 0, lost: Int = 0, repeated: Int = 0 }

// `order` settles ties, so that a run doesn't depend on how the heap would.
type InFlight { arrives: Seconds, order: Int, packet: Packet }

fn arrives_before(a: InFlight, b: InFlight) -> Bool { (a.arrives, a.order) < (b.arrives, b.order) }

pub type Network {
  conditions: Conditions,
  rng: random.Rng,
  in_flight: Heap<InFlight> = Heap(),
  next_order: Int = 0,
  pub readonly receipts: Traffic = Traffic {},
  pub readonly others: Traffic = Traffic {},
}

pub fn Network.new(conditions: Conditions, take rng: random.Rng) -> Network {
  Network { conditions, rng }
}

pub spec fn Network.carries(self, packet: Packet) -> Bool {
  @in_flight.items().any(each => each.packet == packet)
}

pub fn Network.send(edit self, packet: Packet, now: Seconds) {
  // The network never invents or alters a packet.
  claim every other: Packet {
    if @carries(other) { other == packet or (old self).carries(other) }
  }

  edit traffic = if packet.content is :message(:receipt(_)) { @receipts } else { @others }
  traffic.sent += 1
  if @rng.below(100) < @conditions.loss_percent {
    traffic.lost += 1
    return
  }

  if @rng.below(100) < @conditions.repeat_percent {
    traffic.repeated += 1
    @carry(packet, now)
  }

  @carry(packet, now)
}

fn Network.carry(edit self, packet: Packet, now: Seconds) {
  delay = @rng.between(@conditions.min_delay, @conditions.max_delay)
  @in_flight.push(InFlight { arrives: now + delay, order: @next_order, packet }, arrives_before)
  @next_order += 1
}

pub fn Network.next_arrival(self) -> Seconds? { @in_flight.peek()?.arrives }

// Removes and returns the next packet, if it has arrived by now.
pub fn Network.deliver(edit self, now: Seconds) -> Packet? {
  claim if result is some(packet) { (old self).carries(packet) }
  claim every packet: Packet {
    if @carries(packet) { (old self).carries(packet) }
  }

  if (try @next_arrival()) > now { return none }
  @in_flight.pop(arrives_before)?.packet
}
