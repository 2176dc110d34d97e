import ./progress { Progress, Saving }

const a = Coop(0)
const b = Coop(1)
const c = Coop(2)
const d = Coop(3)

// A few nodes, on a network where every packet takes one second.
type Bench {
  nodes: List<Node>,
  now: Seconds = 0,
  submitted: List<Job> = [],
  job_count: Int = 0,
  in_flight: List<Packet> = [],
  events: List<(Coop, Event)> = [],
}

// Each pair has a node's machines and its lending limit.
fn Bench.new(capacities: [(Size, Size)]) -> Bench {
  var nodes = List<Node>()
  for at, (machines, lending_limit) in capacities {
    partners = [a, b, c, d][..capacities.size].filter(coop => coop != Coop(at))
    nodes.push(Node.new(Settings {
      me: Coop(at),
      partners,
      machines,
      lending_limit,
      lets_finish: 0,
      retry_after: 3,
      onward_wait: 9,
    }))
  }

  Bench { nodes }
}

fn Bench.submit(
  edit self,
  owner: Coop,
  takes: Seconds,
  take excludes: List<Coop> = [],
  saving: Saving? = none,
) -> ignorable Job {
  @job_count += 1
  progress = saving.map(each => Frozen.of(Progress.new(each)))
  job = Job { owner, number: @job_count, takes, excludes, progress }
  @submitted.push(job)
  job
}

// So that a test can look for a job by the value that it submitted, even after an eviction.
fn without_count(event: Event) -> Event {
  match event {
    :started(job) => :started(Job { ..job, fruitless_evictions: 0 })
    :sent(job, to) => :sent(Job { ..job, fruitless_evictions: 0 }, to)
    else => event
  }
}

fn Bench.pass(edit self, seconds: Seconds) {
  for _ in 0..seconds {
    submitted = replace(edit @submitted, [])
    arrived = replace(edit @in_flight, [])
    for at in 0..@nodes.size {
      output = @nodes[at].step(
        @now,
        submitted.filter(job => job.owner == Coop(at)),
        arrived.filter(packet => packet.to == Coop(at)),
      )
      @in_flight += output.packets
      for event in output.events { @events.push((Coop(at), without_count(event))) }
    }

    @now += 1
  }
}

// The places where a job was started, in order.
fn Bench.starts(self, job: Job) -> List<Coop> {
  @events.filter(((_, event)) => event == :started(job)).map(((coop, _)) => coop)
}

fn Bench.owed(self, by: Coop, to: Coop) -> Seconds { @nodes[Int(by)].ledger.owed_to(to) }

test "a waiting job runs as a guest, and both sides book the favor" {
  var bench = Bench.new([(1, 0), (1, 1), (1, 0)])
  local = bench.submit(a, 100)
  guest = bench.submit(a, 20)
  bench.pass(30)
  expect bench.starts(local) == [a] and bench.starts(guest) == [b]
  expect bench.owed(a, b) == 20 and bench.owed(b, a) == -20
}

test "a host keeps to its limit" {
  var bench = Bench.new([(1, 0), (5, 2), (1, 0)])
  for _ in 0..6 { bench.submit(a, 100) }
  bench.pass(30)
  expect bench.nodes[1].machines.guests.size == 2
}

test "a job waits at home sooner than go where it's excluded" {
  var bench = Bench.new([(1, 0), (2, 2), (1, 0)])
  bench.submit(a, 50)
  private = bench.submit(a, 10, [b])
  public = bench.submit(a, 10)
  bench.pass(60)
  expect bench.starts(private) == [a] and bench.starts(public) == [b]
}

test "a spare machine goes to the one who helped, though the other asked first" {
  var bench = Bench.new([(1, 1), (1, 0), (1, 1)])
  bench.submit(a, 60)
  bench.submit(a, 10)
  bench.pass(20)
  expect bench.owed(a, c) == 10

  bench.submit(b, 200)
  bench.submit(c, 200)
  stranger = bench.submit(b, 50)
  bench.pass(10)
  helper = bench.submit(c, 50)
  bench.pass(50)
  expect bench.starts(helper) == [a] and bench.starts(stranger).is_empty()
  bench.pass(50)
  expect bench.starts(stranger) == [a]
}

test "of two that are owed the same, the one who asked first is served first" {
  var bench = Bench.new([(1, 1), (1, 0), (1, 0)])
  bench.submit(a, 30)
  bench.submit(b, 200)
  bench.submit(c, 200)
  first = bench.submit(c, 50)
  bench.pass(10)
  second = bench.submit(b, 50)
  bench.pass(40)
  expect bench.starts(first) == [a] and bench.starts(second).is_empty()
}

test "local work takes a guest's machine at once, and the lost work earns nothing" {
  var bench = Bench.new([(1, 0), (1, 1), (1, 0)])
  bench.submit(a, 60)
  guest = bench.submit(a, 40)
  bench.pass(20)
  local = bench.submit(b, 200)
  bench.pass(1)
  expect bench.starts(local) == [b]
  bench.pass(100)
  expect bench.starts(guest) == [b, a]
  expect bench.owed(a, b) == 0 and bench.owed(b, a) == 0
}

test "a guest is turned away if local work took its machine while it traveled" {
  var bench = Bench.new([(1, 0), (1, 1), (1, 0)])
  bench.submit(a, 60)
  guest = bench.submit(a, 40)
  bench.pass(2)
  bench.submit(b, 200)
  bench.pass(100)
  expect bench.events.has((b, :turned_away(guest)))
  expect bench.starts(guest) == [a]
}

test "a receipt that's lost and then repeated is charged once" {
  var bench = Bench.new([(1, 0), (1, 1), (1, 0)])
  bench.submit(a, 100)
  bench.submit(a, 20)
  while bench.owed(b, a) == 0 { bench.pass(1) }
  lost = bench.in_flight.filter(packet => packet.content is :message(:receipt(_)))
  bench.in_flight.clear()
  bench.pass(2)
  expect lost.size == 1 and bench.owed(a, b) == 0

  bench.pass(2)
  expect bench.owed(a, b) == 20
  bench.in_flight += lost + lost
  bench.pass(10)
  expect bench.owed(a, b) == 20 and bench.owed(b, a) == -20
}

test "an evicted guest goes straight onward, and only the host that finishes it is credited" {
  var bench = Bench.new([(1, 0), (1, 1), (1, 1)])
  bench.submit(a, 200)
  bench.submit(c, 10)
  guest = bench.submit(a, 40)
  bench.pass(20)
  bench.submit(b, 200)
  bench.pass(60)
  expect bench.starts(guest) == [b, c]
  expect bench.events.has((b, :sent(guest, c))) and not bench.events.has((b, :sent(guest, a)))
  expect bench.owed(a, b) == 0 and bench.owed(a, c) == 40 and bench.owed(b, c) == 0
}

test "a host obeys each guest's own exclusions when it sends guests onward" {
  // Without d, the guest that excludes c goes straight home. With d, which never lends, it waits at
  // b, and the offer that the other guest prompts from c mustn't be filled with it.
  var bench = each(Bench.new([(1, 0), (2, 2), (2, 2)]), Bench.new([(1, 0), (2, 2), (2, 2), (1, 0)]))
  bench.submit(a, 100)
  for _ in 0..2 { bench.submit(c, 10) }
  public = bench.submit(a, 40)
  private = bench.submit(a, 40, [c])
  bench.pass(20)
  for _ in 0..2 { bench.submit(b, 200) }
  bench.pass(100)
  expect bench.starts(public) == [b, c] and bench.starts(private) == [b, a]
}

test "an evicted guest goes home if nobody offers in time" {
  var bench = Bench.new([(1, 0), (1, 1), (1, 0)])
  bench.submit(a, 200)
  guest = bench.submit(a, 40)
  bench.pass(20)
  bench.submit(b, 200)
  bench.pass(9)
  expect bench.nodes[1].next_wake() == 29 and not bench.events.has((b, :sent(guest, a)))
  bench.pass(1)
  expect bench.events.has((b, :sent(guest, a)))
}

test "a job whose owner had no room isn't called back, and starts as soon as it's home" {
  var bench = Bench.new([(1, 0), (1, 1), (1, 0)])
  bench.submit(a, 22)  // It ends a second after a answers.
  guest = bench.submit(a, 40)
  bench.pass(20)
  bench.submit(b, 200)
  bench.pass(10)
  expect bench.nodes[0].machines.own.is_empty() and bench.starts(guest) == [b]
  bench.pass(1)
  expect bench.starts(guest) == [b, a]
}

test "a displaced guest whose owner helped gets its host's next machine before a stranger" {
  var bench = Bench.new([(1, 1), (1, 1), (1, 0)])
  bench.submit(b, 20)
  bench.submit(b, 10)
  bench.pass(30)
  expect bench.owed(b, a) == 10

  bench.submit(a, 500)
  guest = bench.submit(a, 100)
  bench.pass(10)
  bench.submit(c, 500)
  stranger = bench.submit(c, 500)
  bench.pass(10)
  bench.submit(b, 5)
  bench.pass(20)
  expect bench.starts(guest) == [b, b] and bench.starts(stranger).is_empty()
}

test "a guest isn't sent home from a machine that local work has already given back" {
  var bench = Bench.new([(1, 0), (1, 1)])
  bench.submit(a, 60)
  guest = bench.submit(a, 40)
  bench.pass(2)
  bench.submit(b, 1)
  bench.pass(2)
  expect bench.starts(guest) == [b]
}

test "a displaced guest goes before a requester, unless the requester is owed more" {
  has_helped = each(false, true)
  var bench = Bench.new([(1, 0), (1, 1), (1, 1)])
  if has_helped {
    for _ in 0..2 { bench.submit(b, 10) }
  }

  bench.pass(30)

  bench.submit(a, 500)
  bench.submit(c, 500)
  guest = bench.submit(a, 100)
  bench.pass(10)
  rival = bench.submit(c, 500)
  bench.pass(10)
  bench.submit(b, 5)
  bench.pass(20)
  if has_helped {
    expect bench.starts(guest) == [b] and bench.starts(rival) == [b]
  } else {
    expect bench.starts(guest) == [b, b] and bench.starts(rival).is_empty()
  }
}

// Two of a's jobs run at b, and both lose their machines in the same second. The first to come free
// afterward is the one that b's shorter job has, or else c's if it lends, or else a's own. That one
// is free either before a answers, or only after.
test "of two guests that were evicted together, the older gets the first machine" {
  (own_job, short_job, c_lends, place) =
    each((25, 5, 0, b), (25, 500, 1, c), (25, 500, 0, a), (10, 500, 0, a), (10, 500, 1, a))
  var bench = Bench.new([(1, 0), (2, 2), (1, c_lends)])
  bench.submit(a, own_job)
  bench.submit(c, 10)
  older = bench.submit(a, 100)
  newer = bench.submit(a, 100)
  bench.pass(20)
  bench.submit(b, 500)
  bench.submit(b, short_job)
  bench.events.clear()
  bench.pass(20)
  expect bench.events.first_where(
    ((_, event)) => event == :started(older) or event == :started(newer)
  ) == (place, Event.started(older))
}

test "a receipt is told when it's booked, even if an earlier message is still missing" {
  var bench = Bench.new([(1, 0), (2, 2)])
  bench.submit(a, 100)
  bench.submit(a, 10)
  second = bench.submit(a, 11)
  while bench.owed(b, a) == 0 { bench.pass(1) }
  bench.in_flight.clear()
  bench.pass(2)
  expect bench.owed(a, b) == 11
  expect bench.events.has((a, :booked(Receipt { job: second.number, seconds: 11 }, b)))
}

// One of a's jobs runs at b, and c is idle. It's second 19, so a's other job may be over.
fn bench_with_guest(own_job: Seconds) -> (Bench, Job) {
  var bench = Bench.new([(1, 1), (1, 1), (1, 1)])
  bench.submit(a, own_job)
  bench.submit(c, 10)
  guest = bench.submit(a, 100)
  bench.pass(19)
  (bench, guest)
}

test "a held machine counts as room, and answering doesn't take it from the guest it's held for" {
  (start, guest) = bench_with_guest(10)
  var bench = start
  bench.submit(c, 500)
  rival = bench.submit(c, 500, [b])
  bench.pass(1)
  bench.submit(b, 500)
  bench.pass(2)
  expect bench.events.has((a, :told_room(b, guest.number, true)))
  expect bench.nodes[0].machines.holds.sum(hold => hold.slots) == 1
  bench.pass(1)
  expect bench.starts(rival) == [a]
  bench.pass(1)
  expect bench.starts(guest) == [b, a]
}

test "a guest gets a machine that its host frees in the second that the answer is read" {
  (start, guest) = bench_with_guest(each(10, 500))
  var bench = start
  bench.submit(b, 2)
  bench.pass(20)
  expect bench.starts(guest) == [b, b]
  expect not bench.events.any(((coop, event)) => coop == b and event is :sent(_, _))
}

test "a guest whose owner never answers goes home on time, and not onward" {
  (start, guest) = bench_with_guest(500)
  var bench = start
  bench.submit(b, 500)
  for _ in 0..9 {
    bench.pass(1)
    bench.in_flight.retain(packet => packet.content is not :message(:tell_room(_, _)))
  }

  expect not bench.events.any(((coop, event)) => coop == b and event is :asked(_, _) | :sent(_, _))
  bench.pass(1)
  expect bench.events.has((b, :sent(guest, a)))
}

test "a question that's lost and then repeated is answered once" {
  (start, guest) = bench_with_guest(500)
  var bench = start
  bench.submit(b, 500)
  bench.pass(1)
  lost = replace(edit bench.in_flight, [])
  bench.pass(3)
  bench.in_flight += lost + lost
  bench.pass(20)
  expect bench.events.count(((_, event)) => event is :told_room(_, _, _)) == 1
  expect bench.starts(guest) == [b, c]
}

test "a host earns its share when it reads the notice, and once, though that's lost and repeated" {
  var bench = Bench.new([(1, 0), (1, 1), (1, 1)])
  bench.submit(a, 500)
  bench.submit(c, 10)
  bench.submit(a, 40, saving: Saving { saves_every: 5, resume_takes: 2 })
  bench.pass(20)
  bench.submit(b, 500)
  while bench.owed(c, a) == 0 { bench.pass(1) }
  lost = bench.in_flight.filter(packet => packet.content is :message(:notice(_)))
  bench.in_flight.retain(packet => not lost.has(packet))
  bench.pass(3)
  expect lost.size == 1 and bench.owed(a, c) == 25 and bench.owed(b, a) == 0

  bench.pass(1)
  expect bench.owed(b, a) == -15 and bench.owed(a, b) == 0
  bench.in_flight += lost + lost
  bench.pass(1)
  expect bench.in_flight.all(packet => packet.content is not :message(:receipt(_)))
  bench.pass(10)
  expect bench.owed(b, a) == -15 and bench.owed(a, b) == 15 and bench.owed(b, c) == 0
}

// Local work takes b's only machine for a second, and the guest starts there again.
fn Bench.interrupt(edit self) {
  @submit(b, 1)
  @pass(5)
}

test "a guest that restarts at one host goes home at its third eviction, with no question" {
  var bench = Bench.new([(1, 0), (1, 1), (1, 0)])
  bench.submit(a, 500)
  guest = bench.submit(a, 100)
  bench.pass(10)
  for _ in 0..2 { bench.interrupt() }
  expect bench.starts(guest) == [b, b, b]

  bench.events.clear()
  bench.submit(b, 1)
  bench.pass(1)
  expect bench.events.has((b, :sent(guest, a)))
  bench.pass(500)
  expect bench.starts(guest) == [a]
  expect not bench.events.any(((_, event)) => event is :asked_room(_) | :asked(_, _))
}

test "losing a held machine neither adds to a job's fruitless evictions nor clears them" {
  var bench = Bench.new([(1, 0), (1, 1)])
  bench.submit(a, 500)
  guest = bench.submit(a, 100)
  bench.pass(10)
  bench.interrupt()

  // The second eviction. Then b offers its machine again, and takes it back for 5s.
  bench.submit(b, 1)
  bench.pass(2)
  bench.submit(b, 5)
  bench.pass(20)
  expect bench.events.count(((_, event)) => event is :turned_away(_)) == 1
  expect bench.starts(guest) == [b, b, b]

  bench.interrupt()
  bench.pass(500)
  expect bench.starts(guest) == [b, b, b, a]
}

test "a guest goes onward to the host that its own host owes the least, whatever its owner owes" {
  // The debtor borrows from c first.
  (debtor, next_host) = each((a, c), (b, d))
  var bench = Bench.new([(1, 0), (1, 1), (1, 1), (1, 1)])
  bench.submit(debtor, 30)
  bench.submit(debtor, 10, [b, d].filter(coop => coop != debtor))
  bench.pass(40)
  expect bench.owed(debtor, c) == 10

  bench.submit(a, 500)
  guest = bench.submit(a, 100)
  bench.pass(10)
  bench.submit(b, 500)
  bench.pass(10)
  expect bench.starts(guest) == [b, next_host]
}
