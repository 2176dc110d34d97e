// Generated scenarios, small and crowded enough that cooperatives compete for machines.
import random
import ./basics { Coop }
import ./network { Conditions }
import ./progress { Saving }
import ./scenario { Batch, Member, Scenario }

// A sample that adds random choices to another's needs its own stream of the seed, or it would
// repeat that one's numbers. `crowded` has stream 0. The numbers here are arbitrary, but changing
// one redraws the fixed sets, in which audit.tests counts rare events.
const saving_stream = 99
const lets_finish_stream = 100

// Up to five cooperatives of up to three machines, with jobs that never save. The seed chooses the
// cooperatives and their jobs, as well as the network's faults.
pub fn crowded(seed: Int, loss_percent: Int) -> Scenario {
  var rng = random.new(seed), members = List<Member>()
  count = rng.between(1, 5)
  for me in 0..count {
    var batches = List<Batch>()
    for _ in 0..rng.between(0, 4) {
      others = List.filled_by(count, at => Coop(at)).filter(coop => coop != Coop(me))
      var excludes = List<Coop>()
      for other in others {
        if rng.chance(0.2) { excludes.push(other) }
      }

      batches.push(Batch {
        at: rng.below(600),
        over: rng.below(3) * 40,
        count: rng.below(10),
        takes: rng.between(1, 150),
        excludes,
      })
    }

    members.push(Member {
      name: "coop {me}",
      machines: rng.between(1, 3),
      lending_limit: rng.between(0, 4),
      batches,
    })
  }

  min_delay = rng.between(1, 3)
  network = Conditions {
    loss_percent,
    repeat_percent: rng.below(3) * 50,
    min_delay,
    max_delay: min_delay + rng.below(6),
  }

  Scenario { seed, network, members }
}

// A crowded pool with a run of very short jobs at each cooperative. They displace guests, and then
// give the machines back while those guests are still there.
pub fn interrupted(seed: Int, loss_percent: Int) -> Scenario {
  var scenario = crowded(seed, loss_percent)
  for edit member in scenario.members {
    member.batches.push(Batch { at: 0, over: 800, count: 30, takes: 3, excludes: [] })
  }

  scenario
}

// An interrupted pool in which long jobs fill the first cooperative's machines for a while, and it
// has a few more. So it has no room for those when they're displaced, and other hosts often do.
pub fn swamped(seed: Int, loss_percent: Int) -> Scenario {
  var scenario = interrupted(seed, loss_percent)
  edit owner = scenario.members[0]
  owner.batches = [
    Batch { at: 0, over: 0, count: owner.machines, takes: 600, excludes: [] },
    Batch { at: 1, over: 0, count: 3, takes: 200, excludes: [] },
  ]
  for edit host in scenario.members[1..] {
    host.batches.push(Batch { at: 0, over: 800, count: 8, takes: 40, excludes: [] })
  }

  scenario
}

// A swamped or an interrupted pool in which most jobs save their work. The first cooperative has
// some more that are long enough to pass through several hosts.
pub fn resumable(seed: Int, loss_percent: Int) -> Scenario {
  var rng = random.stream(seed, saving_stream)
  var scenario = if rng.chance(0.5) {
    swamped(seed, loss_percent)
  } else {
    interrupted(seed, loss_percent)
  }

  scenario.members[0].batches.push(Batch { at: 0, over: 300, count: 6, takes: 400, excludes: [] })
  for edit member in scenario.members {
    for edit batch in member.batches {
      if rng.chance(0.8) {
        batch.saving = Saving { saves_every: rng.between(1, 20), resume_takes: rng.below(3) * 6 }
      }
    }
  }

  Scenario { ..scenario, mentions_saving: true }
}

// A resumable pool whose hosts let guests finish, each by its own measure. They have more machines,
// so that there's often a choice of guests.
pub fn lenient(seed: Int, loss_percent: Int) -> Scenario {
  var rng = random.stream(seed, lets_finish_stream), scenario = resumable(seed, loss_percent)
  for edit member in scenario.members { member.lets_finish = [0, 20, 100, 300][rng.below(4)] }
  for edit host in scenario.members[1..] {
    host.machines += 1
    host.lending_limit += 2
  }

  scenario
}

// The same scenarios of one kind on every run. Each rate of loss has its own thousand seeds, so
// that another rate doesn't just try the same cooperatives again.
pub fn fixed_set(
  sample: fn(Int, Int) -> Scenario,
  count: Size,
  loss_percent: Int,
) -> List<Scenario> {
  List.filled_by(count, at => sample(1000 * loss_percent + at, loss_percent))
}

pub type Loss = Int where 0 <= it <= 60
