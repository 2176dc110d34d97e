// Tells what each node does, a line at a time, for --trace.
import ./basics { Coop, Seconds }
import ./jobs { Job, JobNumber }
import ./node { Event }
import ./scenario { Scenario }
import ./simulation { Step }
import ./spans { describe }

pub fn narrate(scenario: Scenario, step: Step) -> Text {
  narrator = Narrator { scenario, me: step.coop, now: step.now }
  sentences = step.submitted.map(job => "submits {narrator.job(job)}")
    + step.output.events.map(event => narrator.tell(event))
  sentences
    .map(sentence => "[{describe(step.now)}] {narrator.name(step.coop)} {sentence}\n")
    .join("")
}

type Narrator { scenario: read Scenario, me: Coop, now: Seconds }

fn Narrator.name(self, coop: Coop) -> Str { @scenario.members[Int(coop)].name }

fn Narrator.label(self, owner: Coop, number: JobNumber) -> Text { "{@name(owner)}#{number}" }

fn Narrator.job(self, job: Job) -> Text { @label(job.owner, job.number) }

// Names the owner only if another node is asking in its name.
fn Narrator.on_behalf(self, asker: Coop, owner: Coop) -> Text {
  if asker == owner { "" } else { ", for a job of {@name(owner)}'s" }
}

fn Narrator.tell(self, event: Event) -> Text {
  match event {
    :started(job) if job.saved() > 0 => "resumes {@job(job)} from {describe(job.saved())}"
    :started(job) => "starts {@job(job)}"
    :finished(run) => "finishes {@job(run.job)}"
    :told_finished(host, job) => "tells {@name(host)} that {@job(job)} has finished"
    :evicted(run) if run.work_saved(@now) > 0 => {
      "evicts {@job(run.job)}, with {describe(run.work_saved(@now))} saved"
    }
    :evicted(run) => "evicts {@job(run.job)}"
    :turned_away(job) => "no longer holds a machine for {@job(job)}"
    :asked_room(job) => "asks {@name(job.owner)} if it has room for {@job(job)}"
    :told_room(host, number, has_room) => {
      room = if has_room { "room" } else { "no room" }
      "tells {@name(host)} that it has {room} for {@label(@me, number)}"
    }
    :asked(host, owner) => "asks {@name(host)} for machines{@on_behalf(@me, owner)}"
    :offered(to, offer) => {
      machines = offer.slots.with_noun("machine", "machines")
      "offers {@name(to)} {machines}{@on_behalf(to, offer.owner)}"
    }
    :declined(host) => "declines {@name(host)}'s offer"
    :sent(job, to) if to == job.owner => "sends {@job(job)} home"
    :sent(job, to) if @me == job.owner => "sends {@job(job)} to {@name(to)}"
    :sent(job, to) => "sends {@job(job)} onward to {@name(to)}"
    :booked(receipt, host) => {
      "has {@name(host)}'s receipt for {@label(@me, receipt.job)}: {describe(receipt.seconds)}"
    }
  }
}
