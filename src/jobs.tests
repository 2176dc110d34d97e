const home = Coop(0)

type Place = Int where 0 <= it <= 2
type Evictions = Int where 0 <= it <= 3
type Step = add(number: u8, excludes_1: Bool, excludes_2: Bool, Evictions) | take_for(Place)

test "a job that can't travel keeps its place while later ones go" {
  var backlog = Backlog.new()
  backlog.add(Job { owner: home, number: 1, takes: 60, excludes: [Coop(1)] })
  backlog.add(Job { owner: home, number: 2, takes: 60 })
  expect backlog.take_for(Coop(1))?.number == 2
  expect backlog.take_for(Coop(1)) is none
  expect backlog.take_for(home)?.number == 1
  expect backlog.is_empty()
}

test "a backlog agrees with a sorted list" (steps: List<Step>) {
  var backlog = Backlog.new(), model = List<Job>()
  for step in steps {
    match step {
      :add(number, excludes_1, excludes_2, fruitless_evictions) => {
        if model.any(job => job.number == number) { continue }
        var excludes = List<Coop>()
        if excludes_1 { excludes.push(Coop(1)) }
        if excludes_2 { excludes.push(Coop(2)) }
        job = Job { owner: home, number, takes: 60, excludes, fruitless_evictions }
        backlog.add(job)
        model.push(job)
        model.sort_by(each => each.number)
      }
      :take_for(place) => {
        at = model.find_where(job => {
          place == 0 or (job.fruitless_evictions < 3 and not job.excludes.has(Coop(place)))
        })

        expect backlog.has_job_for(Coop(place)) == (at is not none)
        expected: Job? = if at is some(index) { model.remove(index) } else { none }
        expect backlog.take_for(Coop(place)) == expected
      }
    }

    expect backlog.is_empty() == model.is_empty()
  }
}
