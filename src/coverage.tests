import ./samples { Choice, Fate, job_for, jobs_of, study_of }

fn bought() -> List<Job> {
  [job_for(study_of("b1,Avon,1 b2,Avon,1", "s1,5 s2,5"), :ended(10, :done([[11, 12], [21, 22]])))]
}

test "losses follow their buildings and storms to new places in the lists" {
  (today, jobs) = (study_of("b3,Avon,1 b2,Avon,1", "s2,5 s3,5 s1,5"), bought())
  expect of(today, jobs).row(0) == [:never_ordered, :never_ordered, :never_ordered]
  expect of(today, jobs).row(1) == [:loss(22), :never_ordered, :loss(21)]
}

test "a changed building or storm loses only its own losses" {
  (today, jobs) = (study_of("b1,Avon,2 b2,Avon,1", "s1,5 s2,6"), bought())
  expect of(today, jobs).row(0) == [:never_ordered, :never_ordered]
  expect of(today, jobs).row(1) == [:loss(21), :never_ordered]
}

test "nothing is reused for another model" {
  (today, jobs) = (study_of("b1,Avon,1", "s1,5", "m2"), bought())
  expect of(today, jobs).row(0) == [:never_ordered]
}

fn search(jobs: [Job], model: Str, building: Str, storm: Str) -> Cell {
  var latest = Cell.never_ordered
  for number, job in reverse jobs {
    row = job.work.buildings.find_where(each_one => each_one == building) else continue
    column = job.work.storms.find_where(each_one => each_one == storm) else continue
    if job.work.model != model { continue }
    if job.state is :ended(_, :done(losses)) { return :loss(losses[row][column]) }
    if job.state is :unconfirmed | :running { latest = :awaited(number) }
    if latest is :never_ordered { latest = :no_loss(number) }
  }

  latest
}

test "matches a search of every job for each pair" (choice: Choice, history: List<(Choice, Fate)>) {
  (today, jobs) = (choice.study(), jobs_of(history))
  for at, building in today.buildings.list {
    expect of(today, jobs).row(at) == today.storms.list.map(storm => {
      search(jobs, today.model, building.description, storm.description)
    })
  }
}
