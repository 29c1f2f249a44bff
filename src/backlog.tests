import ./samples { Choice, Fate, job_for, jobs_of, study_of }

fn Backlog.drain(edit self) -> List<Piece> {
  var all = List<Piece>()
  while @next() is some(piece) { all.push(piece) }
  all
}

fn planned(today: Study, jobs: [Job], max_pairs: MaxPairs = 100) -> List<Piece> {
  var backlog = of(coverage.of(today, jobs), max_pairs)
  backlog.drain()
}

test "a new study has a piece for each basin" {
  expect planned(study_of("b1,Avon,1 b2,Tyne,1 b3,Avon,1", "s1,5 s2,5"), [])
    == [Piece { buildings: [0, 2], storms: [0, 1] }, Piece { buildings: [1], storms: [0, 1] }]
}

test "a new building needs every storm, and the others only a new storm" {
  jobs = [job_for(study_of("b1,Avon,1 b2,Avon,1", "s1,5"), :ended(10, :done([[1], [2]])))]
  expect planned(study_of("b1,Avon,1 b2,Avon,1 b3,Avon,1", "s1,5 s2,5"), jobs)
    == [Piece { buildings: [0, 1], storms: [1] }, Piece { buildings: [2], storms: [0, 1] }]
}

test "a job that ran out of memory comes back as halves, in this run or the next" {
  today = study_of("b1,Avon,1 b2,Avon,1", "s1,5")
  failure = job_for(today, :ended(5, :out_of_memory))
  halves = [Piece { buildings: [0], storms: [0] }, Piece { buildings: [1], storms: [0] }]
  expect planned(today, [failure]) == halves

  var backlog = of(coverage.of(today, []), 100)
  _ = backlog.drain()
  backlog.learn_from(failure, today)
  backlog.take_back(failure, today)
  expect backlog.drain() == halves
}

type SmallLimit = Int where 1 <= it <= 12

fn includes(job: Job, model: Str, building: Str, storm: Str) -> Bool {
  job.work.model == model
    and job.work.buildings.any(other => other == building)
    and job.work.storms.any(other => other == storm)
}

fn stands_in_the_way(job: Job) -> Bool {
  match job.state {
    :unconfirmed | :running | :ended(_, :done(_)) => true
    :ended(_, :out_of_memory) => job.work.buildings.size == 1 and job.work.storms.size == 1
    else => false
  }
}

test "each pair that's still needed is in exactly one piece" (
  choice: Choice,
  history: List<(Choice, Fate)>,
  max_pairs: SmallLimit,
) {
  (today, jobs) = (choice.study(), jobs_of(history))
  plan = planned(today, jobs, max_pairs)
  for b, building in today.buildings.list {
    for s, storm in today.storms.list {
      is_settled = jobs.any(job => {
        stands_in_the_way(job)
          and includes(job, today.model, building.description, storm.description)
      })

      holders = plan.filter(piece => piece.buildings.has(b) and piece.storms.has(s))
      expect holders.size == if is_settled { 0 } else { 1 }
      expect holders.all(piece => piece.basin(today) == building.basin)
    }
  }

  expect plan.all(piece => piece.pair_count() <= max_pairs)
}

test "no piece includes all of a job that ran out of memory" (
  choice: Choice,
  cuts: List<([Bool; 4], [Bool; 3])>,
) {
  // Each job has some of today's rows, which a job with versions of its own would seldom have.
  today = choice.study()
  whole = job_for(today, :ended(5, :out_of_memory))
  var jobs = List<Job>()
  for (keeps_building, keeps_storm) in cuts {
    buildings = kept(whole.work.buildings, keeps_building)
    storms = kept(whole.work.storms, keeps_storm)
    if buildings.is_empty() or storms.is_empty() { continue }
    jobs.push(Job { ..whole, work: ledger.Work { ..whole.work, buildings, storms } })
  }

  for piece in planned(today, jobs) {
    work = piece.work(today)
    expect not jobs.any(job => {
      job.work.buildings.all(building => work.buildings.has(building))
        and job.work.storms.all(storm => work.storms.has(storm))
    })
  }
}

fn kept(rows: [Text], keeps: [Bool]) -> List<Text> {
  var found = List<Text>()
  for at, row in reverse rows {
    if keeps[at] { found.push(row) }
  }

  found
}
