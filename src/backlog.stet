// The pieces that a run has yet to order. Nothing here is saved: each run works them out again from
// the ledger and today's study.
import ./coverage { Coverage }
import ./ledger { Job }
import ./pieces { Piece, RanOut, times_in_all, times_included, times_paired }
import ./study { Study }

pub type MaxPairs = Int where it >= 1

pub type Backlog {
  waiting: Deque<Piece>,
  postponed: List<Piece> = [],  // `next` passes over these until `resume` is called.
  ran_out: RanOut,
  max_pairs: MaxPairs,
}

// How many times this pair would be ordered, if the whole backlog were.
pub spec fn Backlog.times_queued(self, building: Int, storm: Int) -> Int {
  times_in_all(@waiting.items(), building, storm) + times_in_all(@postponed, building, storm)
}

// Is 1 for a pair of the study that hasn't been bought, even if it's hopeless, and 0 for any other.
// No pair may be ordered more times than this.
pub spec fn times_unbought(jobs: [Job], today: Study, building: Int, storm: Int) -> Int {
  if today.has_pair(building, storm) and not coverage.is_bought(jobs, today, building, storm) {
    1
  } else {
    0
  }
}

// Says that a job of just this pair has run out of memory.
spec fn is_hopeless(jobs: [Job], today: Study, building: Int, storm: Int) -> Bool {
  any job in jobs {
    job.state is :ended(_, :out_of_memory)
      and job.work.buildings.size == 1
      and job.work.storms.size == 1
      and coverage.has_pair(job.work, today, building, storm)
  }
}

// Is like `times_unbought`, but 0 for a hopeless pair. A run's plan has each pair just this many
// times, since a piece that had a hopeless pair could only be cut up.
spec fn times_worth_ordering(known: Coverage, building: Int, storm: Int) -> Int {
  if is_hopeless(known.jobs, known.study, building, storm) {
    0
  } else {
    times_unbought(known.jobs, known.study, building, storm)
  }
}

// Each is a building and a storm.
type Pairs = Set<(Size, Size)>

spec fn are_hopeless(pairs: Pairs, jobs: [Job], today: Study) -> Bool {
  every building: Size, storm: Size {
    pairs.has((building, storm)) == is_hopeless(jobs, today, building, storm)
  }
}

fn hopeless_pairs(jobs: [Job], today: Study) -> Pairs {
  claim are_hopeless(result, jobs, today)

  var pairs = Pairs()
  for done, job in jobs {
    invariant are_hopeless(pairs, jobs[..done], today)

    if job.is_hopeless()
        and job.work.model == today.model
        and today.buildings.position(job.work.buildings[0]) is some(building)
        and today.storms.position(job.work.storms[0]) is some(storm) {
      _ = pairs.add((building, storm))
    }
  }

  pairs
}

fn storms_worth_ordering(known: Coverage, building: Size, hopeless: Pairs) -> List<Size> {
  require building < known.study.buildings.list.size
  proved require are_hopeless(hopeless, known.jobs, known.study)
  claim every storm: Int {
    result.count(at => at == storm) == times_worth_ordering(known, building, storm)
  }

  var storms = List<Size>()
  for at, cell in known.row(building) {
    invariant every storm: Int {
      storms.count(other => other == storm)
        == if storm < at { times_worth_ordering(known, building, storm) } else { 0 }
    }

    if not cell.is_covered() and not hopeless.has((building, at)) { storms.push(at) }
  }

  storms
}

// The buildings that have each basin and list of storms.
type Groups = Map<(Text, List<Size>), List<Size>>

spec fn times_grouped(
  groups: [MapEntry<(Text, List<Size>), List<Size>>],
  building: Int,
  storm: Int,
) -> Int {
  groups.sum(group => times_paired(group.value, group.key.1, building, storm))
}

fn add_to_group(edit groups: Groups, basin: Str, take storms: List<Size>, at: Size) {
  claim every building: Int, storm: Int {
    times_grouped(groups.entry_list(), building, storm)
      == times_grouped((old groups).entry_list(), building, storm)
        + if building == at { (old storms).count(other => other == storm) } else { 0 }
  }

  groups.get_or_insert((basin, storms), []).push(at)
}

// Puts the buildings of a basin together if they lack the same storms.
fn remainder(known: Coverage) -> Deque<Piece> {
  claim every building: Int, storm: Int {
    times_in_all(result.items(), building, storm) == times_worth_ordering(known, building, storm)
  }

  hopeless = hopeless_pairs(known.jobs, known.study)
  var groups = Groups()
  for at, item in known.study.buildings.list {
    invariant every building: Int, storm: Int {
      times_grouped(groups.entry_list(), building, storm)
        == if building < at { times_worth_ordering(known, building, storm) } else { 0 }
    }

    storms = storms_worth_ordering(known, at, hopeless)
    if not storms.is_empty() { add_to_group(edit groups, item.basin, storms, at) }
  }

  var found = Deque<Piece>()
  for (_, storms), buildings in groups {
    invariant every building: Int, storm: Int {
      times_in_all(found.items(), building, storm)
        == times_grouped(groups.entry_list()[..found.size], building, storm)
    }

    found.push_back(Piece { buildings, storms })
  }

  found
}

pub fn of(known: Coverage, max_pairs: MaxPairs) -> Backlog {
  claim every building: Int, storm: Int {
    result.times_queued(building, storm) == times_worth_ordering(known, building, storm)
  }

  var backlog = Backlog { waiting: remainder(known), ran_out: RanOut.new(), max_pairs }
  for job in known.jobs { backlog.learn_from(job, known.study) }
  backlog
}

// Remembers a job if it ran out of memory, so that it's never ordered again.
pub fn Backlog.learn_from(edit self, job: Job, today: Study) {
  claim identical(@waiting, old @waiting) and identical(@postponed, old @postponed)

  if job.state is :ended(_, :out_of_memory)
      and pieces.wholly_wanted(job.work, today) is some(piece) {
    @ran_out.add(piece)
  }
}

pub fn Backlog.would_run_out(self, piece: Piece) -> Bool { @ran_out.rules_out(piece) }

// Takes back what today's study still wants of a job that ended with no losses.
pub fn Backlog.take_back(edit self, job: Job, today: Study) {
  claim every building: Int, storm: Int {
    @times_queued(building, storm)
      == (old self).times_queued(building, storm)
        + Int(coverage.has_pair(job.work, today, building, storm))
  }

  if pieces.wanted_part(job.work, today) is some(piece) { @waiting.push_front(piece) }
}

// Queues a piece ahead of all the others.
pub fn Backlog.put_first(edit self, take piece: Piece) {
  claim every building: Int, storm: Int {
    @times_queued(building, storm)
      == (old self).times_queued(building, storm) + times_included(old piece, building, storm)
  }

  @waiting.push_front(piece)
}

// Sets a piece aside, and sends the rest of its basin to the end, in case the trouble is with that
// basin.
pub fn Backlog.postpone(edit self, piece: Piece, today: Study) {
  claim every building: Int, storm: Int {
    @times_queued(building, storm)
      == (old self).times_queued(building, storm) + times_included(piece, building, storm)
  }

  basin = piece.basin(today)
  others = @waiting.filter(other => other.basin(today) == basin)
  @waiting.retain(other => other.basin(today) != basin)
  for at, other in others {
    invariant every building: Int, storm: Int {
      @times_queued(building, storm) + times_in_all(others.items()[at..], building, storm)
        == (old self).times_queued(building, storm)
    }

    @waiting.push_back(other)
  }

  @postponed.push(piece)
}

pub fn Backlog.has_postponed(self) -> Bool { not @postponed.is_empty() }

// Queues the postponed pieces again, behind all the others.
pub fn Backlog.resume(edit self) {
  claim every building: Int, storm: Int {
    @times_queued(building, storm) == (old self).times_queued(building, storm)
  }

  for at, piece in @postponed {
    invariant every building: Int, storm: Int {
      times_in_all(@waiting.items(), building, storm)
        == times_in_all((old @waiting).items(), building, storm)
          + times_in_all(@postponed[..at], building, storm)
    }

    @waiting.push_back(piece)
  }

  @postponed.clear()
}

// Queues the halves of a piece, and returns false if it's a single pair.
fn Backlog.split(edit self, piece: Piece) -> Bool {
  claim result == not (piece.buildings.size == 1 and piece.storms.size == 1)
  claim every building: Int, storm: Int {
    @times_queued(building, storm)
      == (old self).times_queued(building, storm)
        + if result { times_included(piece, building, storm) } else { 0 }
  }

  (first, second) = piece.halves() else return false
  @waiting.push_front(second)
  @waiting.push_front(first)
  true
}

// Returns the next piece to order. It drops a hopeless pair, which the report then lists as a gap.
pub fn Backlog.next(edit self) -> Piece? {
  claim if result is some(piece) {
    piece.pair_count() <= @max_pairs and not @ran_out.rules_out(piece)
  }

  // What's returned has left the backlog, and nothing has been added to it.
  claim every building: Int, storm: Int {
    @times_queued(building, storm) + pieces.times_in_any(result, building, storm)
      <= (old self).times_queued(building, storm)
  }

  loop {
    invariant every building: Int, storm: Int {
      @times_queued(building, storm) <= (old self).times_queued(building, storm)
    }

    piece = try @waiting.pop_front()
    if piece.pair_count() <= @max_pairs and not @ran_out.rules_out(piece) { return piece }
    _ = @split(piece)
  }
}
