// The pieces that a run has yet to order. Nothing here is saved: each run works them out again from
// the ledger and today's study.
import ./coverage { Coverage }
import ./ledger { Job }
import ./pieces { Piece, TooLarge }
import ./study { Study }

pub type MaxPairs = Int where it >= 1

pub type Backlog { waiting: Deque<Piece>, too_large: TooLarge, max_pairs: MaxPairs }

// Puts the buildings of a basin together if they lack the same storms.
fn remainder(known: Coverage) -> Deque<Piece> {
  var groups = Map<(Text, List<Size>), List<Size>>()
  for at, building in known.study.buildings.list {
    var storms = List<Size>()
    for storm, cell in known.row(at) {
      if not cell.is_covered() { storms.push(storm) }
    }

    if not storms.is_empty() { groups.get_or_insert((building.basin, storms), []).push(at) }
  }

  var found = Deque<Piece>()
  for (_, storms), buildings in groups { found.push_back(Piece { buildings, storms }) }
  found
}

pub fn of(known: Coverage, max_pairs: MaxPairs) -> Backlog {
  var backlog = Backlog { waiting: remainder(known), too_large: TooLarge.new(), max_pairs }
  for job in known.jobs { backlog.learn_from(job, known.study) }
  backlog
}

// Remembers a job if it ran out of memory, so that it's never ordered again.
pub fn Backlog.learn_from(edit self, job: Job, today: Study) {
  if job.state is :ended(_, :out_of_memory)
      and pieces.wholly_wanted(job.work, today) is some(piece) {
    @too_large.add(piece)
  }
}

// Takes back what today's study still wants of a job that ended with no losses.
pub fn Backlog.take_back(edit self, job: Job, today: Study) {
  if pieces.wanted_part(job.work, today) is some(piece) { @waiting.push_front(piece) }
}

// Puts a piece back, and sends its whole basin to the end, in case the trouble is with that basin.
pub fn Backlog.postpone(edit self, piece: Piece, today: Study) {
  basin = piece.basin(today)
  others = @waiting.filter(other => other.basin(today) == basin)
  @waiting.retain(other => other.basin(today) != basin)
  for other in others { @waiting.push_back(other) }
  @waiting.push_back(piece)
}

// Queues the halves of a piece, and returns false if it's a single pair.
pub fn Backlog.split(edit self, piece: Piece) -> Bool {
  (first, second) = piece.halves() else return false
  @waiting.push_front(second)
  @waiting.push_front(first)
  true
}

// Returns the next piece to order. It drops a single pair that has run out of memory, which the
// report then lists as too large.
pub fn Backlog.next(edit self) -> Piece? {
  claim if result is some(piece) {
    piece.pair_count() <= @max_pairs and not @too_large.rules_out(piece)
  }

  loop {
    piece = try @waiting.pop_front()
    if piece.pair_count() <= @max_pairs and not @too_large.rules_out(piece) { return piece }
    _ = @split(piece)
  }
}
