// One run: it orders the backlog, a few jobs at a time, and polls them until they've all ended.
import tasks
import uuid
import ./backlog { Backlog, MaxPairs }
import ./coverage
import ./folder { Folder }
import ./ledger { Ledger, State }
import ./money { Cents }
import ./pieces { Piece }
import ./report { Gap, Skipped }
import ./service { Service }
import ./study { Study }

pub type MaxJobs = Int where it >= 1

pub data Limits { budget: Cents, max_jobs: MaxJobs, max_pairs: MaxPairs, poll_every: Duration }

pub type Run {
  today: read Study,
  store: read Folder,
  api: read Service,
  limits: Limits,
  pub readonly books: Ledger,
  waiting: Backlog,
  open_jobs: List<Size>,
  first_new_job: Size,  // Jobs before this one were ordered by earlier runs.
  too_costly: List<(Piece, Cents)> = [],
  refused: List<Skipped> = [],
}

pub fn Run.new(today: Study, store: Folder, api: Service, limits: Limits) -> Run {
  books = store.load()
  waiting = backlog.of(coverage.of(today, books.jobs), limits.max_pairs)
  (open_jobs, first_new_job) = (books.open_jobs(), books.jobs.size)
  Run { today, store, api, limits, books, waiting, open_jobs, first_new_job }
}

pub fn Run.finish(edit self) {
  loop {
    for number in copy @open_jobs { @check_on(number) }
    @fill_slots()
    if @open_jobs.is_empty() or tasks.sleep(@limits.poll_every) is not :woke { return }
  }
}

fn Run.fill_slots(edit self) {
  while @open_jobs.size < @limits.max_jobs and @next_piece() is some(piece) { @order(piece) }
}

// A job may be billed less than its price, which can make room for a piece that didn't fit before.
fn Run.next_piece(edit self) -> Piece? {
  if @waiting.next() is some(piece) { return piece }
  at = try @too_costly.find_where(((_, price)) => @books.can_afford(price, @limits.budget))
  @too_costly.remove(at).0
}

fn Run.order(edit self, piece: Piece) {
  id = "{uuid.v4(Random.bytes(16))}"
  work = piece.work(@today)
  match @api.quote(id, work) {
    :price(price) => {
      number =
        @books.reserve(id, price, work, @limits.budget) else return @too_costly.push((piece, price))
      @open_jobs.push(number)
      @start(number)
    }
    :too_large => if not @waiting.split(piece) { @refuse(piece, "it's too large to send") }
    :refused(message) => @refuse(piece, message)
  }
}

fn Run.refuse(edit self, piece: Piece, message: Str) {
  @refused.push(Skipped { piece, gap: Gap { reason: :refused, detail: message } })
}

// Returns the pieces that the service quoted or refused, and that didn't become jobs.
pub fn Run.skipped(self) -> List<Skipped> {
  @refused + @too_costly.map(((piece, _)) => Skipped { piece, gap: Gap { reason: :over_budget } })
}

// Returns what the service asked for the pieces that the budget had no room for.
pub fn Run.unaffordable(self) -> i128 { @too_costly.sum(((_, price)) => i128(price)) }

// The job is saved first, so that its price stays held whatever happens to the call or to this run.
fn Run.start(edit self, number: Size) {
  @store.save(number, @books.jobs[number])
  @record(number, @api.start(@books.jobs[number].id, @books.jobs[number].work))
}

fn Run.check_on(edit self, number: Size) {
  @record(number, @api.poll(@books.jobs[number].id, @books.jobs[number].work))
  if @books.jobs[number].state is not :unconfirmed { return }

  // The study or the budget may have changed since this job was reserved. Only the service's word
  // that it's withdrawn releases its price, since a start may still be on its way.
  is_wanted = pieces.wholly_wanted(@books.jobs[number].work, @today) is not none
  if is_wanted and @books.committed <= @limits.budget {
    @start(number)
  } else {
    @record(number, @api.withdraw(@books.jobs[number].id, @books.jobs[number].work))
  }
}

fn Run.record(edit self, number: Size, take state: State) {
  if state == @books.jobs[number].state { return }
  @books.update(number, state)
  job = @books.jobs[number]
  @store.save(number, job)
  Log.line(
    "job {job.id} ({job.work.basin}, {job.work.buildings.size} by {job.work.storms.size}): {job.state.status()}"
  )

  :ended(_, outcome) = job.state else return
  @open_jobs.retain(other => other != number)
  match outcome {
    :done(_) => {}
    :out_of_memory => @waiting.take_back(job, @today)
    // A run doesn't repeat its own failures, which could use up the budget for nothing.
    :failed(_) | :withdrawn | :written_off => if number < @first_new_job {
      @waiting.take_back(job, @today)
    }
  }
}
