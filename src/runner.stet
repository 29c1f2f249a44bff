// One run: it orders the backlog, a few jobs at a time, and polls them until they've all ended.
import tasks
import ./backlog { Backlog, MaxPairs, times_unbought }
import ./caller { Caller, new_job_id }
import ./coverage
import ./folder { Folder }
import ./ledger { Job, Ledger, State, Work }
import ./money { Cents }
import ./pieces { Piece }
import ./report { Skipped }
import ./searches { Searches, unsendable_message }
import ./service { Service, Trouble }
import ./study { Study }
import ./timer { OutOfTime, Timer }

pub type MaxJobs = Int where it >= 1

pub data Limits {
  budget: Cents,
  max_jobs: MaxJobs,
  max_pairs: MaxPairs,
  poll_every: Duration,
  patience: Duration,
  wait: Duration?,
}

pub type Run {
  today: read Study,
  store: read Folder,
  limits: Limits,
  calls: Caller,
  searches: Searches,
  pub readonly books: Ledger,
  waiting: Backlog,
  open_jobs: List<Size>,
  first_new_job: Size,  // Jobs before this one were ordered by earlier runs.
  too_costly: List<(Piece, Cents)> = [],
  refused: List<Skipped> = [],
  pub readonly problems: List<Text> = [],  // What the user has to take up with the service.
}
  // A pair that's bought isn't waiting to be ordered, and no pair is waiting twice.
  claim every building: Int, storm: Int {
    times_waiting(@waiting, @too_costly, building, storm)
      <= times_unbought(@books.jobs, @today, building, storm)
  }
  // So this run's own open jobs overlap no other.
  claim every number, job in @books.jobs {
    if number >= @first_new_job and job.is_open() { ledger.buys_nothing_twice(@books.jobs, number) }
  }
  // A run never forgets a bill above its price, and never changes the user's limits.
  claim every method { @books.unaccepted_bills >= old @books.unaccepted_bills }
  claim every method { identical(@limits, old @limits) }

spec fn times_waiting(
  waiting: Backlog,
  too_costly: [(Piece, Cents)],
  building: Int,
  storm: Int,
) -> Int {
  waiting.times_queued(building, storm)
    + too_costly.sum(((piece, _)) => pieces.times_included(piece, building, storm))
}

// Says that none of a piece's pairs is bought, or is waiting to be ordered in another piece.
spec fn Run.still_needs(self, piece: Piece) -> Bool {
  every building: Int, storm: Int {
    times_waiting(@waiting, @too_costly, building, storm)
        + pieces.times_included(piece, building, storm)
      <= times_unbought(@books.jobs, @today, building, storm)
  }
}

pub fn Run.new(today: Study, store: Folder, api: Service, limits: Limits) -> Run {
  books = store.load()
  waiting = backlog.of(coverage.of(today, books.jobs), limits.max_pairs)
  (open_jobs, first_new_job) = (books.open_jobs(), books.jobs.size)
  clock = Timer(Clock.monotonic(), limits.wait, limits.patience)
  calls = Caller(store, api, clock, limits.poll_every)
  Run {
    today,
    store,
    limits,
    calls,
    searches: Searches(today),
    books,
    waiting,
    open_jobs,
    first_new_job,
  }
}

// Works until nothing is left to do, or it's time to stop. Jobs that are still open keep their
// prices held, and the next run takes them up.
pub fn Run.finish(edit self) {
  loop {
    @calls.begin_round()
    is_finished = @make_round() catch e {
      return match e {
        Trouble(denial) => @give_up("check FLOOD_TOKEN: {denial.message}")
        OutOfTime(limit) => if limit is :patience { @lose_patience() }
        else => fail e
      }
    }

    if is_finished { return }
    if @calls.end_round() { return @lose_patience() }

    pause = @calls.pause() else return
    if tasks.sleep(pause) is not :woke { return }
  }
}

fn Run.give_up(edit self, take message: Text) { @problems.push(message) }

fn Run.lose_patience(edit self) {
  @give_up("gave up after {@limits.patience} with no progress")
}

// Polls each open job, and fills the free slots. A call that fails is made again in the next round.
// Returns true if nothing is left to do.
fn Run.make_round(edit self) -> Bool {
  for number in copy @open_jobs {
    @check_on(number) catch Trouble(trouble) {
      @calls.tolerate("job {@books.jobs[number].id}", trouble)
    }
  }

  @waiting.resume()
  while @may_order() and @open_jobs.size < @limits.max_jobs and @next_piece() is some(piece) {
    ordered = @reserve(piece) catch Trouble(trouble) {
      @waiting.postpone(piece, @today)
      @calls.tolerate("a quote for {piece.basin(@today)}", trouble)

      // The trouble may be with this piece alone, so the others still get their turn.
      if trouble.is_unreachable or @calls.note_stall() { return false }
      continue
    }

    number = ordered else continue
    @start(number) catch Trouble(trouble) {
      @calls.tolerate("job {@books.jobs[number].id}", trouble)
    }
  }

  @open_jobs.is_empty() and not @waiting.has_postponed()
}

// Once the service has billed more than a price, its prices no longer protect the budget. Only
// the user can decide to go on.
fn Run.may_order(self) -> Bool { @books.unaccepted_bills == 0 }

// A job may be billed less than its price, which can make room for a piece that didn't fit before.
fn Run.next_piece(edit self) -> Piece? {
  claim if result is some(piece) { @still_needs(piece) }

  if @waiting.next() is some(piece) { return piece }
  at = try @too_costly.find_where(((_, price)) => @books.can_afford(price, @limits.budget))
  @too_costly.remove(at).0
}

// Gets a price for the piece, and returns the number of its job if the budget has room for it.
fn Run.reserve(edit self, piece: Piece) -> Size? {
  proved require @still_needs(piece)
  claim if fails { @still_needs(piece) }
  claim if succeeds and result is some(number) {
    ledger.buys_nothing_twice(@books.jobs, number)
      and @books.jobs[number].is_open()
      and ledger.worst_case(@books.jobs) <= @limits.budget
  }

  // What's set aside is the price that the service gave for this very job.
  claim before Ledger.reserve(_, held_id, held_price, held_work, _) {
    last Service.quote(_, quoted_id, quoted_work) returned :price(quoted_price)
      and (held_id == quoted_id and held_price == quoted_price and held_work == quoted_work)
  }

  claim @books.unaccepted_bills == old @books.unaccepted_bills

  if @searches.earlier_refusal(piece) is some(message) {
    @leave_out_refused_rows(piece, message)
    return none
  }

  id = new_job_id()
  work = piece.work(@today)
  proof unbought_work_is_new(work, piece, @books.jobs, @today)
  match @calls.quote(id, work) {
    :price(price) => {
      if @books.reserve(id, price, work, @limits.budget) is some(number) {
        @open_jobs.push(number)
        return number
      }

      @too_costly.push((piece, price))
    }
    :unsendable => @cut_for_size(piece)
    :refused(message) => @leave_out_refused_rows(piece, message)
  }

  none
}

// Queues the two parts of a piece that's too large to send, or makes a gap of it if no pair can be.
fn Run.cut_for_size(edit self, piece: Piece) {
  proved require @still_needs(piece)
  claim if fails { @still_needs(piece) }
  claim Service.start never called
  claim identical(@books, old @books)

  (first, second) = @searches.cut(piece, edit @calls) else return @refuse(piece, unsendable_message)
  @waiting.put_first(second)
  @waiting.put_first(first)
}

// Makes gaps of the rows that get a piece refused, and queues the rest of it as one piece.
fn Run.leave_out_refused_rows(edit self, piece: Piece, message: Str) {
  proved require @still_needs(piece)
  claim if fails { @still_needs(piece) }

  // Looking for them never spends money, or even sets any aside.
  claim Service.start never called
  claim identical(@books, old @books)

  blame = @searches.blame(piece, message, edit @calls)
  for (refused, reason) in blame.refused_parts(piece) { @refuse(refused, reason) }
  if blame.rest_of(piece) is some(rest) { @waiting.put_first(rest) }
}

// Goes from positions in today's study to the descriptions that the ledger holds.
proof fn unbought_work_is_new(work: Work, piece: Piece, jobs: [Job], today: Study) {
  require piece.is_described_by(work, today)
  require every building: Int, storm: Int {
    pieces.times_included(piece, building, storm) <= times_unbought(jobs, today, building, storm)
  }

  claim every job in jobs {
    if job.state is :unconfirmed | :running | :ended(_, :done(_)) {
      not ledger.share_a_pair(job.work, work)
    }
  }

  claim every building: Int, storm: Int {
    coverage.has_pair(work, today, building, storm)
      == (pieces.times_included(piece, building, storm) > 0)
  }

  prove every building in piece.buildings {
    every storm in piece.storms {
      pieces.times_included(piece, building, storm) > 0
        and not coverage.is_bought(jobs, today, building, storm)
    }
  }
}

fn Run.refuse(edit self, piece: Piece, message: Str) {
  @refused.push(Skipped.refused(piece, message))
}

// Returns the pieces that the service quoted or refused, and that didn't become jobs.
pub fn Run.skipped(self) -> List<Skipped> {
  @refused + @too_costly.map(((piece, price)) => Skipped.over_budget(piece, price))
}

// The job is saved first, so that its price stays held whatever happens to the call or to this run.
fn start_job(api: Service, store: Folder, books: Ledger, number: Size, budget: Cents) -> State {
  require number < books.jobs.size
  proved require books.jobs[number].is_open() and ledger.worst_case(books.jobs) <= budget
  proved require ledger.buys_nothing_twice(books.jobs, number)
  proved require ledger.all_bills_are_agreed(books.jobs)
  claim before Service.start(_, id, _, _) {
    id == books.jobs[number].id
      and last Folder.save(_, saved_number, saved) returned _
      and saved_number == number
      and saved == books.jobs[number]
  }

  // Even a file that goes missing during a run stops the spending.
  claim before Service.start(_, _, _, _) {
    last Folder.check_files(_, count) returned _ and count == books.jobs.size
  }

  job = books.jobs[number]
  store.save(number, job)
  store.check_files(books.jobs.size)
  api.start(job.id, job.work, () => store.check_place())
}

fn Run.start(edit self, number: Size) {
  require number < @books.jobs.size
  proved require @books.jobs[number].is_open() and ledger.worst_case(@books.jobs) <= @limits.budget
  proved require ledger.buys_nothing_twice(@books.jobs, number)
  proved require ledger.all_bills_are_agreed(@books.jobs)

  api = @calls.begin_call()
  @record(number, start_job(api, @store, @books, number, @limits.budget))
}

// This run's own jobs never overlap another. But an earlier job's file may have been restored from
// a backup, and say that it's open though it ended and its pairs were ordered again.
fn Run.is_sole_buyer(self, number: Size) -> Bool {
  number >= @first_new_job or @books.is_sole_buyer(number)
}

fn Run.check_on(edit self, number: Size) {
  @record(number, @calls.begin_call().poll(@books.jobs[number].id, @books.jobs[number].work))
  if @books.jobs[number].state is not :unconfirmed { return }

  // The study or the budget may have changed since this job was reserved. Only the service's word
  // that it's withdrawn releases its price, since a start may still be on its way.
  is_wanted = pieces.wholly_wanted(@books.jobs[number].work, @today) is some(piece)
    and not @waiting.would_run_out(piece)
  if is_wanted and @may_order() and @books.committed <= @limits.budget and @is_sole_buyer(number) {
    @start(number)
  } else {
    @record(number, @calls.begin_call().withdraw(@books.jobs[number].id, @books.jobs[number].work))
  }
}

fn Run.record(edit self, number: Size, take state: State) {
  // However a job ends, a bill above its price is noticed.
  claim if succeeds and (old @books).jobs[number].is_open() and old state is :ended(bill, _) {
    bill <= (old @books).jobs[number].price or not ledger.all_bills_are_agreed(@books.jobs)
  }

  @calls.note_state(state)
  if state == @books.jobs[number].state { return }

  // allow(slow-guard): it counts a job's rows once, which is far less work than saving them.
  @books.update(number, state)
  job = @books.jobs[number]
  @store.save(number, job)
  Log.line(
    "job {job.id} ({job.work.basin}, {job.work.buildings.size} by {job.work.storms.size}): {job.state.status()}"
  )

  :ended(_, outcome) = job.state else return
  @open_jobs.retain(other => other != number)
  @waiting.learn_from(job, @today)
  should_order_again = match outcome {
    :done(_) => false
    :out_of_memory => true
    // A run doesn't repeat its own failures, which could use up the budget for nothing.
    :failed(_) | :withdrawn | :written_off => number < @first_new_job
  }

  if should_order_again and @is_sole_buyer(number) { @waiting.take_back(job, @today) }
}
