// Every job that was ever ordered from a work folder, and the money that's committed to them.
import json { Json }
import ./money { Cents }

// All that a job's losses depend on. The lists hold descriptions (see study.Item).
pub data Work { model: Text, basin: Text, buildings: List<Text>, storms: List<Text> }

// `losses` has a row for each building of the work, with a loss for each storm.
pub type Outcome =
  | done(losses: List<List<Cents>>)
  | out_of_memory
  | failed(message: Text)
  | withdrawn    // It never started, and now it never can.
  | written_off  // The user gave up on learning how it ended.

pub type State =
  | unconfirmed  // The service may or may not have been told to start it.
  | running
  | ended(charged: Cents, outcome: Outcome)

pub table State.status(self) -> Str {
  :unconfirmed              => "outcome_unknown"
  :running                  => "running"
  :ended(_, :done(_))       => "done"
  :ended(_, :out_of_memory) => "out_of_memory"
  :ended(_, :failed(_))     => "failed"
  :ended(_, :withdrawn)     => "withdrawn"
  :ended(_, :written_off)   => "written_off"
}

pub data Job { id: Text, price: Cents, work: Work, state: State, accepted_bill: Cents? = none }
  where fits(state, work), "the losses don't match the job's buildings and storms",
    accepted_bill is none or state is :ended(_, _), "an open job has no bill to accept"

pub Job is Json { is_saved = true }

pub fn fits(state: State, work: Work) -> Bool {
  :ended(_, :done(losses)) = state else return true
  losses.size == work.buildings.size and losses.all(row => row.size == work.storms.size)
}

pub fn Work.pair_count(self) -> Int { @buildings.size * @storms.size }

pub fn Job.is_open(self) -> Bool { @state is not :ended(_, _) }

// Ordering one of a live job's pairs again would pay for it twice.
fn Job.is_live(self) -> Bool { @state is :unconfirmed | :running | :ended(_, :done(_)) }

// A single pair that ran out of memory is hopeless. It can't be split, so there's no point in
// ordering it again.
pub fn Job.is_hopeless(self) -> Bool {
  @state is :ended(_, :out_of_memory) and @work.pair_count() == 1
}

pub fn Job.charged(self) -> Cents {
  if @state is :ended(charged, _) { charged } else { 0 }
}

// Until a job has ended, it may cost its full price.
pub fn Job.held(self) -> Cents {
  if @is_open() { @price } else { 0 }
}

pub fn Job.has_unaccepted_bill(self) -> Bool {
  @charged() > @price and @accepted_bill != @charged()
}

// The most that these jobs can cost, if the service keeps to its prices.
pub spec fn worst_case(jobs: [Job]) -> Int {
  jobs.sum(job => match job.state {
    :unconfirmed | :running => job.price
    :ended(charged, _) => charged
  })
}

// Says that each bill is within its price or was accepted, whichever run ordered the job and
// however it ended.
pub spec fn all_bills_are_agreed(jobs: [Job]) -> Bool {
  every job in jobs {
    if job.state is :ended(bill, _) { bill <= job.price or job.accepted_bill == bill }
  }
}

pub spec fn share_a_pair(one: Work, another: Work) -> Bool {
  one.model == another.model
    and (any building in one.buildings {
      any other in another.buildings { other == building }
    })
    and (any storm in one.storms {
      any other in another.storms { other == storm }
    })
}

// Says that no other job has computed any of this job's pairs, or is still open and may yet.
pub spec fn buys_nothing_twice(jobs: [Job], number: Int) -> Bool {
  0 <= number < jobs.size and every other, job in jobs {
    if other != number and job.state is :unconfirmed | :running | :ended(_, :done(_)) {
      not share_a_pair(job.work, jobs[number].work)
    }
  }
}

// A job's number is its position in `jobs`, and never changes.
pub type Ledger {
  pub readonly jobs: List<Job> = [],
  pub readonly committed: i128 = 0,
  pub readonly unaccepted_bills: Int = 0,
}
  claim @committed == worst_case(@jobs)
  claim @unaccepted_bills == @jobs.count(job => job.has_unaccepted_bill())
  claim (@unaccepted_bills == 0) == all_bills_are_agreed(@jobs)

pub fn Ledger.of(take jobs: List<Job>) -> Ledger {
  claim result.jobs == old jobs

  committed = jobs.sum(job => i128(job.charged() + job.held()))
  unaccepted_bills = jobs.count(job => job.has_unaccepted_bill())
  Ledger { jobs, committed, unaccepted_bills }
}

pub fn Ledger.can_afford(self, price: Cents, budget: Cents) -> Bool { @committed + price <= budget }

// Sets the price aside for a new job, and returns its number, or none if the budget lacks the room.
pub fn Ledger.reserve(
  edit self,
  take id: Text,
  price: Cents,
  take work: Work,
  budget: Cents,
) -> Size? {
  claim (result is not none) == (worst_case(old @jobs) + price <= budget)
  claim if result is none { @jobs == old @jobs }
  claim if result is some(number) {
    number == (old @jobs).size
      and @jobs == old @jobs + [Job { id: old id, price, work: old work, state: :unconfirmed }]
      and worst_case(@jobs) <= budget
  }

  if not @can_afford(price, budget) { return none }
  number = @jobs.size
  @jobs.push(Job { id, price, work, state: :unconfirmed })
  @committed += price
  number
}

// Records what became of an open job.
pub fn Ledger.update(edit self, number: Size, take state: State) {
  require number < @jobs.size
  require @jobs[number].is_open(), fits(state, @jobs[number].work)
  claim @jobs.size == (old @jobs).size
  claim @jobs[number] == Job { ..(old @jobs)[number], state: old state }
  claim every other in 0..@jobs.size { other == number or @jobs[other] == (old @jobs)[other] }

  // Only a bill above the agreed price can add to what's committed.
  claim if @jobs[number].charged() <= @jobs[number].price {
    worst_case(@jobs) <= worst_case(old @jobs)
  }

  edit job = @jobs[number]
  @committed -= job.price
  job.state = state
  @committed += job.charged() + job.held()
  if job.has_unaccepted_bill() { @unaccepted_bills += 1 }
}

// Why the job with this id can't be written off, or have its bill accepted.
pub type CantAmend = no_such_job(Text) | has_ended(Text) | is_open(Text) | within_price(Text)

pub fn CantAmend.message(self) -> Text {
  match self {
    :no_such_job(id) => "there's no job {id}"
    :has_ended(id) => "job {id} has already ended"
    :is_open(id) => "job {id} is still open, so it has no bill"
    :within_price(id) => "job {id} was billed no more than its price"
  }
}

// Ends an open job at its full price, since nothing says that it cost less. Returns its number.
pub fn Ledger.write_off(edit self, id: Str) -> Size {
  claim worst_case(@jobs) == worst_case(old @jobs)

  number = @jobs.find_where(job => job.id == id) else fail CantAmend.no_such_job(id)
  if not @jobs[number].is_open() { fail CantAmend.has_ended(id) }
  price = @jobs[number].price
  @update(number, :ended(price, :written_off))
  number
}

// Accepts a bill that's above its price, and returns the number of its job.
pub fn Ledger.accept_bill(edit self, id: Str) -> Size {
  claim if fails { @jobs == old @jobs }
  claim if succeeds {
    @jobs.size == (old @jobs).size
      and result < @jobs.size
      and @jobs[result].id == id
      and @jobs[result] == Job { ..(old @jobs)[result], accepted_bill: @jobs[result].charged() }
      and every other in 0..@jobs.size { other == result or @jobs[other] == (old @jobs)[other] }
  }

  number = @jobs.find_where(job => job.id == id) else fail CantAmend.no_such_job(id)
  edit job = @jobs[number]
  :ended(bill, _) = job.state else fail CantAmend.is_open(id)
  if bill <= job.price { fail CantAmend.within_price(id) }
  if job.has_unaccepted_bill() { @unaccepted_bills -= 1 }
  job.accepted_bill = bill
  number
}

// Returns false if any of this job's pairs is in another job that's open or done. It reads the
// whole ledger.
pub fn Ledger.is_sole_buyer(self, number: Size) -> Bool {
  require number < @jobs.size
  claim result == buys_nothing_twice(@jobs, number)

  work = @jobs[number].work
  (buildings, storms) = (Set.of(work.buildings), Set.of(work.storms))
  for other, job in @jobs {
    if other != number
        and job.is_live()
        and job.work.model == work.model
        and job.work.buildings.any(building => buildings.has(building))
        and job.work.storms.any(storm => storms.has(storm)) {
      return false
    }
  }

  true
}

pub fn Ledger.open_jobs(self) -> List<Size> {
  var open = List<Size>()
  for number, job in @jobs {
    if job.is_open() { open.push(number) }
  }

  open
}
