// Keeps a run's calls to the service within its time limits, and notes whether they get anywhere.
import system
import uuid
import ./folder { Folder }
import ./ledger { State, Work }
import ./service { Quote, Service, Trouble }
import ./timer { Timer }

pub type Caller {
  store: read Folder,
  api: read Service,
  timer: Timer,
  poll_every: Duration,
  has_advanced: Bool = false,  // In this round, a quote came or a job was seen to have started.
  warnings: Set<Text> = Set(),
}

pub fn Caller.new(store: Folder, api: Service, timer: Timer, poll_every: Duration) -> Caller {
  Caller { store, api, timer, poll_every }
}

pub fn new_job_id() -> Text { "{uuid.v4(Random.bytes(16))}" }

pub fn Caller.begin_round(edit self) { @has_advanced = false }

// Returns the service, for one call. A run that has lost its folder makes no more.
pub fn Caller.begin_call(edit self) -> Service {
  @store.check_place()
  @api.within(@timer.begin_call(Clock.monotonic()))
}

pub fn Caller.quote(edit self, id: Str, work: Work) -> Quote {
  quote = @begin_call().quote(id, work)
  @timer.note_answer()
  @note_progress()
  quote
}

// Takes note of what the service has said about a job.
pub fn Caller.note_state(edit self, state: State) {
  @timer.note_answer()
  if state is not :unconfirmed { @note_progress() }
}

fn Caller.note_progress(edit self) {
  @has_advanced = true
  @timer.note_progress()
}

// Logs a call that failed, so that the run can go on. Only a bad token is passed on.
pub fn Caller.tolerate(edit self, subject: Str, trouble: Trouble) {
  if trouble.is_denied { fail trouble }
  if not trouble.is_unanswered { @timer.note_answer() }
  warning = "{subject}: {trouble.message}"
  if @warnings.add(warning) { Log.line("will try again: {system.unquoted_line(warning)}") }
}

// Each of these two returns true if there's been no progress for all of the patience.
pub fn Caller.note_stall(edit self) -> Bool { @timer.note_stall(Clock.monotonic()) }

pub fn Caller.end_round(edit self) -> Bool { not @has_advanced and @note_stall() }

// Returns how long to sleep before the next round, or none if this is the last.
pub fn Caller.pause(self) -> Duration? { @timer.pause(Clock.monotonic(), @poll_every) }
