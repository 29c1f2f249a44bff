// Decides how long a run may go on, from --wait, --patience and how the service has been doing.
// A service that answers always gets a whole round, so only silence can cut one short.

const call_limit = 60s  // for all of a call's attempts together

// How long a silence may last once a limit has passed. That's enough for two calls to hang, as one
// job and one quote may, and for others to show that the service is up. The rest of the 150 seconds
// that a run may take is left for the report.
const grace = 135s

pub type Timer {
  wait_ends: MonotonicTime?,
  patience: Duration,
  stalled_since: MonotonicTime? = none,  // the first stall that no progress has followed
  silent_since: MonotonicTime? = none,   // the start of the first call that no answer has followed
}

// The limit that passed first.
pub type OutOfTime = wait | patience

pub fn Timer.new(now: MonotonicTime, wait: Duration?, patience: Duration) -> Timer {
  Timer { wait_ends: wait.map(length => now + length), patience }
}

// An error is an answer too.
pub fn Timer.note_answer(edit self) { @silent_since = none }

pub fn Timer.note_progress(edit self) { @stalled_since = none }

// Returns true if there's been no progress for all of the patience.
pub fn Timer.note_stall(edit self, now: MonotonicTime) -> Bool {
  since = @stalled_since else now
  @stalled_since = since
  now - since >= @patience
}

fn Timer.first_limit(self, silent_since: MonotonicTime) -> (OutOfTime, MonotonicTime) {
  patience_ends = min(silent_since, @stalled_since else silent_since) + @patience
  if @wait_ends is some(wait_ends) and wait_ends <= patience_ends { return (:wait, wait_ends) }
  (:patience, patience_ends)
}

// Returns how long the next call may take, or fails if the run has to end.
pub fn Timer.begin_call(edit self, now: MonotonicTime) -> Duration {
  // No call outlasts either limit by 150 seconds of silence.
  claim if succeeds and @silent_since is some(began) {
    now - began - max(@patience, 0s) + result < 150s
      and if @wait_ends is some(wait_ends) { now - max(began, wait_ends) + result < 150s }
  }

  // One call that hangs costs the next none of its time.
  claim @silent_since == (old @silent_since else now)
  claim if now - (old @silent_since else now) <= 70s { succeeds and result == 60s }

  since = @silent_since else now
  @silent_since = since
  (limit, passes_at) = @first_limit(since)
  time_left = grace - (now - max(since, passes_at))
  if time_left >= call_limit { return call_limit }
  if time_left < 1s { fail limit }

  // Half is kept back, in case this call hangs too.
  time_left / 2
}

// Returns how long to sleep before the next round, or none if that would pass the wait.
pub fn Timer.pause(self, now: MonotonicTime, poll_every: Duration) -> Duration? {
  if @wait_ends is some(wait_ends) and now + poll_every > wait_ends { return none }

  // A silent service gets its last try when the limit passes, even if no round is due yet.
  since = @silent_since else return poll_every
  min(poll_every, max(@first_limit(since).1 - now, 1s))
}
