// The work folder, which keeps the ledger between runs. Each job has a file of its own in jobs/,
// which is replaced whole, so a crash leaves a job in its old state or in its new one.
// Beside jobs/, job-count.txt says how many jobs there are, so that even the newest is missed. It's
// only raised once their files are durable, so a crash can leave it too low, but never too high.
import io
import json
import ./ledger { Job, Ledger }

// No other run can open the folder until this is dropped.
pub unique type Folder { pub readonly path: Path, lock: io.Lock }

pub type Unusable =
  | in_use
  | missing_job(file: Text)
  | damaged_job(file: Text, reason: Text)
  | damaged_count

pub fn Unusable.message(self) -> Text {
  match self {
    :in_use => "another run is using the work folder"
    :missing_job(file) => "jobs/{file} is missing from the work folder, so restore it"
    :damaged_job(file, reason) => "jobs/{file} is damaged, so restore it: {reason}"
    :damaged_count => "job-count.txt is damaged, so restore it"
  }
}

fn count_file(path: Path) -> Path { "{path}/job-count.txt" }

pub fn open(path: Path) -> Folder {
  // If jobs/ has gone missing, an empty one would be in the way of moving it back.
  if not io.exists(count_file(path)) { io.make_folders("{path}/jobs") }
  lock = io.lock("{path}/", 0s) catch io.Error { reason: :busy, .. } { fail Unusable.in_use }
  Folder { path, lock }
}

fn file_name(number: Size) -> Text { "{(number + 1).zero_pad(6)}.json" }

fn is_job_file(name: Str) -> Bool {
  name.strip_suffix(".json") is some(digits) and digits.parse_digits(10) is not none
}

// The inverse of `file_name`.
fn job_number(name: Str) -> Size? {
  position = try (try name.strip_suffix(".json")).to_int()
  if position >= 1 and Size.of(position - 1) is some(number) and file_name(number) == name {
    return number
  }

  none
}

// A folder that has no jobs, or that an older version wrote, has no count.
fn Folder.job_count(self) -> Size {
  saved = io.read(count_file(@path)) catch io.Error { reason: :missing, .. } { return 0 }
  count = saved.trim().to_int() else fail Unusable.damaged_count
  Size.of(count) else fail Unusable.damaged_count
}

// This job's file has to be durable already.
fn Folder.count_job(self, number: Size) {
  if number >= @job_count() { io.save(count_file(@path), "{number + 1}\n") }
}

// Fails unless each of the first `count` jobs has its file. This runs before every start, and one
// listing is far quicker than asking after each file.
pub fn Folder.check_files(self, count: Size) {
  var is_there = List.filled(count, false)
  for name in io.list_names("{@path}/jobs") {
    if job_number(name) is some(number) and number < count { is_there[number] = true }
  }

  if is_there.find(false) is some(number) { fail Unusable.missing_job(file_name(number)) }
}

// A job that can't be read is never skipped, since its money would then be spent again.
pub fn Folder.load(self) -> Ledger {
  // The last run may have been killed before its last save was durable.
  io.sync(@path)
  var names = List<Text>()
  if io.exists("{@path}/jobs") {
    io.sync("{@path}/jobs")
    names = io.list_names("{@path}/jobs")
  }

  // This comes before any refusal, which the user might answer by deleting a file.
  if names.filter_map(name => job_number(name)).max() is some(newest) { @count_job(newest) }

  var jobs = List<Job>()
  for number in 0..max(@job_count(), names.count(name => is_job_file(name))) {
    file = file_name(number)
    saved = io.read("{@path}/jobs/{file}") catch io.Error { reason: :missing, .. } {
      fail Unusable.missing_job(file)
    }

    jobs.push(json.decode_saved<Job>(saved) catch e { fail Unusable.damaged_job(file, "{e}") })
  }

  Ledger.of(jobs)
}

pub fn Folder.save(self, number: Size, job: Job) {
  io.save("{@path}/jobs/{file_name(number)}", json.encode(job))
  @count_job(number)
}
