// The work folder, which keeps the ledger between runs. Each job has a file of its own in jobs/,
// which is replaced whole, so a crash leaves a job in its old state or in its new one.
import io
import json
import ./ledger { Job, Ledger }

// No other run can open the folder until this is dropped.
pub unique type Folder { pub readonly path: Path, lock: io.Lock }

pub type Unusable = in_use | missing_job(file: Text) | damaged_job(file: Text, reason: Text)

pub fn Unusable.message(self) -> Text {
  match self {
    :in_use => "another run is using the work folder"
    :missing_job(file) => "jobs/{file} is missing from the work folder, so restore it"
    :damaged_job(file, reason) => "jobs/{file} is damaged, so restore it: {reason}"
  }
}

pub fn open(path: Path) -> Folder {
  io.make_folders("{path}/jobs")
  lock = io.lock("{path}/", 0s) catch io.Error { reason: :busy, .. } { fail Unusable.in_use }
  Folder { path, lock }
}

fn file_name(number: Size) -> Text { "{(number + 1).zero_pad(6)}.json" }

fn is_job_file(name: Str) -> Bool {
  name.strip_suffix(".json") is some(digits) and digits.parse_digits(10) is not none
}

// A job that can't be read is never skipped, since its money would then be spent again.
pub fn Folder.load(self) -> Ledger {
  // The last run may have been killed before its last save was durable.
  io.sync("{@path}/jobs")

  count = io.list_names("{@path}/jobs").count(name => is_job_file(name))
  var jobs = List<Job>()
  for number in 0..count {
    file = file_name(number)
    saved = io.read("{@path}/jobs/{file}") catch io.Error { reason: :missing, .. } {
      fail Unusable.missing_job(file)
    }

    jobs.push(json.decode_saved<Job>(saved) catch e { fail Unusable.damaged_job(file, "{e}") })
  }

  Ledger.of(jobs)
}

pub fn Folder.save(self, number: Size, job: Job) {
  io.save("{@path}/jobs/{file_name(number)}", json.encode(job))
}
