// The work folder, which keeps the ledger between runs. Each job has a file of its own in jobs/,
// which is replaced whole, so a crash leaves a job in its old state or in its new one.
// Beside jobs/, job-count.txt says how many jobs there are, so that even the newest is missed. It's
// only raised once their files are durable, so a crash can leave it too low, but never too high.
//
// The folder is displaced if it's moved, deleted or replaced while it's open. Its files are still
// the right ones to write, but the command then has to stop, and say why. What that takes depends
// on the call:
// - A call to the service can't be taken back, so it needs `check_place` just before it.
// - `open`, `load`, `save` and `check_files` need nothing, since they use `guard` themselves.
// - `make_folder`, `write`, `write_with` and `remove` are single steps, and check nothing. Other
//   modules put a whole task's steps inside one `while_in_place`, as main does for the report.
import file_details
import io
import json
import ./ledger { Job, Ledger }

// No other run can open the folder until this is dropped. Its files are reached through `top`,
// since `path` may come to lead elsewhere.
pub unique type Folder { path: Path, real_path: Text, top: io.Folder, lock: io.Lock }

pub type Unusable =
  | in_use
  | displaced
  | missing_job(file: Text)
  | damaged_job(file: Text, reason: Text)
  | damaged_count

pub fn Unusable.message(self) -> Text {
  match self {
    :in_use => "another run is using the work folder"
    :displaced => "the work folder was moved, deleted or replaced while it was in use"
    :missing_job(file) => "jobs/{file} is missing from the work folder, so restore it"
    :damaged_job(file, reason) => "jobs/{file} is damaged, so restore it: {reason}"
    :damaged_count => "job-count.txt is damaged, so restore it"
  }
}

const count_file = "job-count.txt"

pub fn open(path: Path) -> Folder {
  top = io.Folder.open_or_create(path)
  lock = top.lock(0s) catch io.Error { reason: :busy, .. } { fail Unusable.in_use }
  folder = Folder { path, real_path: io.real_path(path), top, lock }

  // If jobs/ has gone missing, an empty one would be in the way of moving it back.
  folder.guard(() => if not folder.top.exists(count_file) { folder.make_folder("jobs") })
  folder
}

// Fails if the folder is displaced by the time that `work` ends. That outranks any failure of
// `work`, since a deleted folder would otherwise be reported as a missing job or a failed write.
fn Folder.guard<T, E>(self, work: fn() -> T fails E) -> T {
  answer = work() catch e {
    @check_place()
    fail e
  }

  @check_place()
  answer
}

// A path such as "." follows its folder when that's moved, so the real path is compared too. While
// a folder is open, no other can be given its identity, even if it's deleted.
fn Folder.is_in_place(self) -> Bool {
  real_path = io.real_path(@path) catch io.Error { reason: :missing, .. } { return false }
  real_path == @real_path
    and @top.stat() is some(opened)
    and io.stat(@path) is some(named)
    and named.is_same_file(opened)
}

pub fn Folder.check_place(self) {
  if not @is_in_place() { fail Unusable.displaced }
}

// Like `guard`, but `work` isn't even begun if the folder is already displaced.
pub fn Folder.while_in_place<T, E>(self, work: fn() -> T fails E) -> T {
  @check_place()
  @guard(work)
}

// An io.Folder follows no link, but the user may have one from one place in the folder to another.
// This returns the name that such links lead to. When in doubt it returns `name`, which is always
// safe: `top` then refuses it if it has a link, and fails with the real reason if anything is
// wrong.
fn Folder.follow_links(self, name: Str, last: file_details.LastLink = :follow) -> Text {
  // Links can only be looked up by way of `path`, so this also fails once the folder has been
  // moved. A job's outcome still has to be saved then.
  found = file_details.resolve_inside_text(@path, name, last) catch _ { return name }
  if found == name { return name }

  // If another folder has taken the path, those were its links, and say nothing about ours.
  if @is_in_place() { found } else { name }
}

// Each of these takes a name that's relative to the folder.
pub fn Folder.make_folder(self, name: Str) { @top.make_folders(@follow_links(name)) }

pub fn Folder.write(self, name: Str, text: Str) {
  claim if succeeds {
    any io.Folder.save(_, _, saved, _, _) returned _ { saved == text.bytes }
  }

  claim io.Folder.save.calls.size <= 1

  @top.save(@follow_links(name), text)
}

pub fn Folder.write_with(self, name: Str, fill: fn(fn([u8]) fails io.Error) fails io.Error) {
  @top.save_with(@follow_links(name), fill: fill)
}

pub fn Folder.remove(self, name: Str) { @top.remove(@follow_links(name, :keep_link)) }

fn file_name(number: Size) -> Text { "{(number + 1).zero_pad(6)}.json" }

// What a file in jobs/ is, going by its name.
type Entry =
  | job(number: Size)  // It has just the name that `file_name` gives.
  | misnamed           // It's like 2.json, so it may be a job's file that was renamed.
  | other

fn entry_named(name: Str) -> Entry {
  digits = name.strip_suffix(".json") else return :other
  position = digits.parse_digits(10) else return :other
  number = Size.of(position - 1) else return :misnamed
  if file_name(number) == name { :job(number) } else { :misnamed }
}

// A folder that has no jobs, or that an older version wrote, has no count.
fn Folder.job_count(self) -> Size {
  saved = @top.read(@follow_links(count_file)) catch io.Error { reason: :missing, .. } { return 0 }
  count = saved.trim().to_int() else fail Unusable.damaged_count
  Size.of(count) else fail Unusable.damaged_count
}

// This job's file has to be durable already.
fn Folder.count_job(self, number: Size) {
  if number >= @job_count() { @write(count_file, "{number + 1}\n") }
}

// Fails unless each of the first `count` jobs has its file. This runs before every start, and one
// listing is far quicker than asking after each file.
pub fn Folder.check_files(self, count: Size) {
  var is_there = List.filled(count, false)
  for name in @guard(() => @top.list_names(@follow_links("jobs"))) {
    if entry_named(name) is :job(number) and number < count { is_there[number] = true }
  }

  if is_there.find(false) is some(number) { fail Unusable.missing_job(file_name(number)) }
}

pub fn Folder.load(self) -> Ledger { Ledger.of(@guard(() => @read_jobs())) }

// Returns how many jobs there should be, and brings job-count.txt up to date.
fn Folder.take_stock(self) -> Size {
  // The last run may have been killed before its last save was durable.
  @top.sync()
  jobs_folder = @follow_links("jobs")
  var names = List<Text>()
  if @top.exists(jobs_folder) {
    @top.sync(jobs_folder)
    names = @top.list_names(jobs_folder)
  }

  // This comes before any refusal, which the user might answer by deleting a file.
  entries = names.map(name => entry_named(name))
  numbers = entries.filter_map(entry => if entry is :job(number) { number } else { none })
  if numbers.max() is some(newest) { @count_job(newest) }

  // A misnamed file counts as one more job, so that renaming a job's file can't hide it even in a
  // folder with no count. But it may be a stray, so it never raises the count that's saved.
  max(@job_count(), entries.count(entry => entry is not :other))
}

// A job that can't be read is never skipped, since its money would then be spent again.
fn Folder.read_jobs(self) -> List<Job> {
  var jobs = List<Job>()
  for number in 0..@take_stock() {
    file = file_name(number)
    saved = @top.read(@follow_links("jobs/{file}")) catch io.Error { reason: :missing, .. } {
      fail Unusable.missing_job(file)
    }

    jobs.push(json.decode_saved<Job>(saved) catch e { fail Unusable.damaged_job(file, "{e}") })
  }

  jobs
}

// Even if the folder has just been moved, it keeps what became of the job that it ordered.
pub fn Folder.save(self, number: Size, job: Job) {
  @guard(() => {
    @write("jobs/{file_name(number)}", json.encode(job))
    @count_job(number)
  })
}
