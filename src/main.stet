// flood: buys flood losses from a computing service, in pieces. README.md says how to use it.
import cli
import client
import io
import system
import ./annual { Basis }
import ./backlog
import ./coverage
import ./folder { Folder }
import ./ignoring { Ignored }
import ./ledger { Job, Ledger }
import ./money
import ./periods
import ./rates
import ./report
import ./runner { Run }
import ./service
import ./study { Study }

// Money is only spent by way of the two functions that require it to be safe to start a job.
claim never uses service.Service.start except [runner.start_job]
claim never uses runner.start_job except [runner.Run.start]

// A name may come to mean another folder, so nothing is changed except through one that's open.
claim never uses files except [
  files.read,
  io.Folder.open_or_create,
  io.Folder.lock,
  io.Folder.make_folders,
  io.Folder.save,
  io.Folder.save_with,
  io.Folder.remove,
  io.Folder.sync,
]

// Only the user can accept a bill.
claim never uses ledger.Ledger.accept_bill except [accept_bill]

// Buys the loss to each building in each storm, and adds the losses up.
data Options {
  dir: cli.File,  // the work folder, which keeps the jobs and the report
  command: Command,
}

type Command =
  // buy what's missing, and report
  | run(buildings: cli.File, storms: cli.File, ModelOption, RunOptions, InputOptions)
  // report on what's been bought
  | report(buildings: cli.File, storms: cli.File, ModelOption, InputOptions)
  | write_off(job: Text)    // stop waiting for a job, and count its full price as spent
  | accept_bill(job: Text)  // accept a bill above its price, so that ordering can go on

type Model = Text where not it.is_blank(), "can't be blank"

type Interval = Duration where it > 0s, "has to be more than 0s"

// This is apart from the other inputs so that --help lists it first, beside --budget.
data ModelOption {
  model: Model,  // the version of the service's flood model
}

data RunOptions {
  budget: money.Amount,  // the most that all runs on this work folder may spend together
  max_jobs: runner.MaxJobs = 8,  // how many jobs may be open at once
  max_pairs: backlog.MaxPairs = 100_000,  // the most buildings times storms in one job
  poll_every: Interval = 5s,  // how often to ask after the open jobs
  patience: Interval = 5m,  // give up after the service has been failing for this long
  wait: Duration?,  // stop waiting after this long, and leave the open jobs to the next run
}

data InputOptions {
  ignore_columns: List<Text>,  // your own columns, which aren't sent and are free to edit
  rates: cli.File?,  // a CSV file of each storm's id and yearly rate, to report annual losses
  return_periods: Text?,  // the years to give losses for, with --rates (default: 10,100,250)
}

Options is cli.Cli { dir as "--dir FOLDER", command as "COMMAND" }
ModelOption is cli.Cli { model as "--model NAME" }
RunOptions is cli.Cli { budget as "--budget AMOUNT" }

InputOptions is cli.Cli {
  ignore_columns as "--ignore-columns NAMES", return_periods as "--return-periods YEARS"
}

fn RunOptions.limits(self) -> runner.Limits {
  runner.Limits {
    budget: @budget.units,
    max_jobs: @max_jobs,
    max_pairs: @max_pairs,
    poll_every: @poll_every,
    patience: @patience,
    wait: @wait,
  }
}

table Exit    | code: u8 {
  complete    | 0
  has_gaps    | 1
  bad_input   | 2
  bad_folder  | 3
  bad_service | 4
}

type BadInput { message: Text }

fn read_text(file: Path, dir: Path) -> Text {
  text = io.read_text(file) catch e { fail BadInput { message: "{e}" } }
  if report.would_overwrite(dir, file) {
    fail BadInput { message: "{file} is one of the report's files, so it would be overwritten" }
  }

  text
}

fn read_list(file: Path, kind: study.Kind, ignored: Ignored, dir: Path) -> study.Items {
  text = read_text(file, dir)
  study.parse(text, kind, ignored) catch e { fail BadInput { message: "{file}: {e.message()}" } }
}

fn read_study(
  buildings: cli.File,
  storms: cli.File,
  model: Str,
  ignore_columns: [Text],
  dir: Path,
) -> Study {
  // No ignored column is left in either list, so none can be sent or compared.
  claim if succeeds {
    any ignoring.parse(lists) returned ignored {
      lists == ignore_columns
        and result.buildings.has_only_inputs(ignored)
        and result.storms.has_only_inputs(ignored)
    }
  }

  ignored = ignoring.parse(ignore_columns)
  today = Study {
    model,
    buildings: read_list(buildings.path(), :buildings, ignored, dir),
    storms: read_list(storms.path(), :storms, ignored, dir),
  }

  ignored.check_among(today.buildings.columns + today.storms.columns)
  today
}

fn read_rates(file: Path, today: Study, dir: Path) -> List<rates.Rate> {
  text = read_text(file, dir)
  rates.parse(text, today.storms) catch e { fail BadInput { message: "{file}: {e.message()}" } }
}

fn read_periods(option: Text?) -> List<periods.Years> {
  text = option else return periods.standard
  periods.parse(text) else fail BadInput {
    message: "--return-periods takes whole years from 1 to 1000000, with commas between",
  }
}

fn read_basis(rates_file: cli.File?, return_periods: Text?, today: Study, dir: Path) -> Basis? {
  file = rates_file else {
    if return_periods is not none { fail BadInput { message: "--return-periods needs --rates" } }
    return none
  }

  Basis { rates: read_rates(file.path(), today, dir), periods: read_periods(return_periods) }
}

// All that `run` and `report` read before they open the work folder.
data Inputs { today: Study, basis: Basis? }

fn read_inputs(
  buildings: cli.File,
  storms: cli.File,
  model: Str,
  options: InputOptions,
  dir: Path,
) -> Inputs {
  today = read_study(buildings, storms, model, options.ignore_columns, dir)
  basis = read_basis(options.rates, options.return_periods, today, dir)
  Inputs { today, basis }
}

fn publish(store: Folder, inputs: Inputs, jobs: [Job], skipped: [report.Skipped] = []) -> Exit {
  known = coverage.of(inputs.today, jobs)
  summary = store.while_in_place(() => report.write(store, known, skipped, inputs.basis))
  for line in summary.lines() { Console.print(line) }
  if summary.missing == 0 { :complete } else { :has_gaps }
}

fn describe_unaccepted_bill(job: Job, dir: Path) -> Text {
  "stopped ordering, as job {job.id} was priced at {money.text(job.price)} and billed {money.text(job.charged())}."
    + " To accept that bill, run: flood accept-bill {job.id} --dir {dir}"
}

// Returns what the user has to take up with the service.
fn complaints(run: Run, dir: Path) -> List<Text> {
  var found = List<Text>()
  for job in run.books.jobs {
    if job.has_unaccepted_bill() { found.push(describe_unaccepted_bill(job, dir)) }
  }

  found + run.problems
}

fn buy_and_report(inputs: Inputs, dir: Path, limits: runner.Limits) -> Exit {
  api = service.from_settings() catch e { fail BadInput { message: "{e}" } }
  store = folder.open(dir)
  var run = Run(inputs.today, store, api, limits)
  with Http = client.new_pool(quiet: true) { run.finish() }
  exit = publish(store, inputs, run.books.jobs, run.skipped())

  problems = complaints(run, dir)
  for problem in problems { Log.line("flood: {system.unquoted_line(problem)}") }
  if problems.is_empty() { exit } else { :bad_service }
}

fn only_report(inputs: Inputs, dir: Path) -> Exit {
  store = folder.open(dir)
  publish(store, inputs, store.load().jobs)
}

// `change` amends one job, and returns its number. Once that's saved, `describe` words the news.
fn amend_job(
  dir: Path,
  change: fn(edit Ledger) -> Size fails ledger.CantAmend,
  describe: fn(Job) -> Text,
) -> Exit {
  store = folder.open(dir)
  var books = store.load()
  number = change(edit books) catch e { fail BadInput { message: e.message() } }
  store.save(number, books.jobs[number])
  Console.print(describe(books.jobs[number]))
  :complete
}

fn write_off(dir: Path, id: Str) -> Exit {
  amend_job(
    dir,
    (edit books) => books.write_off(id),
    job => {
      "Wrote off {money.text(job.price)}. The next run will order that job's pairs again."
    },
  )
}

fn accept_bill(dir: Path, id: Str) -> Exit {
  amend_job(
    dir,
    (edit books) => books.accept_bill(id),
    job => {
      "Accepted a bill of {money.text(job.charged())} for a job priced at {money.text(job.price)}."
    },
  )
}

fn perform(options: Options) -> Exit {
  dir = options.dir.path()
  match options.command {
    :run(buildings, storms, chosen, ordering, reading) => {
      inputs = read_inputs(buildings, storms, chosen.model, reading, dir)
      buy_and_report(inputs, dir, ordering.limits())
    }
    :report(buildings, storms, chosen, reading) => {
      inputs = read_inputs(buildings, storms, chosen.model, reading, dir)
      only_report(inputs, dir)
    }
    :write_off(id) => write_off(dir, id)
    :accept_bill(id) => accept_bill(dir, id)
  }
}

fn stop(exit: Exit, message: Str) -> u8 {
  io.report(exit.code, "flood: {system.unquoted_line(message)}")
}

fn main() -> u8 {
  // So all that a command changes is in one folder.
  claim io.Folder.open_or_create.calls.size <= 1

  options = cli.read<Options>("flood") catch e { return cli.report(e) }
  perform(options).code catch e {
    match e {
      BadInput(problem) => stop(:bad_input, problem.message)
      ignoring.BadName(problem) => stop(:bad_input, "--ignore-columns: {problem.message()}")
      folder.Unusable(problem) => stop(:bad_folder, problem.message())
      io.Error(problem) => stop(:bad_folder, "{problem}")
    }
  }
}
