// flood: buys flood losses from a computing service, in pieces. README.md says how to use it.
import cli
import io
import system
import ./coverage { Coverage }
import ./folder { Folder }
import ./report
import ./study { Study }

// Buys the loss to each building in each storm, and adds the losses up.
data Options {
  dir: cli.File,  // the work folder, which keeps the jobs and the report
  command: Command,
}

type Command =
  | report(buildings: cli.File, storms: cli.File, ReportOptions)  // report on what's been bought

type Model = Text where not it.is_blank(), "can't be blank"

data ReportOptions {
  model: Model,  // the version of the service's flood model
}

Options is cli.Cli { dir as "--dir FOLDER", command as "COMMAND" }
ReportOptions is cli.Cli { model as "--model NAME" }

table Exit   | code: u8 {
  complete   | 0
  has_gaps   | 1
  bad_input  | 2
  bad_folder | 3
}

type BadInput { message: Text }

fn report_folder(dir: Path) -> Path { "{dir}/report" }

fn read_list(file: Path, kind: study.Kind, dir: Path) -> study.Items {
  text = io.read_text(file) catch e { fail BadInput { message: "{e}" } }
  if io.is_within(file, report_folder(dir)) {
    fail BadInput { message: "{file} is in the report's folder, where it could be overwritten" }
  }

  study.parse(text, kind) catch e { fail BadInput { message: "{file}: {e.message()}" } }
}

fn read_study(buildings: cli.File, storms: cli.File, model: Str, dir: Path) -> Study {
  Study {
    model,
    buildings: read_list(buildings.path(), :buildings, dir),
    storms: read_list(storms.path(), :storms, dir),
  }
}

fn publish(work: Folder, known: Coverage) -> Exit {
  summary = report.write(report_folder(work.path), known)
  for line in summary.lines() { Console.print(line) }
  if summary.missing == 0 { :complete } else { :has_gaps }
}

fn perform(options: Options) -> Exit {
  dir = options.dir.path()
  match options.command {
    :report(buildings, storms, chosen) => {
      today = read_study(buildings, storms, chosen.model, dir)
      work = folder.open(dir)
      books = work.load()
      publish(work, coverage.of(today, books.jobs))
    }
  }
}

fn stop(exit: Exit, message: Str) -> u8 {
  io.report(exit.code, "flood: {system.unquoted_line(message)}")
}

fn main() -> u8 {
  options = cli.read<Options>("flood") catch e { return cli.report(e) }
  perform(options).code catch e {
    match e {
      BadInput(problem) => stop(:bad_input, problem.message)
      folder.Unusable(problem) => stop(:bad_folder, problem.message())
      io.Error(problem) => stop(:bad_folder, "{problem}")
    }
  }
}
