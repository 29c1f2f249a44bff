// Job files that are missing.
import io
import server/scenarios {
  CommandResult, Peers, main_host, remove_file, run_command, wait, write_file,
}
import /src/fake_service { FakeService }
import /src/main { with_tool }
import ./helpers {
  account_matches_the_bills, back_up_first_job, buy, first_job, move, report_command, report_files,
  run_line, set_buildings, start_buying,
}

with scenarios
with Peers = FakeService.new()

test "deleting the newest job's file doesn't let its money be spent again" {
  with_tool(() => {
    expect buy(9).exit_code == 0
    remove_file("work/jobs/000002.json")
    result = buy(9)
    expect result.exit_code == 3 and result.stderr.contains("jobs/000002.json is missing")
    expect Peers.started.size == 2
  })
}

fn expect_every_command_to_stop(missing_file: Str) {
  (report_before, calls_before) = (report_files(), Peers.calls)
  commands: List<Text> = [
    run_line("1000", model: "m2"),
    "report buildings.csv storms.csv --dir work --model m2",
    "write-off some-job --dir work",
    "accept-bill some-job --dir work",
  ]
  for command in commands {
    expect run_command(command) == CommandResult {
      exit_code: 3,
      stderr: "flood: jobs/{missing_file} is missing from the work folder, so restore it\n",
    }
  }

  expect report_files() == report_before and Peers.calls == calls_before
}

// Leaves only the jobs' files, which are all that the first versions of this program relied on.
fn make_folder_old() {
  move("work", "newer")
  write_file("work/notes.txt", "")
  move("newer/jobs", "work/jobs")
}

test "whichever jobs' files go missing, every command stops until they're back" (
  is_missing: [Bool; 3],
  is_old_folder: Bool,
  waits: Bool,
) {
  with_tool(() => {
    set_buildings("b1,Avon,100 b2,Tyne,200 b3,Wye,400")
    _ = buy(options: if waits { "" } else { "--wait 0s" })
    if is_old_folder {
      make_folder_old()
      _ = run_command(each(report_command, "write-off x --dir work", "accept-bill x --dir work"))
    }

    var files = List<Text>()
    for at in 0..3 {
      if is_missing[at] { files.push("00000{at + 1}.json") }
    }

    for file in files { move("work/jobs/{file}", "./{file}") }
    for file in files {
      expect_every_command_to_stop(file)
      move("./{file}", "work/jobs/{file}")
    }

    expect buy().exit_code == 0 and Peers.started.size == 3 and account_matches_the_bills()
  })
}

test "if all of jobs/ goes missing, nothing is put in its place" {
  with_tool(() => {
    _ = buy()
    move("work/jobs", "elsewhere")
    expect_every_command_to_stop("000001.json")
    expect not main_host().run_function(() => io.exists("work/jobs"))

    move("elsewhere", "work/jobs")
    expect buy().exit_code == 0 and Peers.started.size == 2
  })
}

test "an old folder is protected even by a command that it stops" {
  with_tool(() => {
    _ = buy()
    make_folder_old()
    backup = back_up_first_job()
    if each(true, false) { remove_file(first_job) } else { write_file(first_job, "damaged") }
    expect run_command(report_command).exit_code == 3

    write_file(first_job, backup)
    remove_file("work/jobs/000002.json")
    expect_every_command_to_stop("000002.json")
  })
}

test "a run starts nothing more once a job's file goes missing under it" {
  with_tool(() => {
    process = start_buying(1_000, "--max-jobs 2 --max-pairs 1")
    wait(12s)
    expect Peers.started.size == 4
    remove_file(first_job)
    expect process.wait_for_exit(1m) == 3 and Peers.started.size == 4
  })
}

test "whatever fails, a job's file is only missed if it's gone, and always if the job started" {
  with_tool(() => {
    _ = simulate(() => buy(options: "--wait 0s"))
    if each(true, false) or Peers.started.is_empty() {
      expect buy().exit_code == 0
    } else {
      remove_file("work/jobs/00000{Peers.started.size}.json")
      expect run_command(report_command).exit_code == 3
    }
  })
}
