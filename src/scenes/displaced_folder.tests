// A work folder that's moved, deleted or replaced while it's in use.
import io
import sim
import tasks
import server/scenarios {
  CommandResult, Peers, main_host, read_file, run_command, start_command, wait, write_file,
}
import /src/fake_service { FakeService }
import /src/main { with_tool }
import ./helpers {
  account, buy, first_job, move, rated_report, report_command, run_line, set_buildings, set_rates,
  set_storms, write_three_jobs,
}

with scenarios
with Peers = FakeService.new()

const displaced = "flood: the work folder was moved, deleted or replaced while it was in use\n"

// Returns the name and the text of everything in a folder, or none if it's missing.
fn contents(dir: Path) -> List<(Text, Text?)>? {
  main_host().run_function(() => {
    if not io.exists(dir) { return none }
    top = io.Folder.open_to_read(dir)
    top.walk(enter: _ => true).map(entry => {
      (entry.name, if entry.stat.kind is :file { top.read_text(entry.name) } else { none })
    })
  })
}

fn copy_folder(from: Path, to: Path) {
  entries = contents(from) else panic("{from} is missing")
  main_host().run_function(() => {
    top = io.Folder.open_or_create(to)
    for (name, file) in entries {
      if file is some(text) { top.save(name, text) } else { top.make_folders(name) }
    }
  })
}

fn delete_work() { main_host().run_function(() => io.remove_tree("work")) }

// The budget is enough for the two jobs of `set_two_basins`.
const tight_run = run_line("4.02", "--max-jobs 1")

fn set_two_basins() {
  set_buildings("b1,Avon,100 b2,Tyne,200")
  set_storms("s1,1")
  Peers.bill_full_price(pair_price: 1)
  Peers.budget = 402
}

test "a run whose folder is replaced by a copy leaves the copy to another run" {
  with_tool(() => {
    set_two_basins()
    first = start_command("{tight_run} --poll-every 1m")
    wait(2s)
    move("work", "moved")
    copy_folder("moved", "work")
    expect run_command(tight_run).exit_code == 0 and account() == "done,2.01,0.00 done,2.01,0.00"

    (finished, calls) = (contents("work"), Peers.calls)
    expect first.wait_for_exit(5m) == 3
    expect contents("work") == finished and Peers.calls == calls and Peers.started.size == 2
  })
}

test "a run doesn't overwrite the jobs of another study that has taken its folder's name" {
  with_tool(() => {
    set_two_basins()
    first = start_command("{tight_run} --poll-every 1m")
    wait(2s)
    move("work", "moved")
    set_buildings("b3,Wye,400")
    expect buy().exit_code == 0
    expect first.wait_for_exit(5m) == 3
    expect run_command(report_command).exit_code == 0 and account() == "done,2.01,0.00"
  })
}

test "a run whose folder is moved or deleted stops, even if its job goes on, and says why" {
  with_tool(() => {
    set_two_basins()
    Peers.job_time = each(8s, 1h)
    is_moved = each(true, false)
    (result, _) = tasks.all(
      () => run_command(tight_run),
      () => {
        wait(2s)
        if is_moved { move("work", "moved") } else { delete_work() }
      },
    )
    expect result.exit_code == 3 and result.stdout == "" and result.stderr.ends_with(displaced)
    expect contents("work") is none and Peers.started.size == 1
    if is_moved {
      wait(1h)
      Peers.job_time = 8s
      expect run_command(tight_run.replace("work", "moved")).exit_code == 0
      expect Peers.started.size == 2
    }
  })
}

test "a start isn't sent again once the folder has gone" {
  with_tool(() => {
    set_two_basins()
    Peers.loses_starts = true
    process = start_command(tight_run)
    wait(400ms)
    expect read_file(first_job) is not none
    delete_work()
    Peers.loses_starts = false
    expect process.wait_for_exit(5m) == 3 and Peers.started.is_empty()
  })
}

type Upset = moved | deleted | replaced_by_copy | replaced_by_empty

fn Upset.apply(self) {
  if self is :deleted { return delete_work() }
  move("work", "moved")
  if self is :replaced_by_copy { copy_folder("moved", "work") }
  if self is :replaced_by_empty { main_host().run_function(() => io.make_folders("work")) }
}

// Upsets the work folder before each file operation in turn. Returns true if that stopped the
// command.
fn is_stopped_by(upset: Upset, command: Str, max_operations: Int) -> Bool {
  (operation, at_first) = (each(1..=max_operations), contents("work"))
  (result, paused) = sim.pause_at_file_operation(
    operation,
    1m,
    () => run_command(command),
    _ => {
      is_untouched = contents("work") == at_first
      upset.apply()
      (is_untouched, contents("work"), Peers.started.size)
    },
  )

  (is_untouched, left_there, started) = paused else return false
  expect operation < max_operations

  // A command that has yet to open its folder takes whichever has the name, or finds none.
  finds_none = CommandResult { exit_code: 3, stderr: "flood: \"work\": no such file or folder\n" }
  if is_untouched and (result.exit_code != 3 or result == finds_none) {
    expect upset is :deleted or contents("moved") == at_first
    return false
  }

  expect result.exit_code == 3 and result.stdout == "" and result.stderr.ends_with(displaced)
  expect contents("work") == left_there and Peers.started.size == started
  true
}

test "whenever its folder is taken away, a run starts nothing more and leaves that name alone" {
  set_time_limit(120s)
  with_tool(() => {
    set_two_basins()
    write_file("work/notes.txt", "")
    upset = each(Upset.all)
    if is_stopped_by(upset, tight_run, 500) and upset is not :deleted {
      result = run_command(tight_run.replace("work", "moved"))
      expect result.exit_code == 0 and result.stdout.contains("4.02 charged")
      expect Peers.started.size == 2
    }
  })
}

test "whenever its folder is taken away, a command that doesn't buy leaves that name alone" {
  set_time_limit(120s)
  with_tool(() => {
    write_three_jobs()
    set_rates("s1,1")
    command = each(rated_report, "write-off job-3 --dir work", "accept-bill job-1 --dir work")
    _ = is_stopped_by(each(Upset.all), command, 300)
  })
}
