// These tests run the real main on a simulated machine, against a fake service.
import tasks
import server/scenarios {
  CommandResult, Peers, peer_address, read_file, run_command, set_peer, write_file,
}
import ./fake_service { FakeService }
import ./samples { Version }
import ./scenes/helpers {
  Small, account_matches_the_bills, buy, buy_ignoring, charged, columns, done, gaps, losses,
  rated_report, report_command, set_buildings, set_rated_study, set_storms, three_buildings,
  whole_report, write_job, write_off_job,
}

with scenarios
with Peers = FakeService.new()

// Runs a story on a new machine, which has the tool and two small lists.
pub fn with_tool(story: fn()) {
  settings: [Str] = ["FLOOD_URL={peer_address("service")}", "FLOOD_TOKEN=placeholder-token"]
  scenarios.run(main, autostart: false, settings: settings, () => {
    set_buildings("b1,Avon,100 b2,Tyne,200 b3,Avon,400")
    set_storms("s1,1 s2,3")
    story()
  })
}

// ## Reporting

test "before anything is bought, every pair is a gap" {
  with_tool(() => {
    expect run_command(report_command) == CommandResult {
      exit_code: 1,
      stdout: "Pairs: 0 counted, 6 missing.\nSpending: 0.00 charged, 0.00 held for 0 open jobs.\n",
    }

    expect gaps().count("not_ordered") == 6
  })
}

test "bad input exits with 2" {
  with_tool(() => {
    write_file("storms.csv", "id,rain\ns1,2\ns1,3\n")
    expect run_command(report_command) == CommandResult {
      exit_code: 2,
      stderr: "flood: storms.csv: line 3: the id s1 is used twice\n",
    }

    expect run_command("report nothing.csv storms.csv --dir work --model m1").exit_code == 2

    write_file("work/report/gaps.csv", "id,rain\ns1,2\n")
    expect run_command("report buildings.csv work/report/gaps.csv --dir work --model m1").exit_code
      == 2
  })
}

test "a list in the report's folder is never overwritten" {
  with_tool(() => {
    name = each("totals", "gaps", "spending", "annual_by_building", "annual_by_basin", "storms")
    write_file("work/report/{name}.csv", "id,rain\ns1,2\n")
    result = run_command("report buildings.csv work/report/{name}.csv --dir work --model m1")
    expect result.exit_code == if name == "storms" { 1 } else { 2 }
    expect read_file("work/report/{name}.csv") == "id,rain\ns1,2\n"
  })
}

test "a model needs a name" {
  with_tool(() => {
    result = run_command("report buildings.csv storms.csv --dir work --model=")
    expect result.exit_code == 2 and result.stderr.contains("can't be blank")
  })
}

test "a folder with a done and a running job is reported on, written off and then damaged" {
  with_tool(() => {
    buildings = "value, id ,basin\n300,b3,Tyne\n100.0,b2,Avon\n 250 ,b1, Avon\n"
    write_file("buildings.csv", buildings)
    write_file("storms.csv", "rain,id\n150,s2\n45,s1\n")
    storms = "s1,45 s2,150"
    write_job(1, "b1,Avon,250 b2,Avon,100", storms, done([[10_000, 50_000], [0, 2_500]]), 240)
    write_job(2, "b3,Tyne,300", storms, `"running"`, 350)
    expect run_command(report_command) == CommandResult {
      exit_code: 1,
      stdout: "Pairs: 2 counted, 4 missing.\nSpending: 2.00 charged, 3.50 held for 1 open job.\n",
    }

    expect write_off_job("job-2") == CommandResult {
      stdout: "Wrote off 3.50. The next run will order that job's pairs again.\n",
    }

    expect write_off_job("job-2")
      == CommandResult { exit_code: 2, stderr: "flood: job job-2 has already ended\n" }
    expect run_command(report_command.replace("m1", "m2")) == CommandResult {
      exit_code: 1,
      stdout: "Pairs: 0 counted, 6 missing.\nSpending: 5.50 charged, 0.00 held for 0 open jobs.\n",
    }

    write_file("work/report/gaps.csv", "id,basin\nb1,Avon\n")
    expect_report_to_stop(2, "overwritten", buildings: "work/report/gaps.csv")

    write_file("buildings.csv", "id,basin,value\nb1,Avon,250\n b1,Tyne,300\n")
    expect_report_to_stop(2, "twice")

    write_file("buildings.csv", buildings)
    write_file("work/job-count.txt", "3\n")
    expect_report_to_stop(3, "000003.json")

    write_file("work/job-count.txt", "2\n")
    write_job(2, "b3,Tyne,300", storms, done([[700]], bill: 350), 350)
    expect_report_to_stop(3, "damaged")
  })
}

fn expect_report_to_stop(exit_code: u8, reason: Str, buildings: Str = "buildings.csv") {
  result = run_command(report_command.replace("buildings.csv", buildings))
  expect result.exit_code == exit_code and result.stdout == "" and result.stderr.contains(reason)
}

test "a damaged work folder exits with 3" {
  with_tool(() => {
    write_file("work/jobs/000001.json", "")
    result = run_command(report_command)
    expect result.exit_code == 3 and result.stderr.contains("jobs/000001.json is damaged")
  })
}

// ## Crashes, races and generated histories
// At each start, the fake checks the budget, and that nothing is being bought twice.

test "whatever fails, the next run finishes, and pays for nothing twice" {
  with_tool(() => {
    Peers.memory = 2
    _ = simulate(() => buy(10))
    expect buy(11).exit_code == 0 and losses() == "s1,7.00 s2,21.00"
    expect account_matches_the_bills() and charged() == 1_000
  })
}

test "whatever fails, a tight budget holds, even if the list then changes" {
  with_tool(() => {
    _ = simulate(() => buy(9, "--wait 0s"))
    set_buildings("b1,Avon,100 b2,Tyne,300 b3,Avon,400")
    expect buy(9).exit_code <= 1
    expect account_matches_the_bills() and charged() <= 900

    expect buy().exit_code == 0 and losses() == "s1,8.00 s2,24.00"
  })
}

test "whatever fails, the totals are never beside the gaps of another study" {
  with_tool(() => {
    _ = buy()
    set_storms("s1,1 s3,5")
    _ = simulate(() => run_command(report_command))
    if read_file("work/report/totals.csv") is not none {
      expect (losses(), gaps()) is ("s1,7.00 s2,21.00", "")
        | ("s1,7.00 s3,0.00", "b1,s3,not_ordered b2,s3,not_ordered b3,s3,not_ordered")
    }
  })
}

test "whatever fails, the totals are never beside annual files from another command" {
  with_tool(() => {
    (first, second) = each(
      (rated_report, rated_report),
      (rated_report, report_command),
      (report_command, rated_report),
    )
    set_rated_study()
    set_buildings("b2,Avon,400000")
    _ = run_command(second)
    new_report = whole_report()
    set_buildings(three_buildings)
    _ = run_command(first)
    old_report = whole_report()

    set_buildings("b2,Avon,400000")
    _ = simulate(() => run_command(second))
    if read_file("work/report/totals.csv") is not none {
      expect whole_report() == old_report or whole_report() == new_report
    }
  })
}

test "of two runs at once, one buys and the other is turned away" {
  with_tool(() => {
    results = simulate(only: [], () => tasks.map_index(2, _ => buy(9)))
    expect results.map(result => result.exit_code).sorted() == [0, 3]
    expect Peers.started.size == 2 and account_matches_the_bills()
  })
}

test "a service that gets a third of its calls wrong still gives the right totals" {
  with_tool(() => {
    Peers.memory = 1
    set_peer("service", :flaky(33))
    expect buy(options: "--patience 1h").exit_code == 0 and losses() == "s1,7.00 s2,21.00"
    expect account_matches_the_bills()
  })
}

data Visit {
  buildings: [Version; 4],
  storms: [Version; 3],
  added_budget: Small,
  max_pairs: Small,
  max_jobs: Small,
  waits: Bool,
  loses_starts: Bool,
}

// Each value is a different power of ten, or twice one, so a total shows just what went into it.
fn named_values(prefix: Str, versions: [Version]) -> List<(Text, Int)> {
  var found = List<(Text, Int)>()
  for at, version in versions {
    if version is not :absent { found.push(("{prefix}{at}", 10.pow(at) * Int(version))) }
  }

  found
}

// Gives every building and storm this note.
fn set_noted_lists(note: Str, buildings: [Text], storms: [Text]) {
  write_file(
    "buildings.csv",
    "id,basin,value,note\n" + buildings.map(row => "{row},{note}\n").join(""),
  )
  write_file("storms.csv", "id,rain,note\n" + storms.map(row => "{row},{note}\n").join(""))
}

// Writes the lists, and runs on them. b1 is in `second_basin`, and the others are in Avon. Unless
// `note` is absent, the lists have a column of notes, which the run ignores.
fn Visit.buy(self, budget: Int, second_basin: Str, note: Version) -> CommandResult {
  buildings = named_values("b", @buildings)
    .map(((id, value)) => "{id},{if id == "b1" { second_basin } else { "Avon" }},{value}")
  storms = named_values("s", @storms).map(((id, rain)) => "{id},{rain}")
  Peers.loses_starts = @loses_starts
  Peers.max_jobs = @max_jobs
  Peers.max_pairs = @max_pairs
  wait_option = if @waits and not @loses_starts { "" } else { "--wait 0s" }
  options = "--max-pairs {@max_pairs} --max-jobs {@max_jobs} {wait_option}"
  if note is not :absent {
    set_noted_lists(note.name, buildings, storms)
    return buy_ignoring("note", budget, options)
  }

  set_buildings(buildings.join(" "))
  set_storms(storms.join(" "))
  buy(budget, options)
}

const no_notes: [Version; 3] = [:absent, :absent, :absent]

// Makes each visit with a budget that has grown, and then calls `inspect`.
fn play(visits: [Visit], second_basin: Str, notes: [Version], inspect: fn(Visit, CommandResult)) {
  var budget = 0
  for at, visit in visits {
    budget += visit.added_budget * 3
    inspect(visit, visit.buy(budget, second_basin, notes[at]))
  }
}

test "over any history, each pair is in its total once or is a gap" (
  visits: [Visit; 3],
  memory: Small,
) {
  with_tool(() => {
    Peers.memory = memory
    play(visits, "Tyne", no_notes, (visit, result) => {
      (buildings, storms) = (named_values("b", visit.buildings), named_values("s", visit.storms))
      missing = columns("work/report/gaps.csv", ["building", "storm"])
      expected = storms.map(((storm, rain)) => {
        counted = buildings.filter(((id, _)) => not missing.contains("{id},{storm}"))
        "{storm},{money.TwoPlaces.units(counted.sum(((_, value)) => value * rain))}"
      })

      expect losses() == expected.join(" ")
      expect result.exit_code == if missing.is_empty() { 0 } else { 1 }
    })

    Peers.loses_starts = false
    Peers.max_jobs = 8
    Peers.max_pairs = 100_000
    expect buy().exit_code == 0 and account_matches_the_bills()
  })
}

// Returns what each run printed, bought and totaled, starting from a new folder.
fn outcomes(visits: [Visit], memory: Small, notes: [Version]) -> List<(Text, List<Text>, Text)> {
  var seen = List<(Text, List<Text>, Text)>()
  Peers.forget_everything()
  Peers.memory = memory
  with_tool(() => {
    play(visits, "Avon", notes, (_, result) => seen.push((result.stdout, Peers.started, losses())))
  })

  seen
}

test "over any history, an ignored column changes no total and nothing that's bought" (
  visits: [Visit; 3],
  memory: Small,
  notes: [Version; 3],
) {
  set_time_limit(120s)
  expect outcomes(visits, memory, notes) == outcomes(visits, memory, no_notes)
}
