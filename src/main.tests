// These tests run the real main on a simulated machine, against a fake service.
import tasks
import server/scenarios {
  CommandResult, Peers, peer_address, read_file, run_command, set_peer, write_file,
}
import ./fake_service { FakeService }
import ./samples { Version }
import ./scenes/helpers {
  Small, account, account_matches_the_bills, all_bought, buy, buy_ignoring, by_basin, by_building,
  charged, columns, done, figures, gaps, losses, rated_report, report_command, report_files,
  set_buildings, set_rated_lists, set_rated_service, set_rated_study, set_rates, set_storms,
  three_buildings, three_storms, whole_report, write_job, write_off_job,
}

with scenarios
with Peers = FakeService.new()

// Runs a story on a new machine, which has the tool and two small lists.
pub fn with_tool(story: fn()) {
  settings: [Str] = ["FLOOD_URL={peer_address("service")}", "FLOOD_TOKEN=placeholder-token"]
  scenarios.run(main, autostart: false, settings: settings, () => {
    set_buildings("b1,Avon,100 b2,Tyne,200 b3,Avon,400")
    set_storms("s1,1 s2,3")
    story()
  })
}

// ## Reporting

test "before anything is bought, every pair is a gap" {
  with_tool(() => {
    expect run_command(report_command) == CommandResult {
      exit_code: 1,
      stdout: "Pairs: 0 counted, 6 missing.\nSpending: 0.00 charged, 0.00 held for 0 open jobs.\n",
    }

    expect gaps().count("not_ordered") == 6
  })
}

test "bad input exits with 2" {
  with_tool(() => {
    write_file("storms.csv", "id,rain\ns1,2\ns1,3\n")
    expect run_command(report_command) == CommandResult {
      exit_code: 2,
      stderr: "flood: storms.csv: line 3: the id s1 is used twice\n",
    }

    expect run_command("report nothing.csv storms.csv --dir work --model m1").exit_code == 2

    write_file("work/report/gaps.csv", "id,rain\ns1,2\n")
    expect run_command("report buildings.csv work/report/gaps.csv --dir work --model m1").exit_code
      == 2
  })
}

test "a list in the report's folder is never overwritten" {
  with_tool(() => {
    name = each("totals", "gaps", "spending", "annual_by_building", "annual_by_basin", "storms")
    write_file("work/report/{name}.csv", "id,rain\ns1,2\n")
    result = run_command("report buildings.csv work/report/{name}.csv --dir work --model m1")
    expect result.exit_code == if name == "storms" { 1 } else { 2 }
    expect read_file("work/report/{name}.csv") == "id,rain\ns1,2\n"
  })
}

test "a model needs a name" {
  with_tool(() => {
    result = run_command("report buildings.csv storms.csv --dir work --model=")
    expect result.exit_code == 2 and result.stderr.contains("can't be blank")
  })
}

test "a folder with a done and a running job is reported on, written off and then damaged" {
  with_tool(() => {
    buildings = "value, id ,basin\n300,b3,Tyne\n100.0,b2,Avon\n 250 ,b1, Avon\n"
    write_file("buildings.csv", buildings)
    write_file("storms.csv", "rain,id\n150,s2\n45,s1\n")
    storms = "s1,45 s2,150"
    write_job(1, "b1,Avon,250 b2,Avon,100", storms, done([[10_000, 50_000], [0, 2_500]]), 240)
    write_job(2, "b3,Tyne,300", storms, `"running"`, 350)
    expect run_command(report_command) == CommandResult {
      exit_code: 1,
      stdout: "Pairs: 2 counted, 4 missing.\nSpending: 2.00 charged, 3.50 held for 1 open job.\n",
    }

    expect write_off_job("job-2") == CommandResult {
      stdout: "Wrote off 3.50. The next run will order that job's pairs again.\n",
    }

    expect write_off_job("job-2")
      == CommandResult { exit_code: 2, stderr: "flood: job job-2 has already ended\n" }
    expect run_command(report_command.replace("m1", "m2")) == CommandResult {
      exit_code: 1,
      stdout: "Pairs: 0 counted, 6 missing.\nSpending: 5.50 charged, 0.00 held for 0 open jobs.\n",
    }

    write_file("work/report/gaps.csv", "id,basin\nb1,Avon\n")
    expect_report_to_stop(2, "overwritten", buildings: "work/report/gaps.csv")

    write_file("buildings.csv", "id,basin,value\nb1,Avon,250\n b1,Tyne,300\n")
    expect_report_to_stop(2, "twice")

    write_file("buildings.csv", buildings)
    write_file("work/job-count.txt", "3\n")
    expect_report_to_stop(3, "000003.json")

    write_file("work/job-count.txt", "2\n")
    write_job(2, "b3,Tyne,300", storms, done([[700]], bill: 350), 350)
    expect_report_to_stop(3, "damaged")
  })
}

fn expect_report_to_stop(exit_code: u8, reason: Str, buildings: Str = "buildings.csv") {
  result = run_command(report_command.replace("buildings.csv", buildings))
  expect result.exit_code == exit_code and result.stdout == "" and result.stderr.contains(reason)
}

test "a damaged work folder exits with 3" {
  with_tool(() => {
    write_file("work/jobs/000001.json", "")
    result = run_command(report_command)
    expect result.exit_code == 3 and result.stderr.contains("jobs/000001.json is damaged")
  })
}

// ## Annual losses

// `flood` is `report` or `run`, on the study of `set_rated_lists`.
fn expect_first_and_revised_figures(flood: fn(Str) -> CommandResult) {
  expect flood("--rates rates.csv") == CommandResult {
    exit_code: 0,
    stdout: all_bought + """
      Average annual loss: 936.00.
      10-year loss: 600.00.
      100-year loss: 84000.00.
      250-year loss: 93000.00.

      """,
  }

  expect read_file("work/report/annual_by_building.csv") == """
    basin,building,annual_loss,pairs_missing
    Tyne,b1,318.00,0
    Avon,b2,434.00,0
    Tyne,b3,184.00,0

    """
  expect read_file("work/report/annual_by_basin.csv") == """
    basin,annual_loss,pairs_missing,loss_10,loss_100,loss_250
    Tyne,502.00,0,100.00,3000.00,80000.00
    Avon,434.00,0,500.00,4000.00,90000.00

    """

  calls = Peers.calls
  write_file(
    "rates.csv",
    "rate,id,source\n0,s3,retired\n0.5,s9,not in this study\n2E-03,s2,\n0.3,s1,gauges\n",
  )
  expect flood("--rates rates.csv --return-periods 1000,2,100,100") == CommandResult {
    exit_code: 0,
    stdout: all_bought + """
      Average annual loss: 366.00.
      2-year loss: 0.00.
      100-year loss: 600.00.
      1000-year loss: 93000.00.

      """,
  }

  expect Peers.calls == calls
}

test "rates give annual and return-period losses" {
  with_tool(() => {
    set_rated_study()
    expect_first_and_revised_figures(options => run_command("{report_command} {options}"))
  })
}

test "a run gives annual and return-period losses, and revising the rates is free" {
  with_tool(() => {
    set_rated_service()

    // Unlike `report`, a run logs its jobs' progress.
    expect_first_and_revised_figures(options => CommandResult { ..buy(4, options), stderr: "" })

    calls = Peers.calls
    expect buy(4).stdout == all_bought and Peers.calls == calls and by_basin() is none
  })
}

const nothing_known: List<Text> = [
  "Average annual loss: at least 0.00.",
  "10-year loss: at least 0.00.",
  "100-year loss: at least 0.00.",
  "250-year loss: at least 0.00.",
]

test "a run that's over budget gives the annual figures, and then what the rest costs" {
  with_tool(() => {
    set_rated_service()
    result = buy(0, "--rates rates.csv")
    expect result.exit_code == 1
    expect figures(result) == nothing_known + ["Over budget: the rest was quoted at 4.00."]
  })
}

test "a run that stops early still gives the annual figures" {
  with_tool(() => {
    set_rated_service()
    (option, exit_code) = each(("--wait 0s", 1), ("--patience 10s", 4))
    Peers.last_answered_call = if exit_code == 4 { 0 } else { none }
    result = buy(4, "--rates rates.csv {option}")
    expect result.exit_code == exit_code and figures(result) == nothing_known
    expect columns("work/report/annual_by_basin.csv", ["basin", "pairs_missing"]) == "Tyne,6 Avon,3"
  })
}

test "a basin adds up its buildings' rounded figures" {
  with_tool(() => {
    buildings = "b1,Avon,1 b2,Avon,1 b3,Avon,1 b4,Avon,1"
    set_buildings(buildings)
    set_storms(three_storms)
    set_rates("s1,0.7 s2,0.2 s3,0.1")
    write_job(1, buildings, three_storms, done([[0, 0, 5], [0, 2, 4], [0, 0, 5], [115, 50, 0]]))
    expect figures(run_command("{rated_report} --return-periods 1,2"))
      == ["Average annual loss: 0.94.", "1-year loss: 0.14.", "2-year loss: 1.15."]
    expect columns("work/report/annual_by_building.csv", ["annual_loss"]) == "0.01 0.01 0.01 0.91"
  })
}

test "the largest losses, rates and periods are exact" {
  with_tool(() => {
    set_buildings("b1,Avon,1 b2,Avon,1")
    set_rates("s1,100 s2,3.33333333666667E-07")
    most = 100_000_000_000_000
    write_job(1, "b1,Avon,1 b2,Avon,1", "s1,1 s2,3", done([[most - 1, most], [most, most]]))
    expect figures(run_command("{rated_report} --return-periods 1000000"))
      == ["Average annual loss: 200000000666665.66.", "1000000-year loss: 1999999999999.99."]
  })
}

test "a storm whose rate is 1/N, to 15 places, gives the N-year loss" {
  with_tool(() => {
    set_buildings("b1,Avon,1")
    write_job(1, "b1,Avon,1", "s1,1 s2,3", done([[9_000_000, 10_000]]))
    (rates, years, average, amounts) = each(
      ("s1,0.013333333333333334 s2,0.1", "74,75,76", "1210.00", "100.00,90000.00,90000.00"),
      ("s1,0.013333333333332 s2,0.1", "75,76", "1210.00", "100.00,90000.00"),
      ("s1,3.33333333333333E-03 s2,0.03", "29,30,300", "303.00", "0.00,100.00,90000.00"),
      ("s1,0.006666666666666 s2,0.1", "150,151", "610.00", "100.00,90000.00"),
    )
    set_rates(rates)
    printed = figures(run_command("{rated_report} --return-periods {years}"))
    expect printed.map(line => Text(line.cut_last(' ').1 else "").replace(".00.", ".00")).join(",")
      == "{average},{amounts}"
    expect (by_basin() else "").ends_with(" Avon,{average},0,{amounts}")
  })
}

test "a figure that leaves out a pair says so" {
  with_tool(() => {
    set_rated_study()
    set_buildings(three_buildings.replace("900000", "950000"))
    result = run_command(rated_report)
    expect result.exit_code == 1 and result.stdout.starts_with("Pairs: 6 counted, 3 missing.")
    expect figures(result) == [
      "Average annual loss: at least 618.00.",
      "10-year loss: at least 500.00.",
      "100-year loss: at least 34000.00.",
      "250-year loss: at least 91000.00.",
    ]
    expect by_building()
      == "basin,building,annual_loss,pairs_missing Tyne,b1,0.00,3 Avon,b2,434.00,0 Tyne,b3,184.00,0"
    expect by_basin()
      == "basin,annual_loss,pairs_missing,loss_10,loss_100,loss_250"
        + " Tyne,184.00,3,0.00,1000.00,30000.00 Avon,434.00,0,500.00,4000.00,90000.00"
  })
}

test "without rates, the annual files are removed and the rest is the same" {
  with_tool(() => {
    set_rated_study()
    _ = run_command(rated_report)
    with_rates = report_files()
    expect run_command(report_command) == CommandResult { exit_code: 0, stdout: all_bought }
    expect by_building() is none and by_basin() is none and report_files() == with_rates
  })
}

test "a spreadsheet won't run a name in the annual files" {
  with_tool(() => {
    set_rated_lists()
    set_buildings("@b1,=1+1,1")
    _ = run_command(rated_report)
    expect columns("work/report/annual_by_building.csv", ["basin", "building"]) == "'=1+1,'@b1"
    expect columns("work/report/annual_by_basin.csv", ["basin"]) == "'=1+1"
  })
}

test "bad rates exit with 2, before the service is called or the report is touched" {
  with_tool(() => {
    set_rated_lists()
    _ = run_command(rated_report)
    report_before = whole_report()
    set_buildings("b4,Avon,1")
    (rows, message) = each(
      ("s1,0.1 s3,0.006", "there's no rate for the storm s2"),
      (
        "s1,0.1 s2,0.4% s3,0.006",
        "line 3: the rate has to be a number from 0 to 100, like 0.002 or 2E-03",
      ),
      ("s1,0.1 s2,0.004 s3,0.006 s1,0.1", "line 5: the id s1 is used twice"),
    )
    set_rates(rows)
    refusal = CommandResult { exit_code: 2, stderr: "flood: rates.csv: {message}\n" }
    expect run_command(rated_report) == refusal and buy(options: "--rates rates.csv") == refusal
    expect Peers.calls == 0 and whole_report() == report_before
  })
}

test "bad periods, or periods without rates, exit with 2 before anything is called or written" {
  with_tool(() => {
    set_rated_lists()
    (options, message) = each(
      ("--rates rates.csv --return-periods 10,0", "takes whole years"),
      ("--rates rates.csv --return-periods=", "takes whole years"),
      ("--return-periods 10,100,250", "needs --rates"),
    )
    for result in [run_command("{report_command} {options}"), buy(options: options)] {
      expect result.exit_code == 2 and result.stderr.contains("--return-periods {message}")
    }

    expect Peers.calls == 0 and whole_report().all(file => file is none)
  })
}

test "a rates file in the report's folder is never overwritten" {
  with_tool(() => {
    name = each("totals", "gaps", "spending", "annual_by_building", "annual_by_basin", "rates")
    write_file("work/report/{name}.csv", "id,rate\ns1,2\ns2,2\n")
    result = run_command("{report_command} --rates work/report/{name}.csv")
    expect result.exit_code == if name == "rates" { 1 } else { 2 }
    expect read_file("work/report/{name}.csv") == "id,rate\ns1,2\ns2,2\n"
  })
}

// ## Ignored columns

fn report_ignoring(names: Str, options: Str = "") -> CommandResult {
  run_command("{report_command} --ignore-columns '{names}' {options}")
}

// Each of these writes the study of `set_rated_lists`, with columns of the user's own.
fn set_renewals(year: Int, first_value: Int = 900_000) {
  write_file(
    "buildings.csv",
    """
      id,basin,renewal,value
      b1,Tyne,{year}-04-01,{first_value}
      b2,Avon,{year}-06-15,400000
      b3,Tyne,{year}-09-30,250000
      """,
  )
  set_storms(three_storms)
}

fn set_renewals_and_remarks() {
  write_file(
    "buildings.csv",
    """
      remarks,id,basin,renewal,value
      "new roof, new owner",b1,Tyne,2028-04-01,900000
      ,b2,Avon,,400000
      vacant,b3,Tyne,2028-09-30,250000
      """,
  )
  write_file("storms.csv", "id,rain,remarks\ns1,45,\ns2,150,like 1968\ns3,130,\n")
}

fn set_storms_with_rates(first_rate: Str = "0.1") {
  write_file("storms.csv", "id,rate,rain\ns1,{first_rate},45\ns2,0.004,150\ns3,0.006,130\n")
}

test "a report keeps its losses when ignored columns are added or edited, and only then" {
  with_tool(() => {
    set_rated_study()
    set_renewals(2027)
    expect report_ignoring("renewal") == CommandResult { exit_code: 0, stdout: all_bought }

    set_renewals_and_remarks()
    expect report_ignoring("remarks, renewal ,remarks")
      == CommandResult { exit_code: 0, stdout: all_bought }
    expect report_ignoring("remarks", "--ignore-columns renewal").stdout == all_bought

    set_renewals(2028, first_value: 950_000)
    expect report_ignoring("renewal") == CommandResult {
      exit_code: 1,
      stdout: all_bought.replace("9 counted, 0 missing", "6 counted, 3 missing"),
    }

    set_renewals(2027)
    expect run_command(report_command) == CommandResult {
      exit_code: 1,
      stdout: all_bought.replace("9 counted, 0 missing", "0 counted, 9 missing"),
    }
  })
}

test "a run doesn't send ignored columns, and only buys a row again if another one changes" {
  with_tool(() => {
    set_rated_service()
    set_renewals(2027)
    first = buy_ignoring("renewal", 6)
    expect first.exit_code == 0 and first.stdout == all_bought and Peers.started.size == 2

    calls = Peers.calls
    set_renewals_and_remarks()
    expect buy_ignoring("remarks, renewal ,remarks", 6)
      == CommandResult { exit_code: 0, stdout: all_bought }
    expect Peers.calls == calls

    set_renewals(2028, first_value: 950_000)
    third = buy_ignoring("renewal", 6)
    expect third.exit_code == 0 and third.stdout == all_bought.replace("4.00", "6.00")
    expect Peers.started[2..] == ["b1 x s1 s2 s3"]
  })
}

test "rates that are kept in an ignored column of the storms are free to revise" {
  with_tool(() => {
    set_rated_service()
    set_renewals(2027)
    set_storms_with_rates()
    expect buy_ignoring("rate,renewal", 6, "--rates storms.csv").exit_code == 0
    expect report_ignoring("rate,renewal", "--rates storms.csv") == CommandResult {
      exit_code: 0,
      stdout: all_bought + """
        Average annual loss: 936.00.
        10-year loss: 600.00.
        100-year loss: 84000.00.
        250-year loss: 93000.00.

        """,
    }

    calls = Peers.calls
    set_storms_with_rates("0.2")
    revised = buy_ignoring("rate,renewal", 6, "--rates storms.csv")
    expect figures(revised)[0] == "Average annual loss: 996.00." and Peers.calls == calls
  })
}

test "a bad name to ignore exits with 2, before the service is called or the report is touched" {
  with_tool(() => {
    set_renewals(2027)
    set_storms_with_rates()
    if each(true, false) { _ = report_ignoring("rate", "--rates storms.csv") }
    report_before = whole_report()
    (names, message) = each(
      ("rate,Renewal", "neither list has a column named Renewal"),
      ("rate,renewal,basin", "the column basin can't be ignored"),
      ("id", "the column id can't be ignored"),
      ("rate,renewal,", "a name is blank"),
      ("", "a name is blank"),
    )
    refusal = CommandResult { exit_code: 2, stderr: "flood: --ignore-columns: {message}\n" }
    expect report_ignoring(names) == refusal and buy_ignoring(names, 6) == refusal
    expect Peers.calls == 0 and whole_report() == report_before
  })
}

// ## Columns that were sent before they were ignored

// Each building has one of these floors. It loses 100.00 if that's sent as raised, or else 1000.00.
fn set_floors(floors: [Text]) {
  rows = List.filled_by(floors.size, at => "b{at + 1},Avon,100000,{floors[at]}\n")
  write_file("buildings.csv", "id,basin,value,floor\n{rows.join("")}")
  set_storms("s1,1")
  Peers.bill_full_price(pair_price: 1)
}

test "ignoring a column that was sent buys its rows once more, edited or not" {
  with_tool(() => {
    set_floors(["raised"])
    expect buy().exit_code == 0 and losses() == "s1,100.00"

    set_floors([each("ground", "raised"), "ground"])
    expect buy_ignoring("floor").exit_code == 0 and losses() == "s1,2000.00"
    expect Peers.started[1..] == ["b1 b2 x s1"]

    calls = Peers.calls
    set_floors(["raised", "raised"])
    expect buy_ignoring("floor").exit_code == 0 and losses() == "s1,2000.00"
    expect Peers.calls == calls
  })
}

test "an open job with a column that's now ignored is collected, and its rows are bought again" {
  with_tool(() => {
    set_floors(["raised"])
    runs_out = each(true, false)
    if runs_out { Peers.memory = 0 }
    _ = buy(options: "--wait 0s")

    Peers.memory = 1
    expect buy_ignoring("floor").exit_code == 0 and losses() == "s1,1000.00"
    expect account()
      == "{if runs_out { "out_of_memory,2.00" } else { "done,2.01" }},0.00 done,2.01,0.00"

    // The first job's file still says what was sent.
    _ = run_command(report_command)
    expect losses() == if runs_out { "s1,0.00" } else { "s1,100.00" }
  })
}

test "a report only counts the losses of rows that were sent as they would be today" {
  with_tool(() => {
    set_floors(["raised"])
    _ = buy()
    write_job(2, "b2,Avon,100000", "s1,1", done([[100_000]]))
    set_rates("s1,1")
    options = "--rates rates.csv --return-periods 1"
    for floor in ["ground", "raised"] {
      set_floors([floor, "ground"])
      result = report_ignoring("floor", options)
      expect result.exit_code == 1 and gaps() == "b1,s1,not_ordered"
      expect figures(result)
        == ["Average annual loss: at least 1000.00.", "1-year loss: at least 1000.00."]
    }

    expect figures(run_command("{report_command} {options}"))
      == ["Average annual loss: at least 100.00.", "1-year loss: at least 100.00."]
    expect report_ignoring("floor,rain").stdout.starts_with("Pairs: 0 counted, 2 missing.")
  })
}

test "a job with a column that's now ignored is withdrawn, if it never started" {
  with_tool(() => {
    set_floors(["raised"])
    Peers.loses_starts = true
    _ = buy(options: "--wait 0s")

    Peers.loses_starts = false
    expect buy_ignoring("floor").exit_code == 0 and losses() == "s1,1000.00"
    expect account() == "withdrawn,0.00,0.00 done,2.01,0.00"
  })
}

// ## Crashes, races and generated histories
// At each start, the fake checks the budget, and that nothing is being bought twice.

test "whatever fails, the next run finishes, and pays for nothing twice" {
  with_tool(() => {
    Peers.memory = 2
    _ = simulate(() => buy(10))
    expect buy(11).exit_code == 0 and losses() == "s1,7.00 s2,21.00"
    expect account_matches_the_bills() and charged() == 1_000
  })
}

test "whatever fails, a tight budget holds, even if the list then changes" {
  with_tool(() => {
    _ = simulate(() => buy(9, "--wait 0s"))
    set_buildings("b1,Avon,100 b2,Tyne,300 b3,Avon,400")
    expect buy(9).exit_code <= 1
    expect account_matches_the_bills() and charged() <= 900

    expect buy().exit_code == 0 and losses() == "s1,8.00 s2,24.00"
  })
}

test "whatever fails, the totals are never beside the gaps of another study" {
  with_tool(() => {
    _ = buy()
    set_storms("s1,1 s3,5")
    _ = simulate(() => run_command(report_command))
    if read_file("work/report/totals.csv") is not none {
      expect (losses(), gaps()) is ("s1,7.00 s2,21.00", "")
        | ("s1,7.00 s3,0.00", "b1,s3,not_ordered b2,s3,not_ordered b3,s3,not_ordered")
    }
  })
}

test "whatever fails, the totals are never beside annual files from another command" {
  with_tool(() => {
    (first, second) = each(
      (rated_report, rated_report),
      (rated_report, report_command),
      (report_command, rated_report),
    )
    set_rated_study()
    set_buildings("b2,Avon,400000")
    _ = run_command(second)
    new_report = whole_report()
    set_buildings(three_buildings)
    _ = run_command(first)
    old_report = whole_report()

    set_buildings("b2,Avon,400000")
    _ = simulate(() => run_command(second))
    if read_file("work/report/totals.csv") is not none {
      expect whole_report() == old_report or whole_report() == new_report
    }
  })
}

test "of two runs at once, one buys and the other is turned away" {
  with_tool(() => {
    results = simulate(only: [], () => tasks.map_index(2, _ => buy(9)))
    expect results.map(result => result.exit_code).sorted() == [0, 3]
    expect Peers.started.size == 2 and account_matches_the_bills()
  })
}

test "a service that gets a third of its calls wrong still gives the right totals" {
  with_tool(() => {
    Peers.memory = 1
    set_peer("service", :flaky(33))
    expect buy(options: "--patience 1h").exit_code == 0 and losses() == "s1,7.00 s2,21.00"
    expect account_matches_the_bills()
  })
}

data Visit {
  buildings: [Version; 4],
  storms: [Version; 3],
  added_budget: Small,
  max_pairs: Small,
  max_jobs: Small,
  waits: Bool,
  loses_starts: Bool,
}

// Each value is a different power of ten, or twice one, so a total shows just what went into it.
fn named_values(prefix: Str, versions: [Version]) -> List<(Text, Int)> {
  var found = List<(Text, Int)>()
  for at, version in versions {
    if version is not :absent { found.push(("{prefix}{at}", 10.pow(at) * Int(version))) }
  }

  found
}

// Gives every building and storm this note.
fn set_noted_lists(note: Str, buildings: [Text], storms: [Text]) {
  write_file(
    "buildings.csv",
    "id,basin,value,note\n" + buildings.map(row => "{row},{note}\n").join(""),
  )
  write_file("storms.csv", "id,rain,note\n" + storms.map(row => "{row},{note}\n").join(""))
}

// Writes the lists, and runs on them. b1 is in `second_basin`, and the others are in Avon. Unless
// `note` is absent, the lists have a column of notes, which the run ignores.
fn Visit.buy(self, budget: Int, second_basin: Str, note: Version) -> CommandResult {
  buildings = named_values("b", @buildings)
    .map(((id, value)) => "{id},{if id == "b1" { second_basin } else { "Avon" }},{value}")
  storms = named_values("s", @storms).map(((id, rain)) => "{id},{rain}")
  Peers.loses_starts = @loses_starts
  Peers.max_jobs = @max_jobs
  Peers.max_pairs = @max_pairs
  wait_option = if @waits and not @loses_starts { "" } else { "--wait 0s" }
  options = "--max-pairs {@max_pairs} --max-jobs {@max_jobs} {wait_option}"
  if note is not :absent {
    set_noted_lists(note.name, buildings, storms)
    return buy_ignoring("note", budget, options)
  }

  set_buildings(buildings.join(" "))
  set_storms(storms.join(" "))
  buy(budget, options)
}

const no_notes: [Version; 3] = [:absent, :absent, :absent]

// Makes each visit with a budget that has grown, and then calls `inspect`.
fn play(visits: [Visit], second_basin: Str, notes: [Version], inspect: fn(Visit, CommandResult)) {
  var budget = 0
  for at, visit in visits {
    budget += visit.added_budget * 3
    inspect(visit, visit.buy(budget, second_basin, notes[at]))
  }
}

test "over any history, each pair is in its total once or is a gap" (
  visits: [Visit; 3],
  memory: Small,
) {
  with_tool(() => {
    Peers.memory = memory
    play(visits, "Tyne", no_notes, (visit, result) => {
      (buildings, storms) = (named_values("b", visit.buildings), named_values("s", visit.storms))
      missing = columns("work/report/gaps.csv", ["building", "storm"])
      expected = storms.map(((storm, rain)) => {
        counted = buildings.filter(((id, _)) => not missing.contains("{id},{storm}"))
        "{storm},{money.TwoPlaces.units(counted.sum(((_, value)) => value * rain))}"
      })

      expect losses() == expected.join(" ")
      expect result.exit_code == if missing.is_empty() { 0 } else { 1 }
    })

    Peers.loses_starts = false
    Peers.max_jobs = 8
    Peers.max_pairs = 100_000
    expect buy().exit_code == 0 and account_matches_the_bills()
  })
}

// Returns what each run printed, bought and totaled, starting from a new folder.
fn outcomes(visits: [Visit], memory: Small, notes: [Version]) -> List<(Text, List<Text>, Text)> {
  var seen = List<(Text, List<Text>, Text)>()
  Peers.forget_everything()
  Peers.memory = memory
  with_tool(() => {
    play(visits, "Avon", notes, (_, result) => seen.push((result.stdout, Peers.started, losses())))
  })

  seen
}

test "over any history, an ignored column changes no total and nothing that's bought" (
  visits: [Visit; 3],
  memory: Small,
  notes: [Version; 3],
) {
  set_time_limit(120s)
  expect outcomes(visits, memory, notes) == outcomes(visits, memory, no_notes)
}

data Survey {
  is_raised: [Bool; 2],
  is_high_tide: [Bool; 2],
  ignores_floor: Bool,
  ignores_tide: Bool,
  waits: Bool,
}

fn Survey.buy(self, options: Str = "") -> CommandResult {
  (floors, tides) = (
    @is_raised.map(is_raised => if is_raised { "raised" } else { "ground" }),
    @is_high_tide.map(is_high => if is_high { "high" } else { "low" }),
  )
  write_file(
    "buildings.csv",
    "id,basin,value,floor\nb1,Avon,10,{floors[0]}\nb2,Avon,1000,{floors[1]}",
  )
  write_file("storms.csv", "id,rain,tide\ns1,1,{tides[0]}\ns2,3,{tides[1]}")
  var ignored = List<Text>()
  if @ignores_floor { ignored.push("floor") }
  if @ignores_tide { ignored.push("tide") }
  if ignored.is_empty() { return buy(options: options) }
  buy_ignoring(ignored.join(","), options: options)
}

fn totals_after(earlier: [Survey], latest: Survey, memory: Small) -> Text {
  var totals = ""
  Peers.forget_everything()
  Peers.memory = memory
  with_tool(() => {
    for survey in earlier {
      _ = survey.buy(if survey.waits { "" } else { "--wait 0s" })
    }

    expect latest.buy().exit_code == 0
    totals = losses()
  })

  totals
}

test "whatever was bought and ignored before, the totals are those of a new folder" (
  earlier: [Survey; 2],
  latest: Survey,
  memory: Small,
) {
  set_time_limit(120s)
  expect totals_after(earlier, latest, memory) == totals_after([], latest, memory)
}
