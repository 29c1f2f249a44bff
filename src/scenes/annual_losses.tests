// Annual and return-period losses.
import server/scenarios { CommandResult, Peers, read_file, run_command, write_file }
import /src/fake_service { FakeService }
import /src/main { with_tool }
import ./helpers {
  all_bought, buy, by_basin, by_building, columns, done, figures, rated_report, report_command,
  report_files, set_buildings, set_rated_lists, set_rated_service, set_rated_study, set_rates,
  set_storms, three_buildings, three_storms, whole_report, write_job,
}

with scenarios
with Peers = FakeService.new()

// `flood` is `report` or `run`, on the study of `set_rated_lists`.
fn expect_first_and_revised_figures(flood: fn(Str) -> CommandResult) {
  expect flood("--rates rates.csv") == CommandResult {
    exit_code: 0,
    stdout: all_bought + """
      Average annual loss: 936.00.
      10-year loss: 600.00.
      100-year loss: 84000.00.
      250-year loss: 93000.00.

      """,
  }

  expect read_file("work/report/annual_by_building.csv") == """
    basin,building,annual_loss,pairs_missing
    Tyne,b1,318.00,0
    Avon,b2,434.00,0
    Tyne,b3,184.00,0

    """
  expect read_file("work/report/annual_by_basin.csv") == """
    basin,annual_loss,pairs_missing,loss_10,loss_100,loss_250
    Tyne,502.00,0,100.00,3000.00,80000.00
    Avon,434.00,0,500.00,4000.00,90000.00

    """

  calls = Peers.calls
  write_file(
    "rates.csv",
    "rate,id,source\n0,s3,retired\n0.5,s9,not in this study\n2E-03,s2,\n0.3,s1,gauges\n",
  )
  expect flood("--rates rates.csv --return-periods 1000,2,100,100") == CommandResult {
    exit_code: 0,
    stdout: all_bought + """
      Average annual loss: 366.00.
      2-year loss: 0.00.
      100-year loss: 600.00.
      1000-year loss: 93000.00.

      """,
  }

  expect Peers.calls == calls
}

test "rates give annual and return-period losses" {
  with_tool(() => {
    set_rated_study()
    expect_first_and_revised_figures(options => run_command("{report_command} {options}"))
  })
}

test "a run gives annual and return-period losses, and revising the rates is free" {
  with_tool(() => {
    set_rated_service()

    // Unlike `report`, a run logs its jobs' progress.
    expect_first_and_revised_figures(options => CommandResult { ..buy(4, options), stderr: "" })

    calls = Peers.calls
    expect buy(4).stdout == all_bought and Peers.calls == calls and by_basin() is none
  })
}

const nothing_known: List<Text> = [
  "Average annual loss: at least 0.00.",
  "10-year loss: at least 0.00.",
  "100-year loss: at least 0.00.",
  "250-year loss: at least 0.00.",
]

test "a run that's over budget gives the annual figures, and then what the rest costs" {
  with_tool(() => {
    set_rated_service()
    result = buy(0, "--rates rates.csv")
    expect result.exit_code == 1
    expect figures(result) == nothing_known + ["Over budget: the rest was quoted at 4.00."]
  })
}

test "a run that stops early still gives the annual figures" {
  with_tool(() => {
    set_rated_service()
    (option, exit_code) = each(("--wait 0s", 1), ("--patience 10s", 4))
    Peers.last_answered_call = if exit_code == 4 { 0 } else { none }
    result = buy(4, "--rates rates.csv {option}")
    expect result.exit_code == exit_code and figures(result) == nothing_known
    expect columns("work/report/annual_by_basin.csv", ["basin", "pairs_missing"]) == "Tyne,6 Avon,3"
  })
}

test "a basin adds up its buildings' rounded figures" {
  with_tool(() => {
    buildings = "b1,Avon,1 b2,Avon,1 b3,Avon,1 b4,Avon,1"
    set_buildings(buildings)
    set_storms(three_storms)
    set_rates("s1,0.7 s2,0.2 s3,0.1")
    write_job(1, buildings, three_storms, done([[0, 0, 5], [0, 2, 4], [0, 0, 5], [115, 50, 0]]))
    expect figures(run_command("{rated_report} --return-periods 1,2"))
      == ["Average annual loss: 0.94.", "1-year loss: 0.14.", "2-year loss: 1.15."]
    expect columns("work/report/annual_by_building.csv", ["annual_loss"]) == "0.01 0.01 0.01 0.91"
  })
}

test "the largest losses, rates and periods are exact" {
  with_tool(() => {
    set_buildings("b1,Avon,1 b2,Avon,1")
    set_rates("s1,100 s2,3.33333333666667E-07")
    most = 100_000_000_000_000
    write_job(1, "b1,Avon,1 b2,Avon,1", "s1,1 s2,3", done([[most - 1, most], [most, most]]))
    expect figures(run_command("{rated_report} --return-periods 1000000"))
      == ["Average annual loss: 200000000666665.66.", "1000000-year loss: 1999999999999.99."]
  })
}

test "a storm whose rate is 1/N, to 15 places, gives the N-year loss" {
  with_tool(() => {
    set_buildings("b1,Avon,1")
    write_job(1, "b1,Avon,1", "s1,1 s2,3", done([[9_000_000, 10_000]]))
    (rates, years, average, amounts) = each(
      ("s1,0.013333333333333334 s2,0.1", "74,75,76", "1210.00", "100.00,90000.00,90000.00"),
      ("s1,0.013333333333332 s2,0.1", "75,76", "1210.00", "100.00,90000.00"),
      ("s1,3.33333333333333E-03 s2,0.03", "29,30,300", "303.00", "0.00,100.00,90000.00"),
      ("s1,0.006666666666666 s2,0.1", "150,151", "610.00", "100.00,90000.00"),
    )
    set_rates(rates)
    printed = figures(run_command("{rated_report} --return-periods {years}"))
    expect printed.map(line => Text(line.cut_last(' ').1 else "").replace(".00.", ".00")).join(",")
      == "{average},{amounts}"
    expect (by_basin() else "").ends_with(" Avon,{average},0,{amounts}")
  })
}

test "a figure that leaves out a pair says so" {
  with_tool(() => {
    set_rated_study()
    set_buildings(three_buildings.replace("900000", "950000"))
    result = run_command(rated_report)
    expect result.exit_code == 1 and result.stdout.starts_with("Pairs: 6 counted, 3 missing.")
    expect figures(result) == [
      "Average annual loss: at least 618.00.",
      "10-year loss: at least 500.00.",
      "100-year loss: at least 34000.00.",
      "250-year loss: at least 91000.00.",
    ]
    expect by_building()
      == "basin,building,annual_loss,pairs_missing Tyne,b1,0.00,3 Avon,b2,434.00,0 Tyne,b3,184.00,0"
    expect by_basin()
      == "basin,annual_loss,pairs_missing,loss_10,loss_100,loss_250"
        + " Tyne,184.00,3,0.00,1000.00,30000.00 Avon,434.00,0,500.00,4000.00,90000.00"
  })
}

test "without rates, the annual files are removed and the rest is the same" {
  with_tool(() => {
    set_rated_study()
    _ = run_command(rated_report)
    with_rates = report_files()
    expect run_command(report_command) == CommandResult { exit_code: 0, stdout: all_bought }
    expect by_building() is none and by_basin() is none and report_files() == with_rates
  })
}

test "a spreadsheet won't run a name in the annual files" {
  with_tool(() => {
    set_rated_lists()
    set_buildings("@b1,=1+1,1")
    _ = run_command(rated_report)
    expect columns("work/report/annual_by_building.csv", ["basin", "building"]) == "'=1+1,'@b1"
    expect columns("work/report/annual_by_basin.csv", ["basin"]) == "'=1+1"
  })
}

test "bad rates exit with 2, before the service is called or the report is touched" {
  with_tool(() => {
    set_rated_lists()
    _ = run_command(rated_report)
    report_before = whole_report()
    set_buildings("b4,Avon,1")
    (rows, message) = each(
      ("s1,0.1 s3,0.006", "there's no rate for the storm s2"),
      (
        "s1,0.1 s2,0.4% s3,0.006",
        "line 3: the rate has to be a number from 0 to 100, like 0.002 or 2E-03",
      ),
      ("s1,0.1 s2,0.004 s3,0.006 s1,0.1", "line 5: the id s1 is used twice"),
    )
    set_rates(rows)
    refusal = CommandResult { exit_code: 2, stderr: "flood: rates.csv: {message}\n" }
    expect run_command(rated_report) == refusal and buy(options: "--rates rates.csv") == refusal
    expect Peers.calls == 0 and whole_report() == report_before
  })
}

test "bad periods, or periods without rates, exit with 2 before anything is called or written" {
  with_tool(() => {
    set_rated_lists()
    (options, message) = each(
      ("--rates rates.csv --return-periods 10,0", "takes whole years"),
      ("--rates rates.csv --return-periods=", "takes whole years"),
      ("--return-periods 10,100,250", "needs --rates"),
    )
    for result in [run_command("{report_command} {options}"), buy(options: options)] {
      expect result.exit_code == 2 and result.stderr.contains("--return-periods {message}")
    }

    expect Peers.calls == 0 and whole_report().all(file => file is none)
  })
}

test "a rates file in the report's folder is never overwritten" {
  with_tool(() => {
    name = each("totals", "gaps", "spending", "annual_by_building", "annual_by_basin", "rates")
    write_file("work/report/{name}.csv", "id,rate\ns1,2\ns2,2\n")
    result = run_command("{report_command} --rates work/report/{name}.csv")
    expect result.exit_code == if name == "rates" { 1 } else { 2 }
    expect read_file("work/report/{name}.csv") == "id,rate\ns1,2\ns2,2\n"
  })
}
