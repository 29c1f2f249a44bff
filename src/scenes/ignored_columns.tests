// The user's own columns, which --ignore-columns names.
import server/scenarios { CommandResult, Peers, run_command, write_file }
import /src/fake_service { FakeService }
import /src/main { with_tool }
import ./helpers {
  Small, account, all_bought, buy, buy_ignoring, done, figures, gaps, losses, report_command,
  set_rated_service, set_rated_study, set_rates, set_storms, three_storms, whole_report, write_job,
}

with scenarios
with Peers = FakeService.new()

fn report_ignoring(names: Str, options: Str = "") -> CommandResult {
  run_command("{report_command} --ignore-columns '{names}' {options}")
}

// Each of these writes the study of `set_rated_lists`, with columns of the user's own.
fn set_renewals(year: Int, first_value: Int = 900_000) {
  write_file(
    "buildings.csv",
    """
      id,basin,renewal,value
      b1,Tyne,{year}-04-01,{first_value}
      b2,Avon,{year}-06-15,400000
      b3,Tyne,{year}-09-30,250000
      """,
  )
  set_storms(three_storms)
}

fn set_renewals_and_remarks() {
  write_file(
    "buildings.csv",
    """
      remarks,id,basin,renewal,value
      "new roof, new owner",b1,Tyne,2028-04-01,900000
      ,b2,Avon,,400000
      vacant,b3,Tyne,2028-09-30,250000
      """,
  )
  write_file("storms.csv", "id,rain,remarks\ns1,45,\ns2,150,like 1968\ns3,130,\n")
}

fn set_storms_with_rates(first_rate: Str = "0.1") {
  write_file("storms.csv", "id,rate,rain\ns1,{first_rate},45\ns2,0.004,150\ns3,0.006,130\n")
}

test "a report keeps its losses when ignored columns are added or edited, and only then" {
  with_tool(() => {
    set_rated_study()
    set_renewals(2027)
    expect report_ignoring("renewal") == CommandResult { exit_code: 0, stdout: all_bought }

    set_renewals_and_remarks()
    expect report_ignoring("remarks, renewal ,remarks")
      == CommandResult { exit_code: 0, stdout: all_bought }
    expect report_ignoring("remarks", "--ignore-columns renewal").stdout == all_bought

    set_renewals(2028, first_value: 950_000)
    expect report_ignoring("renewal") == CommandResult {
      exit_code: 1,
      stdout: all_bought.replace("9 counted, 0 missing", "6 counted, 3 missing"),
    }

    set_renewals(2027)
    expect run_command(report_command) == CommandResult {
      exit_code: 1,
      stdout: all_bought.replace("9 counted, 0 missing", "0 counted, 9 missing"),
    }
  })
}

test "a run doesn't send ignored columns, and only buys a row again if another one changes" {
  with_tool(() => {
    set_rated_service()
    set_renewals(2027)
    first = buy_ignoring("renewal", 6)
    expect first.exit_code == 0 and first.stdout == all_bought and Peers.started.size == 2

    calls = Peers.calls
    set_renewals_and_remarks()
    expect buy_ignoring("remarks, renewal ,remarks", 6)
      == CommandResult { exit_code: 0, stdout: all_bought }
    expect Peers.calls == calls

    set_renewals(2028, first_value: 950_000)
    third = buy_ignoring("renewal", 6)
    expect third.exit_code == 0 and third.stdout == all_bought.replace("4.00", "6.00")
    expect Peers.started[2..] == ["b1 x s1 s2 s3"]
  })
}

test "rates that are kept in an ignored column of the storms are free to revise" {
  with_tool(() => {
    set_rated_service()
    set_renewals(2027)
    set_storms_with_rates()
    expect buy_ignoring("rate,renewal", 6, "--rates storms.csv").exit_code == 0
    expect report_ignoring("rate,renewal", "--rates storms.csv") == CommandResult {
      exit_code: 0,
      stdout: all_bought + """
        Average annual loss: 936.00.
        10-year loss: 600.00.
        100-year loss: 84000.00.
        250-year loss: 93000.00.

        """,
    }

    calls = Peers.calls
    set_storms_with_rates("0.2")
    revised = buy_ignoring("rate,renewal", 6, "--rates storms.csv")
    expect figures(revised)[0] == "Average annual loss: 996.00." and Peers.calls == calls
  })
}

test "a bad name to ignore exits with 2, before the service is called or the report is touched" {
  with_tool(() => {
    set_renewals(2027)
    set_storms_with_rates()
    if each(true, false) { _ = report_ignoring("rate", "--rates storms.csv") }
    report_before = whole_report()
    (names, message) = each(
      ("rate,Renewal", "neither list has a column named Renewal"),
      ("rate,renewal,basin", "the column basin can't be ignored"),
      ("id", "the column id can't be ignored"),
      ("rate,renewal,", "a name is blank"),
      ("", "a name is blank"),
    )
    refusal = CommandResult { exit_code: 2, stderr: "flood: --ignore-columns: {message}\n" }
    expect report_ignoring(names) == refusal and buy_ignoring(names, 6) == refusal
    expect Peers.calls == 0 and whole_report() == report_before
  })
}

// ## Columns that were sent before they were ignored

// Each building has one of these floors. It loses 100.00 if that's sent as raised, or else 1000.00.
fn set_floors(floors: [Text]) {
  rows = List.filled_by(floors.size, at => "b{at + 1},Avon,100000,{floors[at]}\n")
  write_file("buildings.csv", "id,basin,value,floor\n{rows.join("")}")
  set_storms("s1,1")
  Peers.bill_full_price(pair_price: 1)
}

test "ignoring a column that was sent buys its rows once more, edited or not" {
  with_tool(() => {
    set_floors(["raised"])
    expect buy().exit_code == 0 and losses() == "s1,100.00"

    set_floors([each("ground", "raised"), "ground"])
    expect buy_ignoring("floor").exit_code == 0 and losses() == "s1,2000.00"
    expect Peers.started[1..] == ["b1 b2 x s1"]

    calls = Peers.calls
    set_floors(["raised", "raised"])
    expect buy_ignoring("floor").exit_code == 0 and losses() == "s1,2000.00"
    expect Peers.calls == calls
  })
}

test "an open job with a column that's now ignored is collected, and its rows are bought again" {
  with_tool(() => {
    set_floors(["raised"])
    runs_out = each(true, false)
    if runs_out { Peers.memory = 0 }
    _ = buy(options: "--wait 0s")

    Peers.memory = 1
    expect buy_ignoring("floor").exit_code == 0 and losses() == "s1,1000.00"
    expect account()
      == "{if runs_out { "out_of_memory,2.00" } else { "done,2.01" }},0.00 done,2.01,0.00"

    // The first job's file still says what was sent.
    _ = run_command(report_command)
    expect losses() == if runs_out { "s1,0.00" } else { "s1,100.00" }
  })
}

test "a report only counts the losses of rows that were sent as they would be today" {
  with_tool(() => {
    set_floors(["raised"])
    _ = buy()
    write_job(2, "b2,Avon,100000", "s1,1", done([[100_000]]))
    set_rates("s1,1")
    options = "--rates rates.csv --return-periods 1"
    for floor in ["ground", "raised"] {
      set_floors([floor, "ground"])
      result = report_ignoring("floor", options)
      expect result.exit_code == 1 and gaps() == "b1,s1,not_ordered"
      expect figures(result)
        == ["Average annual loss: at least 1000.00.", "1-year loss: at least 1000.00."]
    }

    expect figures(run_command("{report_command} {options}"))
      == ["Average annual loss: at least 100.00.", "1-year loss: at least 100.00."]
    expect report_ignoring("floor,rain").stdout.starts_with("Pairs: 0 counted, 2 missing.")
  })
}

test "a job with a column that's now ignored is withdrawn, if it never started" {
  with_tool(() => {
    set_floors(["raised"])
    Peers.loses_starts = true
    _ = buy(options: "--wait 0s")

    Peers.loses_starts = false
    expect buy_ignoring("floor").exit_code == 0 and losses() == "s1,1000.00"
    expect account() == "withdrawn,0.00,0.00 done,2.01,0.00"
  })
}

data Survey {
  is_raised: [Bool; 2],
  is_high_tide: [Bool; 2],
  ignores_floor: Bool,
  ignores_tide: Bool,
  waits: Bool,
}

fn Survey.buy(self, options: Str = "") -> CommandResult {
  (floors, tides) = (
    @is_raised.map(is_raised => if is_raised { "raised" } else { "ground" }),
    @is_high_tide.map(is_high => if is_high { "high" } else { "low" }),
  )
  write_file(
    "buildings.csv",
    "id,basin,value,floor\nb1,Avon,10,{floors[0]}\nb2,Avon,1000,{floors[1]}",
  )
  write_file("storms.csv", "id,rain,tide\ns1,1,{tides[0]}\ns2,3,{tides[1]}")
  var ignored = List<Text>()
  if @ignores_floor { ignored.push("floor") }
  if @ignores_tide { ignored.push("tide") }
  if ignored.is_empty() { return buy(options: options) }
  buy_ignoring(ignored.join(","), options: options)
}

fn totals_after(earlier: [Survey], latest: Survey, memory: Small) -> Text {
  var totals = ""
  Peers.forget_everything()
  Peers.memory = memory
  with_tool(() => {
    for survey in earlier {
      _ = survey.buy(if survey.waits { "" } else { "--wait 0s" })
    }

    expect latest.buy().exit_code == 0
    totals = losses()
  })

  totals
}

test "whatever was bought and ignored before, the totals are those of a new folder" (
  earlier: [Survey; 2],
  latest: Survey,
  memory: Small,
) {
  set_time_limit(120s)
  expect totals_after(earlier, latest, memory) == totals_after([], latest, memory)
}
