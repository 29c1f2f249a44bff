// The budget, and the amount that's over it. For the lists that each test starts with, Avon's price
// is 6.00 and its bill 5.00. Tyne's are 4.00 and 3.00.
import server/scenarios { Peers, run_command }
import /src/fake_service { FakeService }
import /src/main { with_tool }
import ./helpers {
  Few, Small, account, buy, columns, gaps, job_ids, losses, run_line, set_buildings, set_storms,
}

with scenarios
with Peers = FakeService.new()

test "what doesn't fit the budget is a gap, and what does is still bought" {
  with_tool(() => {
    result = buy(5)
    expect result.exit_code == 1 and losses() == "s1,2.00 s2,6.00"
    expect result.stdout.ends_with("Over budget: the rest was quoted at 6.00.\n")
    expect gaps() == "b1,s1,over_budget b1,s2,over_budget b3,s1,over_budget b3,s2,over_budget"
  })
}

test "a building's gaps can have different reasons, and all that didn't fit is added up" {
  with_tool(() => {
    set_buildings("b2,Tyne,200")
    set_storms("s1,1 s2,3 s3,5")
    result = buy(3, "--max-pairs 1 --wait 0s")
    expect gaps() == "b2,s1,running b2,s2,over_budget b2,s3,over_budget"
    expect result.stdout.ends_with("Over budget: the rest was quoted at 6.00.\n")
  })
}

test "a run that has no quote for some of the rest says that its amount over budget is a part" {
  with_tool(() => {
    rows = List.filled_by(30, at => "b{at},basin{max(at, 9)},1")
    set_buildings(rows.join(" "))
    set_storms("s1,1")
    Peers.bill_full_price(pair_price: 10)
    Peers.budget = 250
    (wait_option, line) = each(
      ("--wait 0s", "Over budget: part of the rest was quoted at 3.00."),
      ("", "Over budget: the rest was quoted at 42.90."),
    )
    result = run_command(run_line("2.50", "--max-jobs 1 {wait_option}"))
    expect result.exit_code == 1 and result.stdout.lines().last() == line
  })
}

test "the budget covers all runs together" {
  with_tool(() => {
    expect buy(8).exit_code == 1 and account() == "done,5.00,0.00"
    expect buy(8).exit_code == 1 and account() == "done,5.00,0.00"
    expect buy(0).exit_code == 1 and account() == "done,5.00,0.00"
    expect buy(9).exit_code == 0 and account() == "done,5.00,0.00 done,3.00,0.00"
  })
}

test "money that a bill leaves over is used in the same run" {
  with_tool(() => { expect buy(9).exit_code == 0 })
}

test "a budget has to be an amount of money" {
  with_tool(() => {
    budget = each("-1", "1.005", "lots", "1000000000000.01")
    expect run_command(run_line(budget)).exit_code == 2
  })
}

type Snag = none_at_all | unquotable | refused | heavy | failing

test "however a run ends, its amount over budget is what the rest costs, or is called a part" (
  snags: [Snag; 4],
  budget: Few,
  max_jobs: Small,
  waits: Bool,
  answered_calls: Few?,
) {
  with_tool(() => {
    // Each piece is one pair, whose price is 3.00.
    var rows = List<Text>()
    for at, snag in snags {
      rows.push("b{at},{if snag is :failing { "Tyne" } else { "Avon" }},1")
      if snag is :unquotable { Peers.unquotable.push("b{at}") }
      if snag is :refused { Peers.refused_rows.push("b{at}") }
      if snag is :heavy { Peers.heavy_rows.push("b{at}") }
    }

    set_buildings(rows.join(" "))
    set_storms("s1,1")
    Peers.failing_basin = "Tyne"
    Peers.last_answered_call = answered_calls
    limit = if waits { "--patience 10s" } else { "--wait 0s" }
    line = buy(budget, "--max-pairs 1 --max-jobs {max_jobs} {limit}").stdout.lines()[2..].join("")

    (reasons, ordered) = (gaps(), job_ids().size)
    quoted = 3 * reasons.count("over_budget")
    if quoted == 0 {
      expect line == ""
    } else if reasons.contains("not_ordered") or reasons.contains("failed") {
      expect line == "Over budget: part of the rest was quoted at {quoted}.00."
    } else {
      expect line == "Over budget: the rest was quoted at {quoted}.00."

      // A job that was left open may still fail, and then it's ordered again.
      open_failures = columns("work/report/spending.csv", ["basin"]).count("Tyne")
      Peers.last_answered_call = none
      _ = buy(options: "--max-pairs 1")
      expect 3 * (job_ids().size - ordered - open_failures) == quoted
    }
  })
}
