// Crashes, faults and races. At each start, the fake service checks the budget, and that nothing is
// being bought twice.
import tasks
import server/scenarios { Peers, read_file, run_command, set_peer }
import /src/fake_service { FakeService }
import /src/main { with_tool }
import ./helpers {
  account_matches_the_bills, buy, charged, gaps, losses, rated_report, report_command,
  set_buildings, set_rated_study, set_storms, three_buildings, whole_report,
}

with scenarios
with Peers = FakeService.new()

test "whatever fails, the next run finishes, and pays for nothing twice" {
  with_tool(() => {
    Peers.memory = 2
    _ = simulate(() => buy(10))
    expect buy(11).exit_code == 0 and losses() == "s1,7.00 s2,21.00"
    expect account_matches_the_bills() and charged() == 1_000
  })
}

test "whatever fails, a tight budget holds, even if the list then changes" {
  with_tool(() => {
    _ = simulate(() => buy(9, "--wait 0s"))
    set_buildings("b1,Avon,100 b2,Tyne,300 b3,Avon,400")
    expect buy(9).exit_code <= 1
    expect account_matches_the_bills() and charged() <= 900

    expect buy().exit_code == 0 and losses() == "s1,8.00 s2,24.00"
  })
}

test "whatever fails, the totals are never beside the gaps of another study" {
  with_tool(() => {
    _ = buy()
    set_storms("s1,1 s3,5")
    _ = simulate(() => run_command(report_command))
    if read_file("work/report/totals.csv") is not none {
      expect (losses(), gaps()) is ("s1,7.00 s2,21.00", "")
        | ("s1,7.00 s3,0.00", "b1,s3,not_ordered b2,s3,not_ordered b3,s3,not_ordered")
    }
  })
}

test "whatever fails, the totals are never beside annual files from another command" {
  with_tool(() => {
    (first, second) = each(
      (rated_report, rated_report),
      (rated_report, report_command),
      (report_command, rated_report),
    )
    set_rated_study()
    set_buildings("b2,Avon,400000")
    _ = run_command(second)
    new_report = whole_report()
    set_buildings(three_buildings)
    _ = run_command(first)
    old_report = whole_report()

    set_buildings("b2,Avon,400000")
    _ = simulate(() => run_command(second))
    if read_file("work/report/totals.csv") is not none {
      expect whole_report() == old_report or whole_report() == new_report
    }
  })
}

test "of two runs at once, one buys and the other is turned away" {
  with_tool(() => {
    results = simulate(only: [], () => tasks.map_index(2, _ => buy(9)))
    expect results.map(result => result.exit_code).sorted() == [0, 3]
    expect Peers.started.size == 2 and account_matches_the_bills()
  })
}

test "a service that gets a third of its calls wrong still gives the right totals" {
  with_tool(() => {
    Peers.memory = 1
    set_peer("service", :flaky(33))
    expect buy(options: "--patience 1h").exit_code == 0 and losses() == "s1,7.00 s2,21.00"
    expect account_matches_the_bills()
  })
}
