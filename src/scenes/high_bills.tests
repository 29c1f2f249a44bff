// Bills above their price, and accepting them. For the lists that each test starts with, Avon's
// price is 6.00 and its bill 5.00, before any surcharge. Tyne's are 4.00 and 3.00.
import server/scenarios {
  CommandResult, Peers, check_all_or_nothing, remove_file, run_command, wait,
}
import /src/fake_service { FakeService }
import /src/main { with_tool }
import ./helpers {
  account, buy, gaps, job_ids, report_command, set_buildings, set_storms, write_job,
  write_three_jobs,
}

with scenarios
with Peers = FakeService.new()

test "after a bill above its price, nothing more is ordered and the account shows the bill" {
  with_tool(() => {
    Peers.surcharge = 101
    result = buy(options: "--max-jobs 1")
    expect result.exit_code == 4 and result.stderr.contains("priced at 6.00 and billed 6.01")
    expect account() == "done,6.01,0.00" and gaps() == "b2,s1,not_ordered b2,s2,not_ordered"
  })
}

test "a bill above its price stops ordering, even if its job gave no losses" {
  with_tool(() => {
    status = each("failed", "out_of_memory")
    if status == "failed" { Peers.failing_basin = "Avon" } else { Peers.memory = 2 }
    Peers.surcharge = 501
    result = buy(options: "--max-jobs 1")
    expect result.exit_code == 4 and result.stderr.contains("priced at 6.00 and billed 6.01")
    expect account() == "{status},6.01,0.00" and Peers.started.size == 1
  })
}

test "a bill of exactly the price doesn't stop ordering" {
  with_tool(() => {
    Peers.surcharge = 100
    expect buy(options: "--max-jobs 1").exit_code == 0
    expect account() == "done,6.00,0.00 done,4.00,0.00"
  })
}

test "after a bill above its price, a job that may never have started is withdrawn" {
  with_tool(() => {
    _ = buy(options: "--max-jobs 1 --wait 0s")
    Peers.loses_starts = true
    _ = buy(options: "--wait 0s")
    expect account() == "running,0.00,6.00 outcome_unknown,0.00,4.00"

    wait(1m)
    Peers.loses_starts = false
    Peers.surcharge = 101
    expect buy().exit_code == 4 and Peers.started == ["b1 b3 x s1 s2"]
    expect account() == "done,6.01,0.00 withdrawn,0.00,0.00"
  })
}

// Each is priced at 2.00 and billed 4.50.
fn set_three_inflated_basins() {
  set_buildings("b1,Avon,100 b2,Tees,200 b3,Wye,400")
  set_storms("s1,1")
  Peers.pair_price = 0
  Peers.surcharge = 350
}

test "a bill above its price stops later runs from ordering" {
  with_tool(() => {
    set_three_inflated_basins()
    for _ in 0..2 {
      expect buy(7, "--max-jobs 1").exit_code == 4 and account() == "done,4.50,0.00"
    }
  })
}

fn accept(id: Str) -> CommandResult { run_command("accept-bill {id} --dir work") }

fn complaint_about(id: Str) -> Text {
  "flood: stopped ordering, as job {id} was priced at 2.00 and billed 4.50."
    + " To accept that bill, run: flood accept-bill {id} --dir work\n"
}

test "accepting a bill lets ordering go on, until the next such bill" {
  with_tool(() => {
    set_three_inflated_basins()
    _ = buy(7, "--max-jobs 1")
    expect accept(job_ids()[0]).exit_code == 0

    result = buy(7, "--max-jobs 1")
    expect result.exit_code == 4 and account() == "done,4.50,0.00 done,4.50,0.00"
    expect result.stderr.ends_with(complaint_about(job_ids()[1]))
    expect result.stderr.count("accept-bill") == 1
  })
}

test "each bill has to be accepted, and meanwhile open jobs are still collected" {
  with_tool(() => {
    set_three_inflated_basins()
    _ = buy(options: "--max-jobs 1 --wait 0s")
    wait(5s)
    _ = buy(options: "--max-jobs 2 --wait 0s")
    wait(5s)
    expect buy(options: "--wait 0s").exit_code == 4
    expect account() == "done,4.50,0.00 running,0.00,2.00"

    expect buy().exit_code == 4 and account() == "done,4.50,0.00 done,4.50,0.00"
    ids = job_ids()
    expect buy().stderr == complaint_about(ids[0]) + complaint_about(ids[1])
    expect run_command(report_command).exit_code == 1

    first = each(0, 1)
    _ = accept(ids[first])
    _ = accept(ids[first])
    expect buy().stderr == complaint_about(ids[1 - first]) and Peers.started.size == 2

    // The last bill is still reported, though nothing is left to order.
    _ = accept(ids[1 - first])
    for _ in 0..2 { expect buy().exit_code == 4 and gaps() == "" }
    expect run_command(report_command).exit_code == 0
    _ = accept(job_ids()[2])
    expect buy().exit_code == 0
  })
}

test "whatever fails, no run orders after a bill above its price" {
  with_tool(() => {
    set_three_inflated_basins()
    _ = simulate(() => buy(7, "--max-jobs 1"))
    expect buy(7, "--max-jobs 1").exit_code == 4 and Peers.started.size == 1
  })
}

test "accept-bill only takes a bill above its price, and changes no amount" {
  with_tool(() => {
    write_three_jobs()
    for _ in 0..2 {
      expect accept("job-1")
        == CommandResult { stdout: "Accepted a bill of 4.50 for a job priced at 2.00.\n" }
    }

    for id in ["job-2", "job-3", "job-9"] {
      result = accept(id)
      expect result.exit_code == 2 and result.stdout == "" and result.stderr.contains(id)
    }

    expect run_command(report_command) == CommandResult {
      exit_code: 1,
      stdout: "Pairs: 2 counted, 1 missing.\nSpending: 6.50 charged, 2.00 held for 1 open job.\n",
    }

    expect Peers.calls == 0
  })
}

test "a bill in an old folder stops ordering, even one cent over for a job with no losses" {
  with_tool(() => {
    write_job(1, "b1,Avon,1", "s1,1", `{"ended":[201,"out_of_memory"]}`)
    expect buy(model: "m2").exit_code == 4 and Peers.calls == 0
    expect accept("job-1")
      == CommandResult { stdout: "Accepted a bill of 2.01 for a job priced at 2.00.\n" }
    expect buy(model: "m2").exit_code == 0
  })
}

test "a bill can't be accepted while another job's file is missing" {
  with_tool(() => {
    write_three_jobs()
    remove_file("work/jobs/000002.json")
    result = accept("job-1")
    expect result.exit_code == 3 and result.stdout == "" and result.stderr.contains("000002.json")
  })
}

test "a bill is accepted for good, or not at all" {
  with_tool(() => {
    set_three_inflated_basins()
    _ = buy(7, "--max-jobs 1")
    check_all_or_nothing("accept-bill {job_ids()[0]} --dir work")
  })
}
