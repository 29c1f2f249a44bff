// Buying a study, and then only what changes.
import server/scenarios { Peers }
import /src/fake_service { FakeService }
import /src/main { with_tool }
import ./helpers { account, buy, columns, gaps, losses, set_buildings, set_storms }

with scenarios
with Peers = FakeService.new()

test "a run buys a job for each basin, and adds up the losses" {
  with_tool(() => {
    result = buy()
    expect result.exit_code == 0
    expect result.stdout
      == "Pairs: 6 counted, 0 missing.\nSpending: 8.00 charged, 0.00 held for 0 open jobs.\n"
    expect losses() == "s1,7.00 s2,21.00" and gaps() == ""
    expect Peers.started == ["b1 b3 x s1 s2", "b2 x s1 s2"]
  })
}

test "a job that runs out of memory is split until it fits" {
  with_tool(() => {
    Peers.memory = 1
    set_buildings("b1,Avon,100 b3,Avon,400")
    expect buy(options: "--max-jobs 1").exit_code == 0
    expect losses() == "s1,5.00 s2,15.00"
    expect Peers.started
      == ["b1 b3 x s1 s2", "b1 b3 x s1", "b1 x s1", "b3 x s1", "b1 b3 x s2", "b1 x s2", "b3 x s2"]
  })
}

test "a pair that's too large by itself is a gap, and isn't bought again" {
  with_tool(() => {
    set_buildings("b1,Avon,100 b3,Avon,400")
    Peers.heavy_rows = ["b3"]
    expect buy().exit_code == 1
    expect losses() == "s1,1.00 s2,3.00" and gaps() == "b3,s1,too_large b3,s2,too_large"

    bought = Peers.started.size
    expect buy().exit_code == 1 and Peers.started.size == bought
  })
}

test "a job that's too large to send is split for free" {
  with_tool(() => {
    Peers.largest_request = 2
    expect buy().exit_code == 0
    expect Peers.started == ["b1 b3 x s1", "b1 b3 x s2", "b2 x s1 s2"]
  })
}

test "--max-pairs limits the size of a job" {
  with_tool(() => {
    expect buy(options: "--max-pairs 3").exit_code == 0
    expect Peers.started == ["b1 b3 x s1", "b1 b3 x s2", "b2 x s1 s2"]
  })
}

test "--max-jobs limits the open jobs, counting those of an earlier run" {
  with_tool(() => {
    limit = each(1..=5)
    Peers.max_jobs = limit
    options = "--max-pairs 1 --max-jobs {limit}"
    for _ in 0..2 {
      expect buy(options: "{options} --wait 0s").exit_code == 1
      expect account().count("running") == limit and Peers.started.size == limit
    }

    expect buy(options: options).exit_code == 0 and Peers.started.size == 6
  })
}

test "when the lists change, only the remainder is bought" {
  with_tool(() => {
    _ = buy()
    set_buildings("b4,Tyne,800 b3,Avon,500 b1,Avon,100")
    expect buy().exit_code == 0 and losses() == "s1,14.00 s2,42.00"
    expect Peers.started[2..] == ["b4 x s1 s2", "b3 x s1 s2"]

    set_storms("s1,1 s2,2")
    expect buy().exit_code == 0 and losses() == "s1,14.00 s2,28.00"
    expect Peers.started[4..] == ["b4 x s2", "b3 b1 x s2"]

    // Going back to the first lists costs nothing.
    set_buildings("b1,Avon,100 b2,Tyne,200 b3,Avon,400")
    set_storms("s1,1 s2,3")
    expect buy().exit_code == 0 and losses() == "s1,7.00 s2,21.00" and Peers.started.size == 6

    expect buy(model: "m2").exit_code == 0 and losses() == "s1,14.00 s2,42.00"
  })
}

test "a job that fails is tried again by the next run, and not by this one" {
  with_tool(() => {
    Peers.failing_basin = "Tyne"
    expect buy().exit_code == 1 and gaps() == "b2,s1,failed b2,s2,failed"
    expect account() == "done,5.00,0.00 failed,1.00,0.00"

    Peers.failing_basin = ""
    expect buy().exit_code == 0 and Peers.started[2..] == ["b2 x s1 s2"]
  })
}

test "a job whose quote expires is ordered again by the next run, and not by this one" {
  with_tool(() => {
    Peers.quotes_expire = true
    expect buy().exit_code == 1 and account() == "withdrawn,0.00,0.00 withdrawn,0.00,0.00"

    Peers.quotes_expire = false
    expect buy().exit_code == 0 and Peers.started.size == 2
  })
}

test "a job that an earlier run left open, and that fails, is ordered again once" {
  with_tool(() => {
    set_buildings("b2,Tyne,200")
    Peers.failing_basin = "Tyne"
    expect buy(options: "--wait 0s").exit_code == 1 and account() == "running,0.00,4.00"

    if each(true, false) {
      expect buy().exit_code == 1 and account() == "failed,1.00,0.00 failed,1.00,0.00"
    } else {
      Peers.failing_basin = ""
      expect buy().exit_code == 0 and account() == "failed,1.00,0.00 done,3.00,0.00"
    }
  })
}

test "a piece that the service refuses is a gap, with its reason" {
  with_tool(() => {
    set_buildings("b1,Avon,100 b2,Tyne,200")
    Peers.refused_basin = "Avon"
    expect buy().exit_code == 1 and losses() == "s1,2.00 s2,6.00"
    expect columns("work/report/gaps.csv", ["building", "reason", "detail"])
      == "b1,refused,no such basin b1,refused,no such basin"

    Peers.largest_request = 0
    expect buy().exit_code == 1 and gaps() == "b1,s1,refused b1,s2,refused"
  })
}
