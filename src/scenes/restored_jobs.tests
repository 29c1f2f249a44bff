// A job's file that's restored from a backup, from when the job was still open.
import server/scenarios { Peers, wait, write_file }
import /src/fake_service { FakeService }
import /src/main { with_tool }
import ./helpers {
  Small, account, account_matches_the_bills, back_up_first_job, buy, first_job, gaps, job_ids,
  losses, set_buildings, set_storms, write_off_job,
}

with scenarios
with Peers = FakeService.new()

test "a restored job that ends with no losses doesn't buy again what later jobs bought" {
  with_tool(() => {
    set_buildings("b1,Avon,100 b3,Avon,400")
    if each(true, false) { Peers.memory = 2 } else { Peers.failing_basin = "Avon" }
    _ = buy(options: "--wait 0s")
    backup = back_up_first_job()
    Peers.failing_basin = ""
    wait(1m)
    _ = buy(options: each("", "--wait 0s"))  // The later jobs are done, or are still running.
    bought = Peers.started.size
    expect bought > 1

    write_file(first_job, backup)
    expect buy().exit_code == 0 and losses() == "s1,5.00 s2,15.00"
    expect Peers.started.size == bought and account_matches_the_bills()
  })
}

test "a restored job that never started is withdrawn, if a later job has bought any of it" {
  with_tool(() => {
    set_buildings("b1,Avon,100 b3,Avon,400")
    Peers.loses_starts = true
    _ = buy(options: "--wait 0s")
    backup = back_up_first_job()
    Peers.loses_starts = false
    expect write_off_job(job_ids()[0]).exit_code == 0
    set_buildings("b1,Avon,100")
    expect buy().exit_code == 0

    write_file(first_job, backup)
    set_buildings("b1,Avon,100 b3,Avon,400")
    expect buy().exit_code == 1 and gaps() == "b3,s1,not_ordered b3,s2,not_ordered"
    expect account() == "withdrawn,0.00,0.00 done,3.00,0.00"
    expect buy().exit_code == 0 and Peers.started == ["b1 x s1 s2", "b3 x s1 s2"]
  })
}

test "a restored job that never started is withdrawn, if its work has since run out of memory" {
  with_tool(() => {
    set_buildings("b1,Avon,100")
    Peers.heavy_rows = ["b1"]
    set_storms("s1,1")
    Peers.loses_starts = true
    _ = buy(options: "--wait 0s")
    backup = back_up_first_job()
    Peers.loses_starts = false
    expect write_off_job(job_ids()[0]).exit_code == 0
    _ = buy()

    write_file(first_job, backup)
    expect buy().exit_code == 1 and gaps() == "b1,s1,too_large"
    expect account() == "withdrawn,0.00,0.00 out_of_memory,1.00,0.00"
  })
}

type LaterFate = done | failed | out_of_memory

test "whatever happened since its backup, a restored job pays for nothing again" (
  later_buildings: [Bool; 2],
  later_rounds: Small,
  max_pairs: Small,
) {
  with_tool(() => {
    (had_started, later_fate) = (each(true, false), each(LaterFate.all))
    buildings: List<Text> = ["b1,Avon,100", "b3,Avon,400"]
    set_buildings(buildings.join(" "))
    Peers.failing_basin = "Avon"
    Peers.loses_starts = not had_started
    _ = buy(options: "--wait 0s")
    backup = back_up_first_job()
    if not had_started { expect write_off_job(job_ids()[0]).exit_code == 0 }

    Peers.loses_starts = false
    if later_fate is not :failed { Peers.failing_basin = "" }
    if later_fate is :out_of_memory { Peers.memory = 0 }
    set_buildings(
      List.filled_by(2, at => if later_buildings[at] { buildings[at] } else { "" }).join(" ")
    )
    for _ in 0..later_rounds {
      wait(1m)
      _ = buy(options: "--max-pairs {max_pairs} --wait 0s")
    }

    write_file(first_job, backup)
    set_buildings(buildings.join(" "))
    Peers.failing_basin = ""
    for _ in 0..2 { _ = buy() }
    expect account_matches_the_bills()
    if later_fate is :out_of_memory {
      expect gaps().count("too_large") == 4
    } else {
      expect losses() == "s1,5.00 s2,15.00"
    }
  })
}
