import system { FakeDisk }
import ./ledger { State }
import ./samples { job_for, study_of }

with Fs, Disk, FileInfo, FileControl = FakeDisk.new()

fn job_named(id: Str, buildings: Str, storms: Str, take state: State) -> Job {
  Job { ..job_for(study_of(buildings, storms), state), id }
}

test "each kind of job shows in the totals, the gaps and the account" {
  today = study_of("b1,Avon,1 b2,Avon,1 b3,Tyne,1 b4,Tyne,1", "s1,5 s2,5")
  jobs = [
    job_named("a", "b1,Avon,1 b2,Avon,1", "s1,5 s2,5", :ended(3, :out_of_memory)),
    job_named("b", "b1,Avon,1 b2,Avon,1", "s1,5", :ended(9, :done([[150], [10_000]]))),
    job_named("c", "b1,Avon,1", "s2,5", :ended(2, :out_of_memory)),
    job_named("d", "b3,Tyne,1", "s1,5", :unconfirmed),
    job_named("e", "b3,Tyne,1", "s2,5", :running),
    job_named("f", "b4,Tyne,1", "s1,5", :ended(1, :failed("=1+1"))),
    job_named("g", "b4,Tyne,1", "s2,5", :ended(10, :written_off)),
  ]
  expect write(folder.open("out"), coverage.of(today, jobs)).lines()
    == ["Pairs: 2 counted, 6 missing.", "Spending: 0.25 charged, 0.20 held for 2 open jobs."]
  expect io.read_text("out/report/totals.csv") == """
    storm,loss,buildings_counted,buildings_missing
    s1,101.50,2,2
    s2,0.00,0,4

    """
  expect io.read_text("out/report/gaps.csv") == """
    basin,building,storm,reason,job,detail
    Avon,b1,s2,too_large,c,
    Avon,b2,s2,not_ordered,,
    Tyne,b3,s1,outcome_unknown,d,
    Tyne,b3,s2,running,e,
    Tyne,b4,s1,failed,f,"'=1+1"
    Tyne,b4,s2,written_off,g,

    """
  expect io.read_text("out/report/spending.csv") == """
    job,model,basin,buildings,storms,status,price,charged,held
    a,m1,Avon,2,2,out_of_memory,0.10,0.03,0.00
    b,m1,Avon,2,1,done,0.10,0.09,0.00
    c,m1,Avon,1,1,out_of_memory,0.10,0.02,0.00
    d,m1,Tyne,1,1,outcome_unknown,0.10,0.00,0.10
    e,m1,Tyne,1,1,running,0.10,0.00,0.10
    f,m1,Tyne,1,1,failed,0.10,0.01,0.00
    g,m1,Tyne,1,1,written_off,0.10,0.10,0.00

    """
}

test "the amount over budget is for part of the rest only if another gap is left to order" {
  (state, what) = each(
    (State.running, "the rest"),
    (State.ended(1, :out_of_memory), "the rest"),
    (State.ended(1, :failed("it crashed")), "part of the rest"),
    (State.ended(0, :withdrawn), "part of the rest"),
    (State.ended(10, :written_off), "part of the rest"),
  )
  today = study_of("b1,Avon,1 b2,Avon,1 b3,Avon,1", "s1,5")
  jobs = [job_named("a", "b1,Avon,1", "s1,5", state)]
  skipped = [
    Skipped.over_budget(Piece { buildings: [1], storms: [0] }, 250),
    Skipped.refused(Piece { buildings: [2], storms: [0] }, "no value"),
  ]
  expect write(folder.open("out"), coverage.of(today, jobs), skipped).lines()[2..]
    == ["Over budget: {what} was quoted at 2.50."]
}
