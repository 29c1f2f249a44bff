// Open jobs, the time limits, and a service that's slow, failing or silent.
import server/scenarios { FakeResponse, Peers, set_peer, wait }
import /src/fake_service { FakeService }
import /src/main { with_tool }
import ./helpers {
  Few, Small, account, buy, columns, gaps, job_ids, losses, set_buildings, set_storms, start_buying,
  write_off_job,
}

with scenarios
with Peers = FakeService.new()

test "a healthy job may take far longer than the patience" {
  with_tool(() => {
    Peers.job_time = 2m
    expect buy(options: "--patience 10s").exit_code == 0 and losses() == "s1,7.00 s2,21.00"
  })
}

fn seconds_to_buy(options: Str) -> Int {
  began = Clock.now()
  _ = buy(options: options)
  (Clock.now() - began).seconds()
}

test "a run polls as often as it's told to, and makes each round that fits in its wait" {
  with_tool(() => {
    Peers.job_time = 1m
    expect seconds_to_buy("--poll-every 7s --wait 30s") == 28 and gaps().count("running") == 6
    expect seconds_to_buy("--poll-every 50s --wait 1h") == 50 and gaps() == ""
  })
}

test "a run can leave its jobs to the next one, which may have other lists" {
  with_tool(() => {
    Peers.memory = 2
    expect buy(options: "--wait 0s").exit_code == 1
    expect account() == "running,0.00,6.00 running,0.00,4.00" and gaps().count("running") == 6

    set_buildings("b1,Avon,100 b2,Tyne,200")
    expect buy().exit_code == 0 and losses() == "s1,3.00 s2,9.00"
    expect Peers.started[2..] == ["b1 x s1 s2"]
  })
}

test "a job whose start went unanswered holds its price, until the next run starts it" {
  with_tool(() => {
    Peers.loses_starts = true
    expect buy(9, "--patience 10s").exit_code == 4
    expect account() == "outcome_unknown,0.00,6.00"
    expect gaps().count("outcome_unknown") == 4 and gaps().count("over_budget") == 2

    Peers.loses_starts = false
    expect buy(9).exit_code == 0 and account() == "done,5.00,0.00 done,3.00,0.00"
  })
}

test "a job whose start went unanswered is started again if it takes the budget to the cent" {
  with_tool(() => {
    set_buildings("b2,Tyne,200")
    Peers.loses_starts = true
    _ = buy(4, "--wait 0s")

    Peers.loses_starts = false
    expect buy(4).exit_code == 0 and account() == "done,3.00,0.00"
  })
}

test "a job whose start went unanswered is withdrawn if the list or the budget now rules it out" {
  with_tool(() => {
    Peers.loses_starts = true
    _ = buy(9, "--wait 0s")

    Peers.loses_starts = false
    if each(true, false) {
      set_buildings("b1,Avon,100")
      expect buy(9).exit_code == 0 and Peers.started == ["b1 x s1 s2"]
    } else {
      expect buy(5).exit_code == 1 and Peers.started == ["b2 x s1 s2"]
    }

    expect account() == "withdrawn,0.00,0.00 done,3.00,0.00"
  })
}

test "a run outlasts a short outage" {
  with_tool(() => {
    process = start_buying(10)
    wait(2s)
    set_peer("service", :down)
    wait(3m)
    set_peer("service", :ok)
    expect process.wait_for_exit(1m) == 0 and Peers.started.size == 2
  })
}

test "a service that stays down ends the run with a report" {
  with_tool(() => {
    set_peer("service", each(:down, :stall, :status(503)))
    result = buy(options: "--patience 1m")
    expect result.exit_code == 4 and result.stderr.contains("gave up after 60s")
    expect gaps().count("not_ordered") == 6 and account() == ""
  })
}

// Returns rows for `set_buildings`, and has every quote with one of those buildings fail.
fn unquotable_rows(count: Size, basin_of: fn(Size) -> Text) -> Text {
  Peers.unquotable = List.filled_by(count, at => "a{at}")
  List.filled_by(count, at => "a{at},{basin_of(at)},1").join(" ")
}

test "a basin that can't be quoted doesn't hold up the others" {
  with_tool(() => {
    set_buildings("{unquotable_rows(3, _ => "Avon")} b2,Tyne,200")
    expect buy(options: "--max-pairs 1 --patience 10s").exit_code == 4
    expect losses() == "s1,2.00 s2,6.00"
  })
}

test "a run of one round gets past a basin that can't be quoted" {
  with_tool(() => {
    set_buildings("b1,Avon,1 b2,Tyne,200")
    Peers.unquotable = ["b1"]
    expect buy(options: "--wait 0s").exit_code == 1
    expect Peers.started == ["b2 x s1 s2"]
  })
}

test "a run gets past more basins that can't be quoted than its patience has rounds" {
  with_tool(() => {
    set_buildings("{unquotable_rows(10, at => "basin{at}")} b2,Tyne,200")
    expect buy(options: "--patience 20s").exit_code == 4
    expect losses() == "s1,2.00 s2,6.00"
  })
}

test "money that a bill leaves over is used, even beside a basin that can't be quoted" {
  with_tool(() => {
    set_buildings("b1,Avon,100 b2,Tyne,200 b3,Wye,1")
    Peers.unquotable = ["b3"]
    expect buy(7, "--patience 20s").exit_code == 4
    expect gaps() == "b3,s1,not_ordered b3,s2,not_ordered"
  })
}

fn set_basins(count: Size) {
  set_buildings(List.filled_by(count, at => "b{at},basin{at},1").join(" "))
}

test "however many pieces are waiting, a run gives up once its patience has passed" {
  with_tool(() => {
    set_basins(200)
    set_peer("service", each(:down, :status(503)))
    expect 60 <= seconds_to_buy("--patience 1m") <= 75
  })
}

test "a round doesn't go through every piece when the service can't be reached" {
  with_tool(() => {
    set_basins(200)
    set_peer("service", :down)
    expect seconds_to_buy("--wait 0s") <= 3
  })
}

test "quotes that fail for longer than the patience don't end a run whose job is healthy" {
  with_tool(() => {
    set_buildings("b2,Tyne,200 {unquotable_rows(10, _ => "Avon")}")
    Peers.quote_failure = FakeResponse { status: 500, delay_ms: 8_000 }
    Peers.job_time = 2m
    expect buy(options: "--max-pairs 2 --patience 10s").exit_code == 4
    expect losses() == "s1,2.00 s2,6.00"
  })
}

test "a silent service doesn't hold a run with eight open jobs far past its limit" {
  with_tool(() => {
    set_basins(8)
    _ = buy(options: "--wait 0s")
    set_peer("service", :stall)

    (limit, exit_code) = each(("--wait 10s", 1), ("--patience 10s", 4))
    began = Clock.now()
    expect buy(options: limit).exit_code == exit_code
    expect Clock.now() - began <= 160s
    expect account().count("running,0.00,4.00") == 8
  })
}

table Span | length: Duration {
  second   | 1s
  short    | 10s
  minute   | 61s
  medium   | 130s
  long     | 5m
  hour     | 1h
}

test "whenever the service falls silent, a run ends within 150 seconds of its limit" (
  open_jobs: Few,
  waiting_pieces: Few,
  answered_calls: Few,
  loses_starts: Bool,
  limit: Span,
  poll_every: Span,
) {
  with_tool(() => {
    Peers.max_jobs = 30
    Peers.job_time = 1_000h
    Peers.loses_starts = loses_starts
    set_basins(open_jobs)
    _ = buy(options: "--max-jobs 30 --wait 0s")

    set_basins(open_jobs + waiting_pieces + 1)
    Peers.loses_starts = false
    Peers.last_answered_call = Peers.calls + answered_calls
    is_wait = each(true, false)
    limits = if is_wait { "--patience 10h --wait" } else { "--patience" }

    // A limit of hours is only tried with rounds that are far apart, which keeps the test quick.
    pause = max(poll_every.length, limit.length / 20)
    began = Clock.now()
    result = buy(options: "--max-jobs 30 --poll-every {pause} {limits} {limit.length}")

    expect result.exit_code == if is_wait { 1 } else { 4 }
    expect account().count(",0.00,4.00") >= max(open_jobs, Peers.started.size)
    if Peers.silent_since is some(since) {
      limit_passed = if is_wait { max(began + limit.length, since) } else { since + limit.length }
      expect Clock.now() <= limit_passed + 150s
      expect is_wait or Clock.now() >= limit_passed - 1s
    }
  })
}

test "a run of one round makes all of it, however slowly the service answers" {
  with_tool(() => {
    set_basins(4)
    _ = buy(options: "--wait 0s")

    set_basins(8)
    set_peer("service", :slow(59s))
    expect buy(options: "--wait 0s --patience 1s").exit_code == 1
    expect account().count("done") == 4 and Peers.started.size == 8
  })
}

test "a service that answers with errors isn't taken for a silent one" {
  with_tool(() => {
    set_buildings("{unquotable_rows(6, at => "basin{at}")} b2,Tyne,200")
    Peers.quote_failure = FakeResponse { status: each(500, 503), delay_ms: 15_000 }
    expect buy(options: "--wait 0s").exit_code == 1 and Peers.started == ["b2 x s1 s2"]
  })
}

type Place = Int where 0 <= it <= 2

test "whichever job or quote always hangs, repeated runs collect and buy the rest" (
  stuck_job: Place?,
  stuck_piece: (fake_service.Call, Place)?,
  is_slow: Bool,
  waits: Bool,
) {
  with_tool(() => {
    set_basins(3)
    set_storms("s1,1")
    _ = buy(options: "--wait 0s")

    set_basins(6)
    if stuck_job is some(at) { Peers.hangs.push((:poll, "b{at}")) }
    if stuck_piece is some((call, at)) { Peers.hangs.push((call, "b{at + 3}")) }
    if is_slow {
      set_peer("service", :slow(if Peers.hangs.size < 2 { 59s } else { 3s }))
    }

    for _ in 0..2 {
      wait(1m)
      _ = buy(options: if waits { "--patience 10s" } else { "--wait 0s" })
    }

    expect columns("work/report/gaps.csv", ["building"])
      == Peers.hangs.map(hang => hang.1).join(" ")
  })
}

test "a few jobs in a row that hang don't keep a prompt service from the rest" {
  with_tool(() => {
    set_basins(6)
    _ = buy(options: "--wait 0s")
    wait(1m)

    set_basins(7)
    Peers.hangs = List.filled_by(5, at => (fake_service.Call.poll, "b{at}"))
    _ = buy(options: "--wait 0s")
    expect account().count("done") == 1 and Peers.started.size == 7
  })
}

test "a bad token ends the run at once" {
  with_tool(() => {
    set_peer("service", :status(401))
    result = buy()
    expect result.exit_code == 4
    expect result.stderr == "flood: check FLOOD_TOKEN: the service answered with status 401\n"
  })
}

test "a token that's refused while jobs are open ends the run, and their prices stay held" {
  with_tool(() => {
    _ = buy(options: "--wait 0s")
    status = each(401, 403)
    set_peer("service", :status(status))
    result = buy()
    expect result.exit_code == 4
    expect result.stderr == "flood: check FLOOD_TOKEN: the service answered with status {status}\n"
    expect account() == "running,0.00,6.00 running,0.00,4.00"
  })
}

test "a job that the service has lost stays open until it's written off" {
  with_tool(() => {
    set_buildings("b2,Tyne,200")
    _ = buy(options: "--wait 0s")
    Peers.forget_everything()
    expect buy(options: "--patience 10s").exit_code == 4
    expect account() == "running,0.00,4.00" and Peers.started.is_empty()

    id = job_ids()[0]
    expect write_off_job("other").exit_code == 2
    expect write_off_job(id).exit_code == 0
    expect write_off_job(id).exit_code == 2

    expect buy(7).exit_code == 1 and gaps() == "b2,s1,over_budget b2,s2,over_budget"
    expect buy(8).exit_code == 0 and account() == "written_off,4.00,0.00 done,3.00,0.00"
  })
}

data Site { is_in_avon: Bool, can_be_quoted: Bool }
type QuoteFailure = server_error | busy | no_answer | nonsense

table QuoteFailure.response(self) -> FakeResponse {
  :server_error => FakeResponse { status: 500 }
  :busy         => FakeResponse { status: 503 }
  :no_answer    => FakeResponse { status: 0 }
  :nonsense     => FakeResponse { body: "<html>" }
}

test "whichever pieces can't be quoted, all of the others are bought" (
  sites: [Site; 5],
  failure: QuoteFailure,
  max_jobs: Small,
  has_spare_money: Bool,
  waits: Bool,
) {
  with_tool(() => {
    var rows = List<Text>()
    for at, site in sites {
      rows.push("b{at},{if site.is_in_avon { "Avon" } else { "Tyne" }},100")
      if not site.can_be_quoted { Peers.unquotable.push("b{at}") }
    }

    set_buildings(rows.join(" "))
    set_storms("s1,1")
    Peers.quote_failure = failure.response()
    Peers.max_jobs = max_jobs

    // Each piece is one pair, whose price is 3.00 and whose bill is 2.00.
    quotable = sites.count(site => site.can_be_quoted)
    budget = if has_spare_money { 1_000 } else { 2 * quotable + 1 }
    options = "--max-pairs 1 --max-jobs {max_jobs} --patience 20s"
    if waits {
      _ = buy(budget, options)
    } else {
      for _ in 0..=quotable {
        _ = buy(budget, "{options} --wait 0s")
        wait(1m)
      }
    }

    expect losses() == "s1,{quotable}.00"
    expect gaps() == Peers.unquotable.map(id => "{id},s1,not_ordered").join(" ")
  })
}
