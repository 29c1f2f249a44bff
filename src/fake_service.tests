// A computing service that follows SERVICE.md, and fails the test if its client breaks a rule.
// A loss in cents is the building's value times the storm's rain, and twice that in model m2.
// A high tide doubles it too, and a raised floor leaves a tenth of it.
import json { Json }
import server/scenarios { FakeResponse, PeerRequest, Peers }

data Building { id: Text, basin: Text, value: Text, floor: Text? = none }
data Storm { id: Text, rain: Text, tide: Text? = none }
data Order is Json { model: Text, basin: Text, buildings: List<Building>, storms: List<Storm> }

type Fate = done | out_of_memory | failed
type Stage = quoted | started(ends: Moment, fate: Fate) | withdrawn
data FakeJob { order: Order, price: Int, stage: Stage }
pub type Call = quote | start | poll

const no_answer = FakeResponse { delay_ms: 100_000_000 }

// A job's bill is a fee and a charge for each pair. Its price has room for one more fee.
const fee = 100

pub shared type FakeService {
  // The client's own limits, which it mustn't pass.
  pub budget: Int = 0,
  pub max_jobs: Int = 8,
  pub max_pairs: Int = 100_000,
  pub ignored_columns: List<Text> = [],

  pub pair_price: Int = 100,
  pub memory: Int = 1_000,  // in pairs
  pub largest_request: Int = 1_000,
  pub heavy_rows: List<Text> = [],  // the ids of buildings and storms that never fit in memory
  pub wide_rows: List<Text> = [],   // and of those that always make a request too large
  pub job_time: Duration = 8s,
  pub fixed_losses: Map<Text, List<Int>> = Map(),  // by building, for a job with all of the storms
  pub failing_basin: Text = "",
  pub unquotable: List<Text> = [],  // the ids of buildings and storms that make a quote fail
  pub quote_failure: FakeResponse = FakeResponse { status: 500 },  // how that quote fails
  pub refused_rows: List<Text> = [],  // the ids of buildings and storms that get a job refused
  pub refused_basin: Text = "",  // Its jobs are refused with a message that names no row.
  pub surcharge: Int = 0,  // added to each bill that the client is shown
  pub loses_starts: Bool = false,
  pub quotes_expire: Bool = false,  // before they can be started
  pub started: List<Text> = [],     // each like "b1 b2 x s1"
  pub calls: Int = 0,
  pub last_answered_call: Int? = none,  // It takes the later ones, but never answers them.
  pub silent_since: Moment? = none,
  pub hangs: List<(Call, Text)> = [],  // Such a call about a job with this building always hangs.
  jobs: Map<Text, FakeJob> = Map(),
  bought: Set<(Text, Building, Storm)> = Set(),
  ran_out: List<Order> = [],
}

pub fn FakeService.new() -> FakeService { FakeService {} }

fn Order.pair_count(self) -> Int { @buildings.size * @storms.size }

fn Order.has_any_of(self, ids: [Text]) -> Bool {
  @buildings.any(row => ids.has(row.id)) or @storms.any(row => ids.has(row.id))
}

fn Order.includes_all_of(self, other: Order) -> Bool {
  @model == other.model
    and other.buildings.all(building => @buildings.has(building))
    and other.storms.all(storm => @storms.has(storm))
}

fn FakeJob.bill(self, fate: Fate) -> Int {
  if fate is :done { @price - fee } else { fee }
}

fn number(text: Str) -> Int { text.to_int() else panic("the tests' lists hold numbers") }

fn loss(building: Building, storm: Storm) -> Int {
  cents = number(building.value) * number(storm.rain) * if storm.tide == "high" { 2 } else { 1 }
  if building.floor == "raised" { cents / 10 } else { cents }
}

fn Order.losses(self, fixed: Map<Text, List<Int>>) -> List<List<Int>> {
  scale = if @model == "m2" { 2 } else { 1 }
  @buildings.map(
    building => fixed.get(building.id) else @storms.map(storm => loss(building, storm) * scale)
  )
}

// Makes a job that's done cost just its price, which is 2.00 plus `pair_price` for each pair, so a
// test's sums are simple. The surcharge makes up the fee by which a bill is otherwise lower. It's
// on every bill, so a job that gives no losses then costs 2.00.
pub fn FakeService.bill_full_price(edit self, pair_price: Int) {
  @pair_price = pair_price
  @surcharge = fee
}

pub fn FakeService.forget_everything(edit self) { self = FakeService {} }

// What the client owes, counting each job that's still running at its full price.
pub fn FakeService.owed(self, now: Moment) -> Int {
  @jobs.values().sum(job => match job.stage {
    :started(ends, fate) => if now < ends { job.price } else { job.bill(fate) }
    :quoted | :withdrawn => 0
  })
}

// What the client owes once every job has ended.
pub fn FakeService.billed(self) -> Int {
  @jobs.values().sum(job => if job.stage is :started(_, fate) { job.bill(fate) } else { 0 })
}

fn FakeService.running_count(self, now: Moment) -> Int {
  @jobs.values().count(job => job.stage is :started(ends, _) and now < ends)
}

fn FakeService.start(edit self, job: FakeJob, now: Moment) -> Stage {
  order = job.order
  expect @owed(now) + job.price <= @budget
  expect not @ran_out.any(failure => order.includes_all_of(failure))
  expect order.buildings.all(building => building.basin == order.basin)

  fate: Fate = if order.pair_count() > @memory or order.has_any_of(@heavy_rows) {
    :out_of_memory
  } else if order.basin == @failing_basin {
    :failed
  } else {
    :done
  }

  if fate is :out_of_memory { @ran_out.push(order) }
  for building in order.buildings {
    for storm in order.storms {
      expect not @bought.has((order.model, building, storm))
      if fate is :done { @bought.add((order.model, building, storm)) }
    }
  }

  names = order.buildings.map(building => building.id) + ["x"] + order.storms.map(storm => storm.id)
  @started.push(names.join(" "))
  :started(now + @job_time, fate)
}

fn FakeService.describe(self, job: FakeJob, now: Moment) -> FakeResponse {
  reply = match job.stage {
    :quoted => json.object().put("state", "quoted").put("price_cents", job.price)
    :withdrawn => json.object().put("state", "withdrawn")
    :started(ends, _) if now < ends => json.object().put("state", "running")
    :started(_, fate) => json.object()
      .put("state", fate.name)
      .put("charged_cents", job.bill(fate) + @surcharge)
      .put("losses_cents", job.order.losses(@fixed_losses))
  }

  FakeResponse { body: reply.finish() }
}

fn FakeService.hangs_on(self, call: Call, order: Order) -> Bool {
  @hangs.any(((other, id)) => other == call and order.buildings.any(building => building.id == id))
}

// Like most services, it only names the first fault that it finds.
fn FakeService.objection(self, order: Order) -> Text? {
  if order.basin == @refused_basin { return "no such basin" }
  if order.buildings.first_where(row => @refused_rows.has(row.id)) is some(building) {
    return "can't place building {building.id}"
  }

  storm = try order.storms.first_where(row => @refused_rows.has(row.id))
  "can't model storm {storm.id}"
}

pub FakeService is Peers {
  fn respond(edit self, request: PeerRequest) -> FakeResponse {
    @calls += 1
    if @last_answered_call is some(last) and @calls > last {
      @silent_since = @silent_since else request.at
      return no_answer
    }

    if request.header("authorization") != "Bearer placeholder-token" {
      return FakeResponse { status: 401 }
    }

    id = request.route[2]
    if request.route is ["PUT", "jobs", _] {
      order = json.decode<Order>(request.body) catch e { panic("a job can't be read: {e}") }
      expect order.pair_count() <= @max_pairs and @running_count(request.at) < @max_jobs
      expect not @ignored_columns.any(name => request.body.contains("\"{name}\":"))
      if order.pair_count() > @largest_request or order.has_any_of(@wide_rows) {
        return FakeResponse { status: 413 }
      }

      if order.has_any_of(@unquotable) { return @quote_failure }
      if @objection(order) is some(message) {
        return FakeResponse { status: 422, body: json.object().put("message", message).finish() }
      }

      if @hangs_on(:quote, order) { return no_answer }
      price = 2 * fee + @pair_price * order.pair_count()
      expect @jobs.get_or_insert(id, FakeJob { order, price, stage: :quoted }).order == order
    }

    if @loses_starts and request.route is ["POST", "jobs", _, "start"] {
      return FakeResponse { status: 0 }
    }

    var job = copy @jobs.get(id) else return FakeResponse { status: 404 }
    if request.route is ["GET", ..] and @hangs_on(:poll, job.order)
        or request.route is ["POST", _, _, "start"] and @hangs_on(:start, job.order) {
      return no_answer
    }

    if job.stage is :quoted and @quotes_expire and request.route[0] != "PUT" {
      job.stage = :withdrawn
    }

    if job.stage is :quoted {
      if request.route is ["POST", "jobs", _, "start"] { job.stage = @start(job, request.at) }
      if request.route is ["POST", "jobs", _, "withdraw"] { job.stage = :withdrawn }
    }

    @jobs[id] = job
    @describe(job, request.at)
  }
}
