// What the tests of whole commands share. A helper that only one subject needs is in that subject's
// file.
import csv
import io
import json
import server/scenarios {
  CommandResult, HostProcess, Peers, main_host, read_file, run_command, start_command, write_file,
}
import /src/fake_service { FakeService }
import /src/money

with scenarios
with Peers = FakeService.new()

// ## Giving commands

pub const report_command = "report buildings.csv storms.csv --dir work --model m1"
pub const rated_report = "{report_command} --rates rates.csv"

pub fn run_line(budget: Str, options: Str = "", model: Str = "m1") -> Text {
  "run buildings.csv storms.csv --dir work --model {model} --budget {budget} {options}"
}

// The fake service fails the test if it's asked to start a job that passes this budget.
pub fn buy(budget: Int = 1_000, options: Str = "", model: Str = "m1") -> CommandResult {
  Peers.budget = budget * 100
  run_command(run_line("{budget}", options, model))
}

// Like `buy`, but it doesn't wait for the run to end.
pub fn start_buying(budget: Int, options: Str = "") -> HostProcess {
  Peers.budget = budget * 100
  start_command(run_line("{budget}", options))
}

// The fake service fails the test if it's sent one of these columns.
pub fn buy_ignoring(names: Str, budget: Int = 1_000, options: Str = "") -> CommandResult {
  Peers.ignored_columns = names.split(',').map(name => Text(name.trim()))
  result = buy(budget, "--ignore-columns '{names}' {options}")
  Peers.ignored_columns = []
  result
}

pub fn write_off_job(id: Str) -> CommandResult { run_command("write-off {id} --dir work") }

// ## Writing the lists

// Each list is written as its rows with spaces between.
pub fn set_buildings(rows: Str) {
  write_file("buildings.csv", "id,basin,value\n{rows.replace(" ", "\n")}")
}

pub fn set_storms(rows: Str) {
  write_file("storms.csv", "id,rain\n{rows.replace(" ", "\n")}")
}

pub fn set_rates(rows: Str) {
  write_file("rates.csv", "id,rate\n{rows.replace(" ", "\n")}")
}

// The buildings are b1, b2 and so on, and the storms s1, s2 and so on.
pub fn set_one_basin(buildings: Size, storms: Size) {
  set_buildings(List.filled_by(buildings, at => "b{at + 1},Avon,1").join(" "))
  set_storms(List.filled_by(storms, at => "s{at + 1},1").join(" "))
}

// ## Reading the report

// Returns the named columns of a CSV file, with commas between cells and spaces between rows.
pub fn columns(file: Str, names: [Text]) -> Text {
  text = read_file(file) else panic("{file} is missing")
  var reader = csv.named_reader(text, ','), rows = List<Text>()
  while reader.next() {
    rows.push(names.map(name => Text(reader.get(name) else panic("no column {name}"))).join(","))
  }

  rows.join(" ")
}

pub fn losses() -> Text { columns("work/report/totals.csv", ["storm", "loss"]) }

pub fn gaps() -> Text {
  columns("work/report/gaps.csv", ["building", "storm", "reason"])
}

pub fn explained_gaps() -> Text {
  columns("work/report/gaps.csv", ["building", "storm", "reason", "detail"])
}

pub fn account() -> Text {
  columns("work/report/spending.csv", ["status", "charged", "held"])
}

pub fn purchases() -> Text {
  columns("work/report/spending.csv", ["buildings", "storms", "charged"])
}

pub fn job_ids() -> List<Text> {
  columns("work/report/spending.csv", ["job"]).words().map(id => Text(id))
}

pub fn charged() -> Int {
  columns("work/report/spending.csv", ["charged"]).words().list().sum(amount => {
    (money.TwoPlaces.read(amount) else panic("{amount} isn't an amount")).units
  })
}

// A job that the account had lost would show as a difference here.
pub fn account_matches_the_bills() -> Bool { charged() == Peers.billed() }

// Each returns a file's lines, with spaces between.
pub fn by_building() -> Text? {
  read_file("work/report/annual_by_building.csv")?.lines().join(" ")
}

pub fn by_basin() -> Text? {
  read_file("work/report/annual_by_basin.csv")?.lines().join(" ")
}

pub fn report_files() -> List<Text?> {
  ["totals", "gaps", "spending"].map(name => read_file("work/report/{name}.csv"))
}

pub fn whole_report() -> List<Text?> { report_files() + [by_building(), by_basin()] }

// What's printed after the Spending line.
pub fn figures(result: CommandResult) -> List<Text> {
  result.stdout.lines()[2..].map(line => Text(line))
}

// ## Changing the work folder

// Returns a JSON list with what a job's file has for each of these rows.
fn descriptions(rows: Str, columns: [Text]) -> Text {
  json.encode(rows.words().map(row => {
    cells = row.split(',').list()
    members = List.filled_by(cells.size, at => "\"{columns[at]}\":\"{cells[at]}\"")
    "\{{members.sorted().join(",")}}"
  }))
}

// Writes the file of a job whose id is job-1, job-2 or so on, for one basin's buildings. It's
// spelled out here as the first versions wrote it, so these tests also show that an old folder
// still opens.
pub fn write_job(number: Int, buildings: Str, storms: Str, state: Str, price: Int = 200) {
  work = json.object()
    .put("model", "m1")
    .put("basin", buildings.split(',').list()[1])
    .raw("buildings", descriptions(buildings, ["id", "basin", "value"]))
    .raw("storms", descriptions(storms, ["id", "rain"]))
    .finish()
  job = json.object().put("id", "job-{number}").put("price", price).raw("work", work)
  write_file("work/jobs/{number.zero_pad(6)}.json", job.raw("state", state).finish())
}

// Returns a state for `write_job`.
pub fn done(losses: List<List<Int>>, bill: Int = 200) -> Text {
  `{"ended":[` + "{bill}" + `,{"done":` + json.encode(losses) + "}]}"
}

// Each job is priced at 2.00. The first was billed more, and the last is still running.
pub fn write_three_jobs() {
  set_buildings("b1,Avon,1 b2,Tees,1 b3,Wye,1")
  set_storms("s1,1")
  write_job(1, "b1,Avon,1", "s1,1", done([[10_000]], bill: 450))
  write_job(2, "b2,Tees,1", "s1,1", done([[2_550]]))
  write_job(3, "b3,Wye,1", "s1,1", `"running"`)
}

pub const first_job = "work/jobs/000001.json"

pub fn back_up_first_job() -> Text { read_file(first_job) else panic("no job was saved") }

pub fn move(from: Path, to: Path) { main_host().run_function(() => io.rename(from, to)) }

// ## A study of three buildings and three storms, with rates

pub const three_buildings = "b1,Tyne,900000 b2,Avon,400000 b3,Tyne,250000"
pub const three_storms = "s1,45 s2,150 s3,130"

pub const all_bought =
  "Pairs: 9 counted, 0 missing.\nSpending: 4.00 charged, 0.00 held for 0 open jobs.\n"

pub fn set_rated_lists() {
  set_buildings(three_buildings)
  set_storms(three_storms)
  set_rates("s1,0.1 s2,0.004 s3,0.006")
}

pub fn set_rated_study() {
  set_rated_lists()
  tyne = done([[10_000, 200_000, 5_000_000], [0, 100_000, 3_000_000]])
  write_job(1, "b1,Tyne,900000 b3,Tyne,250000", three_storms, tyne)
  write_job(2, "b2,Avon,400000", three_storms, done([[50_000, 9_000_000, 400_000]]))
}

// Each job is priced and billed at 2.00.
pub fn set_rated_service() {
  set_rated_lists()
  Peers.bill_full_price(pair_price: 0)
  Peers.fixed_losses = Map.of_pairs([
    ("b1", [10_000, 200_000, 5_000_000]),
    ("b2", [50_000, 9_000_000, 400_000]),
    ("b3", [0, 100_000, 3_000_000]),
  ])
}

// ## Sizes for generated inputs

pub type Small = Int where 1 <= it <= 8

pub type Few = Int where 0 <= it <= 12
