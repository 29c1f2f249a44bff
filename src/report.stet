// The files that the user reads: the totals, the gaps, the spending account and the annual losses.
import io
import ./annual { Annual, Basis }
import ./annual_report
import ./coverage { Cell, Coverage }
import ./folder { Folder }
import ./ledger { Job }
import ./money { Cents }
import ./pieces { Piece }
import ./sheet { Sheet }
import ./study { Item, Study }
import ./totals { Total }

// Why a pair has no loss. The name of each case is written in gaps.csv.
type Reason =
  | not_ordered
  | over_budget
  | refused  // This includes a pair that's too large to send.
  | outcome_unknown
  | running
  | too_large  // This is the user's word for a pair that's hopeless (see Job.is_hopeless).
  | failed
  | written_off

// Says whether a later run will have to pay for such a pair, at a price that this one doesn't know.
table Reason.lacks_quote(self) -> Bool {
  :not_ordered or :failed or :written_off => true
  :over_budget                            => false
  :outcome_unknown or :running            => false
  :refused or :too_large                  => false
}

data Gap { reason: Reason, job: Text = "", detail: Text = "" }

// A piece that a run didn't order. The ledger knows nothing of it, so only that run can say why.
pub type Skipped { piece: Piece, gap: Gap, price: Cents? = none }

pub fn Skipped.refused(piece: Piece, message: Str) -> Skipped {
  Skipped { piece, gap: Gap { reason: :refused, detail: message } }
}

pub fn Skipped.over_budget(piece: Piece, price: Cents) -> Skipped {
  Skipped { piece, gap: Gap { reason: :over_budget }, price }
}

fn gap_after(job: Job) -> Gap {
  match job.state {
    :unconfirmed => Gap { reason: :outcome_unknown, job: job.id }
    :running => Gap { reason: :running, job: job.id }
    :ended(_, :failed(message)) => Gap { reason: :failed, job: job.id, detail: message }
    :ended(_, :written_off) => Gap { reason: :written_off, job: job.id }
    :ended(_, :out_of_memory) if job.is_hopeless() => Gap { reason: :too_large, job: job.id }
    :ended(_, :out_of_memory | :withdrawn) => Gap { reason: :not_ordered }
    :ended(_, :done(_)) => panic("a job that's done leaves no gap")
  }
}

fn gap_of(cell: Cell, jobs: [Job]) -> Gap {
  :awaited(number) | :no_loss(number) = cell else return Gap { reason: :not_ordered }
  gap_after(jobs[number])
}

spec fn totals_row(known: Coverage, storm: Int, id: Str) -> List<Text> {
  buildings = known.study.buildings.list.size
  counted = totals.counted_so_far(known, storm, buildings)
  [
    id,
    money.written(totals.loss_so_far(known, storm, buildings)),
    "{counted}",
    "{buildings - counted}",
  ]
}

// What totals.csv has to say about the first `count` storms.
spec fn totals_table(known: Coverage, count: Int) -> List<List<Text>> {
  [["storm", "loss", "buildings_counted", "buildings_missing"]] + range_list(0, count)
    .map(storm => totals_row(known, storm, known.study.storms.list.get(storm)?.id else ""))
}

fn totals_csv(known: Coverage, sums: [Total]) -> Text {
  proved require sums.size == known.study.storms.list.size and every storm, total in sums {
    totals.adds_up(total, known, storm, known.study.buildings.list.size)
  }

  claim sheet.reads_as(result, totals_table(known, known.study.storms.list.size))

  var out = Sheet.new()
  out.add_row(["storm", "loss", "buildings_counted", "buildings_missing"])
  for at, total in sums {
    invariant out.sent == [] and out.rows == totals_table(known, at)

    storm = known.study.storms.list[at]
    out.add_row([storm.id, money.text(total.loss), "{total.counted}", "{total.missing}"])
  }

  out.into_text()
}

// Returns, for each building, the positions in `skipped` of the pieces that include it.
fn skips_with_each_building(skipped: [Skipped], building_count: Size) -> List<List<Size>> {
  var found = List.filled(building_count, List<Size>())
  for at, skip in skipped {
    for building in skip.piece.buildings { found[building].push(at) }
  }

  found
}

// Returns, for each storm, which of a building's `skips` has it.
fn skip_with_each_storm(skipped: [Skipped], skips: [Size], storm_count: Size) -> List<Size?> {
  var found = List<Size?>.filled(storm_count, none)
  for skip in skips {
    for storm in skipped[skip].piece.storms { found[storm] = skip }
  }

  found
}

// The first three columns of gaps.csv, which say which pair a row is about.
spec fn pairs_named(rows: [List<Text>]) -> List<List<Text>> {
  rows.map(row => row[..min(3, row.size)])
}

spec fn pair_row(today: Study, building: Item, storm: Int) -> List<Text> {
  [building.basin, building.id, today.storms.list.get(storm)?.id else ""]
}

// Has a row for each storm whose total leaves out this building.
spec fn pairs_missing(known: Coverage, building: Int) -> List<List<Text>> {
  item = known.study.buildings.list.get(building) else return []
  range_list(0, known.study.storms.list.size)
    .filter(storm => not totals.is_counted(known.row(building), storm))
    .map(storm => pair_row(known.study, item, storm))
}

// The pairs that gaps.csv has to list for the first `count` buildings.
spec fn gaps_table(known: Coverage, count: Int) -> List<List<Text>> {
  [["basin", "building", "storm"]]
    + range_list(0, count).flat_map(building => pairs_missing(known, building))
}

// `skips` has the positions in `skipped` of the pieces that include this building. Returns true if
// any of its gaps lacks a quote.
fn add_gaps(edit out: Sheet, known: Coverage, at: Size, skipped: [Skipped], skips: [Size]) -> Bool {
  require at < known.study.buildings.list.size
  claim pairs_named(out.rows) == pairs_named((old out).rows) + pairs_missing(known, at)

  (building, row) = (known.study.buildings.list[at], known.row(at))
  skip_at = skip_with_each_storm(skipped, skips, row.size)
  missing = totals.missing_storms(row)
  var lacks_quote = false
  for done, storm in missing {
    invariant pairs_named(out.rows)
      == pairs_named((old out).rows)
        + missing[..done].map(other => pair_row(known.study, building, other))

    gap = if skip_at[storm] is some(skip) {
      skipped[skip].gap
    } else {
      gap_of(row[storm], known.jobs)
    }

    storm_id = known.study.storms.list[storm].id
    out.add_cells([building.basin, building.id, storm_id, gap.reason.name, gap.job, gap.detail])
    lacks_quote = lacks_quote or gap.reason.lacks_quote()
  }

  lacks_quote
}

// The sheet is only here for the claims' sake.
data WrittenGaps { sheet: Sheet, any_lacks_quote: Bool }

// There may be a row for every pair, so this is written a building at a time.
fn write_gaps<E>(known: Coverage, skipped: [Skipped], add: fn([u8]) fails E) -> WrittenGaps {
  claim if succeeds {
    sheet.reads_as(result.sheet.sent, result.sheet.rows)
      and pairs_named(result.sheet.rows) == gaps_table(known, known.study.buildings.list.size)
  }

  var out = Sheet.new(), any_lacks_quote = false
  out.add_row(["basin", "building", "storm", "reason", "job", "detail"])
  out.flush(add)
  skips_of = skips_with_each_building(skipped, known.study.buildings.list.size)
  for at in 0..known.study.buildings.list.size {
    invariant sheet.reads_as(out.sent, out.rows) and pairs_named(out.rows) == gaps_table(known, at)

    if add_gaps(edit out, known, at, skipped, skips_of[at]) { any_lacks_quote = true }
    out.flush(add)
  }

  WrittenGaps { sheet: out, any_lacks_quote }
}

spec fn spending_row(job: Job) -> List<Text> {
  (charged, held) = if job.state is :ended(bill, _) { (bill, 0) } else { (0, job.price) }
  [
    job.id,
    job.work.model,
    job.work.basin,
    "{job.work.buildings.size}",
    "{job.work.storms.size}",
    job.state.status(),
    money.written(job.price),
    money.written(charged),
    money.written(held),
  ]
}

spec fn spending_table(jobs: [Job]) -> List<List<Text>> {
  [["job", "model", "basin", "buildings", "storms", "status", "price", "charged", "held"]]
    + jobs.map(job => spending_row(job))
}

fn spending_csv(jobs: [Job]) -> Text {
  claim sheet.reads_as(result, spending_table(jobs))

  var out = Sheet.new()
  out.add_row([
    "job", "model", "basin", "buildings", "storms", "status", "price", "charged", "held",
  ])
  for at, job in jobs {
    invariant out.sent == [] and out.rows == spending_table(jobs[..at])

    out.add_row([
      job.id,
      job.work.model,
      job.work.basin,
      "{job.work.buildings.size}",
      "{job.work.storms.size}",
      job.state.status(),
      money.text(job.price),
      money.text(job.charged()),
      money.text(job.held()),
    ])
  }

  out.into_text()
}

pub data Summary {
  counted: Int,
  missing: Int,
  charged: i128,
  held: i128,
  open_jobs: Int,
  annual: Annual?,
  over_budget: i128,        // what was quoted for the pieces that the budget had no room for
  has_unquoted_gaps: Bool,  // More than those pieces is left to order.
}

pub fn Summary.lines(self) -> List<Text> {
  var lines: List<Text> = [
    "Pairs: {@counted.with_commas()} counted, {@missing.with_commas()} missing.",
    "Spending: {money.text(@charged)} charged, {money.text(@held)} held for {@open_jobs.with_noun("open job", "open jobs")}.",
  ]
  if @annual is some(found) {
    lines.extend(annual_report.lines(found.study, found.periods))
  }

  if @over_budget > 0 {
    what = if @has_unquoted_gaps { "part of the rest" } else { "the rest" }
    lines.push("Over budget: {what} was quoted at {money.text(@over_budget)}.")
  }

  lines
}

const totals_file = "report/totals.csv"
const gaps_file = "report/gaps.csv"
const spending_file = "report/spending.csv"
const by_building_file = "report/annual_by_building.csv"
const by_basin_file = "report/annual_by_basin.csv"

// The names are spelled out, since the limits in package.stet can't trace a constant.
pub fn would_overwrite(dir: Path, file: Path) -> Bool {
  io.is_same_file(file, "{dir}/report/totals.csv")
    or io.is_same_file(file, "{dir}/report/gaps.csv")
    or io.is_same_file(file, "{dir}/report/spending.csv")
    or io.is_same_file(file, "{dir}/report/annual_by_building.csv")
    or io.is_same_file(file, "{dir}/report/annual_by_basin.csv")
}

fn replace_annual_files(store: Folder, today: Study, losses: Annual?) {
  if losses is some(found) {
    store.write(
      by_building_file,
      annual_report.by_building_csv(today.buildings.list, found.buildings),
    )
    store.write(by_basin_file, annual_report.by_basin_csv(found.basins, found.periods))
  } else {
    store.remove(by_building_file)
    store.remove(by_basin_file)
  }
}

// Replaces the folder's report. totals.csv goes first and comes back last, so that even after a
// crash it's never beside a file from another command.
pub fn write(
  store: Folder,
  known: Coverage,
  skipped: [Skipped] = [],
  basis: Basis? = none,
) -> Summary {
  claim if succeeds {
    any Folder.write(_, name, text) returned _ {
      name == totals_file
        and sheet.reads_as(text, totals_table(known, known.study.storms.list.size))
    }
  }

  claim if succeeds {
    any Folder.write(_, name, text) returned _ {
      name == spending_file and sheet.reads_as(text, spending_table(known.jobs))
    }
  }

  claim if succeeds and basis is some(given) {
    result.annual is some(found)
      and annual.is_right(found, known, given)
      and (any Folder.write(_, name, text) returned _ {
        name == by_building_file
          and sheet.reads_as(
            text,
            annual_report.building_table(
              known.study.buildings.list, found.buildings, found.buildings.size,
            ),
          )
      })
      and any Folder.write(_, name, text) returned _ {
        name == by_basin_file
          and sheet.reads_as(text, annual_report.basin_table(found.basins, given.periods))
      }
  }

  claim Folder.write.calls.size <= if basis is none { 2 } else { 4 }
  claim write_gaps.calls.size <= 1
  claim if succeeds {
    any Folder.write_with(_, name, _) returned _ { name == gaps_file }
  }

  claim if succeeds {
    any write_gaps(_, _, _) returned written {
      sheet.reads_as(written.sheet.sent, written.sheet.rows)
        and pairs_named(written.sheet.rows) == gaps_table(known, known.study.buildings.list.size)
    }
  }

  sums = totals.totals(known)
  losses = basis.map(given => annual.of(known, sums, given))
  store.make_folder("report")
  store.remove(totals_file)
  store.write(spending_file, spending_csv(known.jobs))
  var has_unquoted_gaps = false
  store.write_with(gaps_file, add => {
    has_unquoted_gaps = write_gaps(known, skipped, add).any_lacks_quote
  })

  replace_annual_files(store, known.study, losses)
  store.write(totals_file, totals_csv(known, sums))
  Summary {
    counted: sums.sum(total => total.counted),
    missing: sums.sum(total => total.missing),
    charged: known.jobs.sum(job => i128(job.charged())),
    held: known.jobs.sum(job => i128(job.held())),
    open_jobs: known.jobs.count(job => job.is_open()),
    annual: losses,
    over_budget: skipped.filter_map(skip => skip.price).sum(price => i128(price)),
    has_unquoted_gaps,
  }
}
