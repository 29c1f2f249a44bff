// The three files that the user reads: the totals, the gaps and the spending account.
import csv
import io
import ./coverage { Cell, Coverage }
import ./ledger { Job }
import ./money
import ./pieces { Piece }
import ./totals { Total }

// Why a pair has no loss. The name of each case is written in gaps.csv.
pub type Reason =
  | not_ordered
  | over_budget
  | refused
  | outcome_unknown
  | running
  | too_large
  | failed
  | written_off

pub data Gap { reason: Reason, job: Text = "", detail: Text = "" }

// A piece that a run didn't order. The ledger knows nothing of it, so only that run can say why.
pub data Skipped { piece: Piece, gap: Gap }

fn gap_after(job: Job) -> Gap {
  match job.state {
    :unconfirmed => Gap { reason: :outcome_unknown, job: job.id }
    :running => Gap { reason: :running, job: job.id }
    :ended(_, :failed(message)) => Gap { reason: :failed, job: job.id, detail: message }
    :ended(_, :written_off) => Gap { reason: :written_off, job: job.id }
    :ended(_, :out_of_memory) if job.is_hopeless() => Gap { reason: :too_large, job: job.id }
    :ended(_, :out_of_memory | :withdrawn) => Gap { reason: :not_ordered }
    :ended(_, :done(_)) => panic("a job that's done leaves no gap")
  }
}

fn gap_of(cell: Cell, jobs: [Job]) -> Gap {
  :awaited(number) | :no_loss(number) = cell else return Gap { reason: :not_ordered }
  gap_after(jobs[number])
}

// The cells include the service's messages, which a spreadsheet mustn't run as formulas.
fn sheet(header: [Text]) -> csv.Writer {
  var out = csv.Writer.for_people(',', line_ending: :lf)
  out.write_row(header)
  out
}

fn totals_csv(known: Coverage, sums: [Total]) -> Text {
  var out = sheet(["storm", "loss", "buildings_counted", "buildings_missing"])
  for at, total in sums {
    storm = known.study.storms.list[at]
    out.write_row([storm.id, money.text(total.loss), "{total.counted}", "{total.missing}"])
  }

  out.take_text()
}

// Returns, for each building, the positions in `skipped` of the pieces that include it.
fn by_building(skipped: [Skipped], building_count: Size) -> List<List<Size>> {
  var found = List.filled(building_count, List<Size>())
  for at, skip in skipped {
    for building in skip.piece.buildings { found[building].push(at) }
  }

  found
}

// There may be a row for every pair, so this is written a building at a time.
fn write_gaps<E>(known: Coverage, skipped: [Skipped], add: fn([u8]) fails E) {
  add(sheet(["basin", "building", "storm", "reason", "job", "detail"]).take_text())
  var out = csv.Writer.for_people(',', line_ending: :lf)
  skips_of = by_building(skipped, known.study.buildings.list.size)
  for at, building in known.study.buildings.list {
    row = known.row(at)
    var skip_at = List<Size?>.filled(row.size, none)
    for skip in skips_of[at] {
      for storm in skipped[skip].piece.storms { skip_at[storm] = skip }
    }

    for storm in totals.missing_storms(row) {
      gap = if skip_at[storm] is some(skip) {
        skipped[skip].gap
      } else {
        gap_of(row[storm], known.jobs)
      }

      out.write_cell(building.basin)
      out.write_cell(building.id)
      out.write_cell(known.study.storms.list[storm].id)
      out.write_cell(gap.reason.name)
      out.write_cell(gap.job)
      out.write_cell(gap.detail)
      out.end_row()
    }

    add(out.take_text())
  }
}

fn spending_csv(jobs: [Job]) -> Text {
  var out =
    sheet(["job", "model", "basin", "buildings", "storms", "status", "price", "charged", "held"])
  for job in jobs {
    out.write_row([
      job.id,
      job.work.model,
      job.work.basin,
      "{job.work.buildings.size}",
      "{job.work.storms.size}",
      job.state.status(),
      money.text(job.price),
      money.text(job.charged()),
      money.text(job.held()),
    ])
  }

  out.take_text()
}

pub data Summary { counted: Int, missing: Int, charged: i128, held: i128, open_jobs: Int }

pub fn Summary.lines(self) -> List<Text> {
  [
    "Pairs: {@counted.with_commas()} counted, {@missing.with_commas()} missing.",
    "Spending: {money.text(@charged)} charged, {money.text(@held)} held for {@open_jobs.with_noun("open job", "open jobs")}.",
  ]
}

// Replaces the report in `place`. totals.csv goes first and comes back last, so that even after a
// crash it's never beside the gaps of another study.
pub fn write(place: Path, known: Coverage, skipped: [Skipped] = []) -> Summary {
  sums = totals.totals(known)
  io.make_folders(place)
  io.remove("{place}/totals.csv")
  io.save("{place}/spending.csv", spending_csv(known.jobs))
  io.save_with("{place}/gaps.csv", add => write_gaps(known, skipped, add))
  io.save("{place}/totals.csv", totals_csv(known, sums))
  Summary {
    counted: sums.sum(total => total.counted),
    missing: sums.sum(total => total.missing),
    charged: known.jobs.sum(job => i128(job.charged())),
    held: known.jobs.sum(job => i128(job.held())),
    open_jobs: known.jobs.count(job => job.is_open()),
  }
}
