// Compares the annual part of the report with a slow model, which follows the ticket's words.
import io
import system { FakeDisk }
import ./annual { Basis }
import ./coverage
import ./folder
import ./ledger { Job }
import ./money { Cents }
import ./report
import ./samples { job_for, study_of }

with Fs, Disk, FileInfo, FileControl = FakeDisk.new()

// There are few values, so that totals tie, sums end in half a cent and rates add up to just 1/N.
table Loss | cents: Cents {
  zero     | 0
  small    | 5
  medium   | 10
  large    | 1_234
  largest  | 100_000_000_000_000
}

table Frequency | thousandths: Int {
  retired       | 0
  rare          | 4
  uncommon      | 6
  common        | 100
  often         | 400
  highest       | 100_000
}

type River = tyne | avon | dee

// A loss that's none hasn't been bought.
data Site { river: River, losses: [Loss?; 4] }
type Sites = List<Site> where it.size <= 6

const all_periods: List<Years> = [1, 2, 10, 100, 250, 1_000_000]

// Returns the lines that are printed after the spending, and those of the two files.
fn reported(sites: [Site], frequencies: [Frequency; 4]) -> (List<Text>, List<Text>, List<Text>) {
  rows = List.filled_by(sites.size, at => "b{at},{sites[at].river.name},1")
  var jobs = List<Job>()
  for at, site in sites {
    for storm, loss in site.losses {
      if loss is some(known) {
        jobs.push(job_for(study_of(rows[at], "s{storm},1"), :ended(10, :done([[known.cents]]))))
      }
    }
  }

  today = study_of(rows.join(" "), "s0,1 s1,1 s2,1 s3,1")
  basis = Basis {
    rates: frequencies.map(frequency => frequency.thousandths * 1_000_000_000_000),
    periods: all_periods,
  }

  summary = report.write(folder.open("out"), coverage.of(today, jobs), basis: basis)
  (
    summary.lines()[2..],
    rows_of("out/report/annual_by_building.csv"),
    rows_of("out/report/annual_by_basin.csv"),
  )
}

fn rows_of(file: Path) -> List<Text> { io.read_text(file).lines()[1..].map(line => Text(line)) }

fn Site.cents(self, storm: Int) -> i128 { @losses[storm]?.cents else 0 }

fn model_annual_loss(sites: [Site], frequencies: [Frequency; 4]) -> i128 {
  sites.sum(site => {
    exact = [0, 1, 2, 3].sum(storm => site.cents(storm) * frequencies[storm].thousandths)
    exact / 1000 + if exact % 1000 >= 500 { 1 } else { 0 }
  })
}

// Works out 16 decimal places, and rounds the last away.
fn model_one_in(years: Int) -> Int { (10.pow(16) / years + 5) / 10 }

fn model_period_loss(sites: [Site], frequencies: [Frequency; 4], years: Int) -> i128 {
  totals = [0, 1, 2, 3].map(storm => sites.sum(site => site.cents(storm)))
  frequent_enough = totals.filter(total => {
    at_least = [0, 1, 2, 3].filter(storm => totals[storm] >= total)
    at_least.sum(storm => frequencies[storm].thousandths) * 1_000_000_000_000 >= model_one_in(years)
  })

  frequent_enough.max() else 0
}

fn model_missing(sites: [Site]) -> Int {
  sites.sum(site => site.losses.count(loss => loss is none))
}

fn model_cells(sites: [Site], frequencies: [Frequency; 4]) -> Text {
  "{money.text(model_annual_loss(sites, frequencies))},{model_missing(sites)}"
}

test "every figure agrees with the model" (sites: Sites, frequencies: [Frequency; 4]) {
  (printed, buildings, basins) = reported(sites, frequencies)

  prefix = if model_missing(sites) == 0 { "" } else { "at least " }
  expect printed
    == ["Average annual loss: {prefix}{money.text(model_annual_loss(sites, frequencies))}."]
      + all_periods.map(years => {
        "{years}-year loss: {prefix}{money.text(model_period_loss(sites, frequencies, years))}."
      })

  expect buildings == List.filled_by(sites.size, at => {
    "{sites[at].river.name},b{at},{model_cells([sites[at]], frequencies)}"
  })

  var rivers = List<River>()
  for site in sites { rivers.push_unique(site.river) }
  expect basins == rivers.map(river => {
    own = sites.filter(site => site.river == river)
    losses = all_periods.map(years => money.text(model_period_loss(own, frequencies, years)))
    "{river.name},{model_cells(own, frequencies)},{losses.join(",")}"
  })
}

// Returns every amount in a report, in cents.
fn amounts(sites: [Site], frequencies: [Frequency; 4]) -> List<i128> {
  (printed, buildings, basins) = reported(sites, frequencies)
  words = (printed + buildings + basins).join(" ").replace(",", " ")
  words.words().list().filter(word => word.has('.')).map(word => i128.parse(word.replace(".", "")))
}

test "buying missing pairs lowers no figure" (
  sites: Sites,
  frequencies: [Frequency; 4],
  bought: [Loss?; 4],
) {
  var later = copy sites
  for edit site in later {
    for storm, loss in bought { site.losses[storm] = site.losses[storm] else loss }
  }

  (first, second) = (amounts(sites, frequencies), amounts(later, frequencies))
  expect first.size == second.size and first.size > all_periods.size
  for at, amount in first { expect amount <= second[at] }
}
