// Weighs the losses by their storms' rates, to give the average annual and N-year losses.
import ./coverage { Cell, Coverage }
import ./periods { Event, Years }
import ./rates { Rate, once_a_year }
import ./study { Item }
import ./totals { Total }

// What the user gives to get annual figures. `rates` has one for each storm of the study.
pub data Basis { rates: List<Rate>, periods: List<Years> }

// An annual loss in cents, and the number of pairs that it leaves out.
pub data Average { loss: i128, missing: Int }

// For a basin or the study. `period_losses` has the N-year loss for each of the basis's periods.
pub data Figures { average: Average, period_losses: List<i128> }

pub data Basin { name: Text, figures: Figures }

// `buildings` is in the order of the list, and `basins` in the order that they first appear there.
pub data Annual {
  periods: List<Years>,
  buildings: List<Average>,
  basins: List<Basin>,
  study: Figures,
}

// A sum past this has its whole cents carried, so that no number of storms can overflow it.
const carry_above: i128 = 1 << 100

fn building_average(row: [Cell], rates: [Rate]) -> Average {
  require row.size == rates.size

  // The sum is `cents` plus `parts / once_a_year`.
  var cents: i128 = 0, parts: i128 = 0, missing = 0
  for storm, cell in row {
    if cell is :loss(loss) {
      parts += i128(loss) * rates[storm]
      if parts > carry_above {
        cents += parts / once_a_year
        parts %= once_a_year
      }
    } else {
      missing += 1
    }
  }

  Average { loss: cents + (parts + once_a_year / 2) / once_a_year, missing }
}

fn add_up(averages: [Average]) -> Average {
  Average { loss: averages.sum(part => part.loss), missing: averages.sum(part => part.missing) }
}

// Returns the positions of each basin's buildings.
fn by_basin(buildings: [Item]) -> Map<Text, List<Size>> {
  List.filled_by(buildings.size, at => Size(at)).group_by(at => buildings[at].basin)
}

fn figures_of(parts: [Average], sums: [Total], basis: Basis) -> Figures {
  require sums.size == basis.rates.size

  events =
    List.filled_by(sums.size, storm => Event { total: sums[storm].loss, rate: basis.rates[storm] })
  Figures { average: add_up(parts), period_losses: periods.losses(events, basis.periods) }
}

// `sums` has the study's total for each storm.
pub fn of(known: Coverage, sums: [Total], basis: Basis) -> Annual {
  require basis.rates.size == known.study.storms.list.size

  buildings = List.filled_by(known.study.buildings.list.size, building => {
    building_average(known.row(building), basis.rates)
  })

  // There may be as many basins as buildings, so only one basin's totals are held at a time.
  var basins = List<Basin>()
  for name, members in by_basin(known.study.buildings.list) {
    figures = figures_of(members.map(at => buildings[at]), totals.totals_of(known, members), basis)
    basins.push(Basin { name, figures })
  }

  whole = figures_of(basins.map(basin => basin.figures.average), sums, basis)
  Annual { periods: basis.periods, buildings, basins, study: whole }
}
