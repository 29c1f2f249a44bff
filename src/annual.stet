// Weighs the losses by their storms' rates, to give what they cost in an average year.
import ./coverage { Cell, Coverage }
import ./rates { Rate, once_a_year }
import ./study { Item }

// What the user gives to get annual figures. `rates` has one for each storm of the study.
pub data Basis { rates: List<Rate> }

// An annual loss in cents, and the number of pairs that it leaves out.
pub data Average { loss: i128, missing: Int }

pub data Basin { name: Text, average: Average }

// `buildings` is in the order of the list, and `basins` in the order that they first appear there.
pub data Annual { buildings: List<Average>, basins: List<Basin>, study: Average }

// A sum past this has its whole cents carried, so that no number of storms can overflow it.
const carry_above: i128 = 1 << 100

fn building_average(row: [Cell], rates: [Rate]) -> Average {
  require row.size == rates.size

  // The sum is `cents` plus `parts / once_a_year`.
  var cents: i128 = 0, parts: i128 = 0, missing = 0
  for storm, cell in row {
    if cell is :loss(loss) {
      parts += i128(loss) * rates[storm]
      if parts > carry_above {
        cents += parts / once_a_year
        parts %= once_a_year
      }
    } else {
      missing += 1
    }
  }

  Average { loss: cents + (parts + once_a_year / 2) / once_a_year, missing }
}

fn add_up(averages: [Average]) -> Average {
  Average { loss: averages.sum(part => part.loss), missing: averages.sum(part => part.missing) }
}

// Returns the positions of each basin's buildings.
fn by_basin(buildings: [Item]) -> Map<Text, List<Int>> {
  List.filled_by(buildings.size, at => at).group_by(at => buildings[at].basin)
}

pub fn of(known: Coverage, basis: Basis) -> Annual {
  require basis.rates.size == known.study.storms.list.size

  buildings = List.filled_by(known.study.buildings.list.size, building => {
    building_average(known.row(building), basis.rates)
  })

  var basins = List<Basin>()
  for name, members in by_basin(known.study.buildings.list) {
    basins.push(Basin { name, average: add_up(members.map(at => buildings[at])) })
  }

  whole = add_up(basins.map(basin => basin.average))
  Annual { buildings, basins, study: whole }
}
