// Weighs the losses by their storms' rates, to give the average annual and N-year losses.
part proofs/annual

import ./coverage { Cell, Coverage }
import ./periods { Event, ExactEvent, Years }
import ./rates { Rate, once_a_year }
import ./study { Item }
import ./totals { Total, row_of }

// What the user gives to get annual figures. `rates` has one for each storm of the study.
pub data Basis { rates: List<Rate>, periods: List<Years> }

// An annual loss in cents, and the number of pairs that it leaves out.
pub data Average { loss: i128, missing: Int }

// For a basin or the study. `period_losses` has the N-year loss for each of the basis's periods.
pub data Figures { average: Average, period_losses: List<i128> }

pub data Basin { name: Text, figures: Figures }

// `buildings` is in the order of the list, and `basins` in the order that they first appear there.
pub data Annual {
  periods: List<Years>,
  buildings: List<Average>,
  basins: List<Basin>,
  study: Figures,
}

// In units of a cent divided by `once_a_year`.
spec fn weighted_loss(row: [Cell], rates: [Rate], count: Int) -> Int {
  range_list(0, count).sum(storm => totals.loss_in(row, storm) * (rates.get(storm) else 0))
}

// A building's annual loss, to the nearest cent. A half rounds up.
spec fn annual_loss(row: [Cell], rates: [Rate]) -> Int {
  (2 * weighted_loss(row, rates, row.size) + once_a_year) / (2 * once_a_year)
}

spec fn left_out(row: [Cell], count: Int) -> Int {
  range_list(0, count).count(storm => not totals.is_counted(row, storm))
}

spec fn loss_at(building: Int, known: Coverage, basis: Basis) -> Int {
  annual_loss(row_of(known, building), basis.rates)
}

spec fn missing_at(building: Int, known: Coverage) -> Int {
  left_out(row_of(known, building), known.study.storms.list.size)
}

// Says that each pair of these buildings is in the average once, or is counted as missing.
pub spec fn is_average_of(
  average: Average,
  buildings: [Int],
  known: Coverage,
  basis: Basis,
) -> Bool {
  average.loss == buildings.sum(at => loss_at(at, known, basis))
    and average.missing == buildings.sum(at => missing_at(at, known))
}

// Every storm keeps its rate, whichever of its pairs are missing.
spec fn events_of(buildings: [Int], known: Coverage, basis: Basis) -> List<ExactEvent> {
  range_list(0, basis.rates.size).map(storm => ExactEvent {
    total: totals.loss_of(known, storm, buildings),
    rate: basis.rates.get(storm) else 0,
  })
}

spec fn has_period_losses(losses: [i128], buildings: [Int], known: Coverage, basis: Basis) -> Bool {
  losses.size == basis.periods.size and every at, loss in losses {
    periods.is_period_loss(loss, events_of(buildings, known, basis), basis.periods[at])
  }
}

pub spec fn are_figures_of(
  figures: Figures,
  buildings: [Int],
  known: Coverage,
  basis: Basis,
) -> Bool {
  is_average_of(figures.average, buildings, known, basis)
    and has_period_losses(figures.period_losses, buildings, known, basis)
}

spec fn basin_at(buildings: [Item], at: Int) -> Text { buildings.get(at)?.basin else "" }

spec fn members_of(basin: Str, buildings: [Item]) -> List<Int> {
  range_list(0, buildings.size).filter(at => basin_at(buildings, at) == basin)
}

// Says that every figure is the one for just its own buildings.
pub spec fn is_right(found: Annual, known: Coverage, basis: Basis) -> Bool {
  list = known.study.buildings.list
  found.periods == basis.periods
    and found.buildings.size == list.size
    and (every at, average in found.buildings { is_average_of(average, [at], known, basis) })
    and (every building in list {
      found.basins.count(basin => basin.name == building.basin) == 1
    })
    and (every basin in found.basins {
      are_figures_of(basin.figures, members_of(basin.name, list), known, basis)
    })
    and are_figures_of(found.study, range_list(0, list.size), known, basis)
}

// A sum past this has its whole cents carried, so that no number of storms can overflow it.
const carry_above: i128 = 1 << 100

fn building_average(row: [Cell], rates: [Rate]) -> Average {
  require row.size == rates.size
  claim result.loss == annual_loss(row, rates) and result.missing == left_out(row, row.size)

  // The sum so far is `cents` plus `parts / once_a_year`.
  var cents: i128 = 0, parts: i128 = 0, missing = 0
  for storm, cell in row {
    invariant parts >= 0
      and cents >= 0
      and cents * once_a_year + parts == weighted_loss(row, rates, storm)

    if cell is :loss(loss) {
      parts += i128(loss) * rates[storm]
      if parts > carry_above {
        cents += parts / once_a_year
        parts %= once_a_year
      }
    } else {
      missing += 1
    }
  }

  Average { loss: cents + (parts + once_a_year / 2) / once_a_year, missing }
}

fn add_up(averages: [Average]) -> Average {
  Average { loss: averages.sum(part => part.loss), missing: averages.sum(part => part.missing) }
}

// Returns the positions of each basin's buildings.
fn by_basin(buildings: [Item]) -> Map<Text, List<Int>> {
  claim every building in buildings { result.has(building.basin) }
  claim every name, members in result { members == members_of(name, buildings) }

  var groups = Map<Text, List<Int>>()
  for at, building in buildings {
    invariant every earlier in 0..at { groups.has(basin_at(buildings, earlier)) }
    invariant every name, members in groups {
      members == range_list(0, at).filter(other => basin_at(buildings, other) == name)
    }

    groups.get_or_insert(building.basin, []).push(at)
  }

  groups
}

fn events(sums: [Total], rates: [Rate]) -> List<Event> {
  require sums.size == rates.size
  claim result.size == sums.size
  claim every storm, event in result {
    event.total == sums[storm].loss and event.rate == rates[storm]
  }

  List.filled_by(sums.size, storm => Event { total: sums[storm].loss, rate: rates[storm] })
}

// `averages` has one for each building of the study.
fn basin_figures(members: [Int], averages: [Average], known: Coverage, basis: Basis) -> Figures {
  proved require basis.rates.size == known.study.storms.list.size
  proved require averages.size == known.study.buildings.list.size
  proved require every at, average in averages { is_average_of(average, [at], known, basis) }
  claim are_figures_of(result, members, known, basis)

  storms = events(totals.totals_of(known, members), basis.rates)
  prove periods.exact(storms) == events_of(members, known, basis)
  average = add_up(members.map(at => averages[at]))
  prove is_average_of(average, members, known, basis)
  Figures { average, period_losses: periods.losses(storms, basis.periods) }
}

fn basins_of(averages: [Average], known: Coverage, basis: Basis) -> List<Basin> {
  proved require basis.rates.size == known.study.storms.list.size
  proved require averages.size == known.study.buildings.list.size
  proved require every at, average in averages { is_average_of(average, [at], known, basis) }
  claim every building in known.study.buildings.list {
    result.count(basin => basin.name == building.basin) == 1
  }

  claim every basin in result {
    are_figures_of(basin.figures, members_of(basin.name, known.study.buildings.list), known, basis)
  }

  claim result.sum(basin => basin.figures.average.loss)
    == range_list(0, averages.size).sum(at => loss_at(at, known, basis))
  claim result.sum(basin => basin.figures.average.missing)
    == range_list(0, averages.size).sum(at => missing_at(at, known))

  list = known.study.buildings.list
  groups = by_basin(list)
  spec all = range_list(0, list.size)
  proof sum_by_groups(all, at => basin_at(list, at), groups, at => loss_at(at, known, basis))
  proof sum_by_groups(all, at => basin_at(list, at), groups, at => missing_at(at, known))

  // There may be as many basins as buildings, so only one basin's totals are held at a time.
  var basins = List<Basin>()
  for name, members in groups {
    spec done = groups.entry_list()[..basins.size]

    invariant basins.map(basin => basin.name) == done.map(group => group.key)
    invariant basins.sum(basin => basin.figures.average.loss)
      == done.sum(group => group.value.sum(at => loss_at(at, known, basis)))
    invariant basins.sum(basin => basin.figures.average.missing)
      == done.sum(group => group.value.sum(at => missing_at(at, known)))

    // Each basin so far has the figures of just its own buildings.
    invariant every basin in basins {
      are_figures_of(basin.figures, members_of(basin.name, list), known, basis)
    }

    basins.push(Basin { name, figures: basin_figures(members, averages, known, basis) })
  }

  prove every name, _ in groups { groups.entry_list().count(group => group.key == name) == 1 }
  prove every name, _ in groups {
    basins.map(basin => basin.name).count(other => other == name) == 1
  }

  prove every name, _ in groups { basins.count(basin => basin.name == name) == 1 }
  basins
}

// `sums` has the study's total for each storm.
pub fn of(known: Coverage, sums: [Total], basis: Basis) -> Annual {
  require basis.rates.size == known.study.storms.list.size
  proved require sums.size == known.study.storms.list.size and every storm, total in sums {
    totals.adds_up(total, known, storm, known.study.buildings.list.size)
  }

  claim is_right(result, known, basis)

  // What's shown adds up to the cent.
  claim result.study.average.loss == result.basins.sum(basin => basin.figures.average.loss)
  claim every basin in result.basins {
    basin.figures.average.loss == members_of(basin.name, known.study.buildings.list)
      .sum(at => result.buildings.get(at)?.loss else 0)
  }

  buildings = List.filled_by(known.study.buildings.list.size, building => {
    building_average(known.row(building), basis.rates)
  })

  basins = basins_of(buildings, known, basis)
  storms = events(sums, basis.rates)
  spec all = range_list(0, buildings.size)
  prove every storm, total in sums { total.loss == totals.loss_of(known, storm, all) }
  prove periods.exact(storms) == events_of(all, known, basis)
  whole = Figures {
    average: add_up(basins.map(basin => basin.figures.average)),
    period_losses: periods.losses(storms, basis.periods),
  }

  prove is_average_of(whole.average, all, known, basis)
  Annual { periods: basis.periods, buildings, basins, study: whole }
}
