// The part of the report that --rates adds.
import ./annual { Average, Basin, Figures }
import ./money
import ./periods { Years }
import ./sheet { Sheet }
import ./study { Item }

spec fn building_row(buildings: [Item], averages: [Average], at: Int) -> List<Text> {
  building = buildings.get(at) else return []
  average = averages.get(at) else return []
  [building.basin, building.id, money.written(average.loss), "{average.missing}"]
}

// What annual_by_building.csv has to say about the first `count` buildings.
pub spec fn building_table(buildings: [Item], averages: [Average], count: Int) -> List<List<Text>> {
  [["basin", "building", "annual_loss", "pairs_missing"]]
    + range_list(0, count).map(at => building_row(buildings, averages, at))
}

pub fn by_building_csv(buildings: [Item], averages: [Average]) -> Text {
  require buildings.size == averages.size
  claim sheet.reads_as(result, building_table(buildings, averages, buildings.size))

  var out = Sheet.new()
  out.add_row(["basin", "building", "annual_loss", "pairs_missing"])
  for at, average in averages {
    invariant out.sent == [] and out.rows == building_table(buildings, averages, at)

    building = buildings[at]
    out.add_row([building.basin, building.id, money.text(average.loss), "{average.missing}"])
  }

  out.into_text()
}

spec fn basin_row(basin: Basin) -> List<Text> {
  average = basin.figures.average
  [basin.name, money.written(average.loss), "{average.missing}"]
    + basin.figures.period_losses.map(loss => money.written(loss))
}

pub spec fn basin_table(basins: [Basin], periods: [Years]) -> List<List<Text>> {
  [["basin", "annual_loss", "pairs_missing"] + periods.map(years => "loss_{years}")]
    + basins.map(basin => basin_row(basin))
}

pub fn by_basin_csv(basins: [Basin], periods: [Years]) -> Text {
  claim sheet.reads_as(result, basin_table(basins, periods))

  var out = Sheet.new()
  out.add_row(["basin", "annual_loss", "pairs_missing"] + periods.map(years => "loss_{years}"))
  for at, basin in basins {
    invariant out.sent == [] and out.rows == basin_table(basins[..at], periods)

    average = basin.figures.average
    out.add_row(
      [basin.name, money.text(average.loss), "{average.missing}"]
        + basin.figures.period_losses.map(loss => money.text(loss))
    )
  }

  out.into_text()
}

spec fn is_line_for(line: Str, label: Str, cents: Int, missing: Int) -> Bool {
  if missing > 0 {
    line == "{label} loss: at least {money.written(cents)}."
  } else {
    line == "{label} loss: {money.written(cents)}."
  }
}

fn line(label: Str, cents: i128, missing: Int) -> Text {
  claim is_line_for(result, label, cents, missing)

  caveat = if missing > 0 { "at least " } else { "" }
  "{label} loss: {caveat}{money.text(cents)}."
}

pub fn lines(whole: Figures, periods: [Years]) -> List<Text> {
  require whole.period_losses.size == periods.size
  claim result.size == 1 + periods.size
  claim is_line_for(result[0], "Average annual", whole.average.loss, whole.average.missing)
  claim every at, years in periods {
    is_line_for(result[at + 1], "{years}-year", whole.period_losses[at], whole.average.missing)
  }

  missing = whole.average.missing
  [line("Average annual", whole.average.loss, missing)] + List.filled_by(
    periods.size,
    at => line("{periods[at]}-year", whole.period_losses[at], missing),
  )
}
