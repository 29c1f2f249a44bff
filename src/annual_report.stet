// The part of the report that --rates adds.
import ./annual { Average, Basin, Figures }
import ./money
import ./periods { Years }
import ./sheet { Sheet }
import ./study { Item }

pub fn by_building_csv(buildings: [Item], averages: [Average]) -> Text {
  require buildings.size == averages.size

  var out = Sheet.new()
  out.add_row(["basin", "building", "annual_loss", "pairs_missing"])
  for at, average in averages {
    building = buildings[at]
    out.add_row([building.basin, building.id, money.text(average.loss), "{average.missing}"])
  }

  out.into_text()
}

pub fn by_basin_csv(basins: [Basin], periods: [Years]) -> Text {
  var out = Sheet.new()
  out.add_row(["basin", "annual_loss", "pairs_missing"] + periods.map(years => "loss_{years}"))
  for basin in basins {
    average = basin.figures.average
    out.add_row(
      [basin.name, money.text(average.loss), "{average.missing}"]
        + basin.figures.period_losses.map(loss => money.text(loss))
    )
  }

  out.into_text()
}

pub fn lines(whole: Figures, periods: [Years]) -> List<Text> {
  require whole.period_losses.size == periods.size

  caveat = if whole.average.missing > 0 { "at least " } else { "" }
  var found: List<Text> = ["Average annual loss: {caveat}{money.text(whole.average.loss)}."]
  for at, years in periods {
    found.push("{years}-year loss: {caveat}{money.text(whole.period_losses[at])}.")
  }

  found
}
