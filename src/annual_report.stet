// The part of the report that --rates adds.
import ./annual { Average, Basin }
import ./money
import ./sheet { Sheet }
import ./study { Item }

pub fn by_building_csv(buildings: [Item], averages: [Average]) -> Text {
  require buildings.size == averages.size

  var out = Sheet.new()
  out.add_row(["basin", "building", "annual_loss", "pairs_missing"])
  for at, average in averages {
    building = buildings[at]
    out.add_row([building.basin, building.id, money.text(average.loss), "{average.missing}"])
  }

  out.into_text()
}

pub fn by_basin_csv(basins: [Basin]) -> Text {
  var out = Sheet.new()
  out.add_row(["basin", "annual_loss", "pairs_missing"])
  for basin in basins {
    out.add_row([basin.name, money.text(basin.average.loss), "{basin.average.missing}"])
  }

  out.into_text()
}

pub fn lines(whole: Average) -> List<Text> {
  caveat = if whole.missing > 0 { "at least " } else { "" }
  ["Average annual loss: {caveat}{money.text(whole.loss)}."]
}
