// Adds up the losses. Each pair of a building and a storm goes to `totals` or to `missing_storms`.
import ./coverage { Cell, Coverage }

// `counted` and `missing` are numbers of buildings.
pub data Total { loss: i128 = 0, counted: Int = 0, missing: Int = 0 }

pub spec fn loss_in(row: [Cell], storm: Int) -> Int {
  if row.get(storm) is some(:loss(loss)) { loss } else { 0 }
}

pub spec fn is_counted(row: [Cell], storm: Int) -> Bool { row.get(storm) is some(:loss(_)) }

// The sum of the losses that are known for the first `count` buildings.
pub spec fn loss_so_far(known: Coverage, storm: Int, count: Int) -> Int {
  range_list(0, count).sum(building => loss_in(known.row(building), storm))
}

pub spec fn counted_so_far(known: Coverage, storm: Int, count: Int) -> Int {
  range_list(0, count).count(building => is_counted(known.row(building), storm))
}

// Says that `total` has the loss of each of the first `count` buildings once, or else counts that
// building as missing.
pub spec fn adds_up(total: Total, known: Coverage, storm: Int, count: Int) -> Bool {
  total.loss == loss_so_far(known, storm, count)
    and total.counted == counted_so_far(known, storm, count)
    and total.counted + total.missing == count
}

// Returns a total for each storm of the study.
pub fn totals(known: Coverage) -> List<Total> {
  claim result.size == known.study.storms.list.size
  claim every storm, total in result {
    adds_up(total, known, storm, known.study.buildings.list.size)
  }

  var sums = List.filled(known.study.storms.list.size, Total {})
  for building in 0..known.study.buildings.list.size {
    invariant every storm, total in sums { adds_up(total, known, storm, building) }

    add_row(edit sums, known.row(building))
  }

  sums
}

pub spec fn row_of(known: Coverage, building: Int) -> List<Cell> {
  if 0 <= building < known.study.buildings.list.size { known.row(building) } else { [] }
}

pub spec fn loss_of(known: Coverage, storm: Int, buildings: [Int]) -> Int {
  buildings.sum(building => loss_in(row_of(known, building), storm))
}

// Like `totals`, but for just these buildings.
pub fn totals_of(known: Coverage, buildings: [Int]) -> List<Total> {
  require buildings.all(building => 0 <= building < known.study.buildings.list.size)
  claim result.size == known.study.storms.list.size
  claim every storm, total in result { total.loss == loss_of(known, storm, buildings) }

  var sums = List.filled(known.study.storms.list.size, Total {})
  for at, building in buildings {
    invariant every storm, total in sums { total.loss == loss_of(known, storm, buildings[..at]) }

    add_row(edit sums, known.row(building))
  }

  sums
}

fn add_row(edit sums: [Total], row: [Cell]) {
  require sums.size == row.size
  claim every storm, total in sums {
    total.loss == (old sums)[storm].loss + loss_in(row, storm)
      and total.counted == (old sums)[storm].counted + (if is_counted(row, storm) { 1 } else { 0 })
      and total.missing == (old sums)[storm].missing + (if is_counted(row, storm) { 0 } else { 1 })
  }

  for storm, cell in row {
    edit total = sums[storm]
    if cell is :loss(loss) {
      total.loss += loss
      total.counted += 1
    } else {
      total.missing += 1
    }
  }
}

// Returns the storms whose totals leave out the building that has this row.
pub fn missing_storms(row: [Cell]) -> List<Int> {
  claim result == range_list(0, row.size).filter(storm => not is_counted(row, storm))

  var missing = List<Int>()
  for storm, cell in row {
    if cell is not :loss(_) { missing.push(storm) }
  }

  missing
}
