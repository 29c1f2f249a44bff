// Decides where to cut a piece that's too large to send. If that's down to a few rows, halving
// would leave them in piece after piece, and their neighbors would be bought in scraps, with a fee
// for each. So those rows are found by asking for quotes, and are set apart first.
import ./halving
import ./pieces { Piece, times_included }

// The rows that have been in a request that could be sent, by their positions in the study.
pub type Sendable { buildings: Set<Size> = Set(), storms: Set<Size> = Set() }

pub fn Sendable.new() -> Sendable { Sendable {} }

// Returns none if each of the piece's pairs is unsendable by itself. `fits` asks the service about
// a part of the piece.
pub fn Sendable.cut<E>(
  edit self,
  piece: Piece,
  fits: fn(Piece) -> Bool fails E,
) -> (Piece, Piece)? {
  claim if succeeds and result is some((first, second)) {
    every building: Int, storm: Int {
      times_included(first, building, storm) + times_included(second, building, storm)
        == times_included(piece, building, storm)
    }
  }

  if piece.pair_count() == 1 { return none }
  if not (piece.buildings.all(at => @buildings.has(at))
      and piece.storms.all(at => @storms.has(at))) {
    (building, storm) = try pair_that_fits(piece, fits)
    _ = @buildings.add(building)
    _ = @storms.add(storm)
    add_those_that_fit(edit @buildings, piece.buildings, rows => fits(Piece {
      buildings: rows,
      storms: [storm],
    }))

    add_those_that_fit(edit @storms, piece.storms, rows => fits(Piece {
      buildings: [building],
      storms: rows,
    }))
  }

  if separate(piece.buildings, @buildings) is some((good, others)) {
    return (
      Piece { buildings: good, storms: piece.storms },
      Piece { buildings: others, storms: piece.storms },
    )
  }

  (good, others) = separate(piece.storms, @storms) else return piece.halves()
  (
    Piece { buildings: piece.buildings, storms: good },
    Piece { buildings: piece.buildings, storms: others },
  )
}

// Goes along the diagonals, so that one bad row doesn't use up the first tries. Unlike the search
// for refused rows, it tries every pair if it has to, since only a pair's own size may make it a
// gap.
fn pair_that_fits<E>(piece: Piece, fits: fn(Piece) -> Bool fails E) -> (Size, Size)? {
  for shift in 0..piece.storms.size {
    for at, building in piece.buildings {
      storm = piece.storms[(at + shift) % piece.storms.size]
      if fits(Piece { buildings: [building], storms: [storm] }) { return (building, storm) }
    }
  }

  none
}

fn add_those_that_fit<E>(edit known: Set<Size>, rows: [Size], fits: fn([Size]) -> Bool fails E) {
  halving.narrow_down(rows.filter(row => not known.has(row)), group => {
    if not fits(group) { return false }
    known.extend(group)
    true
  })
}

// Returns the rows that are known and those that aren't, if there are some of each.
fn separate(rows: [Size], known: Set<Size>) -> (List<Size>, List<Size>)? {
  (good, others) = (rows.filter(row => known.has(row)), rows.filter(row => not known.has(row)))
  if good.is_empty() or others.is_empty() { return none }
  (good, others)
}
