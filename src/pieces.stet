// A piece is the part of a study that one job would compute.
import ./coverage
import ./ledger { Work }
import ./study { Items, Study }

// Each of these buildings in each of these storms, by their positions in the study. The buildings
// are all in one basin.
pub data Piece { buildings: List<Size>, storms: List<Size> }
  where not buildings.is_empty() and not storms.is_empty()

pub fn Piece.pair_count(self) -> Int { @buildings.size * @storms.size }

pub fn Piece.basin(self, today: Study) -> Text { today.buildings.list[@buildings[0]].basin }

pub spec fn times_paired(buildings: [Size], storms: [Size], building: Int, storm: Int) -> Int {
  claim result >= 0
  claim (result > 0)
    == ((any at in buildings { at == building }) and (any at in storms { at == storm }))

  buildings.count(at => at == building) * storms.count(at => at == storm)
}

pub spec fn times_included(piece: Piece, building: Int, storm: Int) -> Int {
  times_paired(piece.buildings, piece.storms, building, storm)
}

pub spec fn times_in_any(held: Piece?, building: Int, storm: Int) -> Int {
  if held is some(piece) { times_included(piece, building, storm) } else { 0 }
}

pub spec fn times_in_all(all: [Piece], building: Int, storm: Int) -> Int {
  claim result >= 0

  all.sum(piece => times_included(piece, building, storm))
}

// Cuts the longer side in two, which keeps requests small for the pairs that they order. Returns
// none for a single pair.
pub fn Piece.halves(self) -> (Piece, Piece)? {
  claim (result is none) == (@buildings.size == 1 and @storms.size == 1)

  // Splitting loses no pair, repeats none and adds none.
  claim if result is some((first, second)) {
    every building: Int, storm: Int {
      times_included(first, building, storm) + times_included(second, building, storm)
        == times_included(self, building, storm)
    }
  }

  if @buildings.size > @storms.size {
    middle = @buildings.size / 2
    return (
      Piece { buildings: @buildings[..middle], storms: @storms },
      Piece { buildings: @buildings[middle..], storms: @storms },
    )
  }

  if @storms.size == 1 { return none }
  middle = @storms.size / 2
  (
    Piece { buildings: @buildings, storms: @storms[..middle] },
    Piece { buildings: @buildings, storms: @storms[middle..] },
  )
}

// Says that the work has the rows of a piece's buildings and storms, and no others.
pub spec fn Piece.is_described_by(self, work: Work, today: Study) -> Bool {
  work.model == today.model
    and are_descriptions_of(work.buildings, @buildings, today.buildings)
    and are_descriptions_of(work.storms, @storms, today.storms)
}

spec fn are_descriptions_of(descriptions: [Text], chosen: [Size], items: Items) -> Bool {
  descriptions.size == chosen.size and every row, description in descriptions {
    chosen[row] < items.list.size and description == items.list[chosen[row]].description
  }
}

pub fn Piece.work(self, today: Study) -> Work {
  claim @is_described_by(result, today)

  Work {
    model: today.model,
    basin: @basin(today),
    buildings: @buildings.map(at => today.buildings.list[at].description),
    storms: @storms.map(at => today.storms.list[at].description),
  }
}

// Returns where each of these is in today's list, leaving out those that have changed or gone.
fn positions(descriptions: [Text], items: Items) -> List<Size> {
  claim every position: Int {
    result.count(at => at == position) == Int(
      0 <= position < items.list.size
        and (any other in descriptions { other == items.list[position].description })
    )
  }

  var found = List<Size>(), seen = Set<Size>()
  for done, description in descriptions {
    invariant every position: Size { found.count(at => at == position) == Int(seen.has(position)) }
    invariant every position: Int {
      found.count(at => at == position) == Int(
        0 <= position < items.list.size
          and (any other in descriptions[..done] { other == items.list[position].description })
      )
    }

    at = items.position(description) else continue
    if seen.add(at) { found.push(at) }
  }

  found
}

// Returns the part of some work that today's study asks for, if there is any.
pub fn wanted_part(work: Work, today: Study) -> Piece? {
  claim every building: Int, storm: Int {
    times_in_any(result, building, storm) == Int(coverage.has_pair(work, today, building, storm))
  }

  if work.model != today.model { return none }
  buildings = positions(work.buildings, today.buildings)
  storms = positions(work.storms, today.storms)
  if buildings.is_empty() or storms.is_empty() { return none }
  Piece { buildings, storms }
}

// Returns the work as a piece, if today's study asks for all of it.
pub fn wholly_wanted(work: Work, today: Study) -> Piece? {
  piece = try wanted_part(work, today)
  if piece.pair_count() == work.pair_count() { piece } else { none }
}

// The pieces of any size that have run out of memory, each under its first building.
pub type RanOut { by_building: Map<Size, List<Piece>> = Map() }

pub fn RanOut.new() -> RanOut { RanOut {} }

pub fn RanOut.add(edit self, take piece: Piece) {
  first = piece.buildings[0]
  @by_building.get_or_insert(first, []).push(piece)
}

// A piece that includes all of one that ran out of memory would run out too.
pub fn RanOut.rules_out(self, piece: Piece) -> Bool {
  (buildings, storms) = (Set.of(piece.buildings), Set.of(piece.storms))
  piece.buildings.any(first => {
    @by_building.get(first) is some(failures) and failures.any(failure => {
      failure.buildings.all(at => buildings.has(at)) and failure.storms.all(at => storms.has(at))
    })
  })
}
