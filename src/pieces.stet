// A piece is the part of a study that one job would compute.
import ./ledger { Work }
import ./study { Study }

// Each of these buildings in each of these storms, by their positions in the study. The buildings
// are all in one basin.
pub data Piece { buildings: List<Size>, storms: List<Size> }
  where not buildings.is_empty() and not storms.is_empty()

pub fn Piece.pair_count(self) -> Int { @buildings.size * @storms.size }

pub fn Piece.basin(self, today: Study) -> Text { today.buildings.list[@buildings[0]].basin }

spec fn times_included(piece: Piece, building: Int, storm: Int) -> Int {
  piece.buildings.count(at => at == building) * piece.storms.count(at => at == storm)
}

// Cuts the longer side in two, which keeps requests small for the pairs that they order. Returns
// none for a single pair.
pub fn Piece.halves(self) -> (Piece, Piece)? {
  claim (result is none) == (@buildings.size == 1 and @storms.size == 1)

  // Splitting loses no pair, repeats none and adds none.
  claim if result is some((first, second)) {
    every building: Int, storm: Int {
      times_included(first, building, storm) + times_included(second, building, storm)
        == times_included(self, building, storm)
    }
  }

  if @buildings.size > @storms.size {
    middle = @buildings.size / 2
    return (
      Piece { buildings: @buildings[..middle], storms: @storms },
      Piece { buildings: @buildings[middle..], storms: @storms },
    )
  }

  if @storms.size == 1 { return none }
  middle = @storms.size / 2
  (
    Piece { buildings: @buildings, storms: @storms[..middle] },
    Piece { buildings: @buildings, storms: @storms[middle..] },
  )
}

pub fn Piece.work(self, today: Study) -> Work {
  Work {
    model: today.model,
    basin: @basin(today),
    buildings: @buildings.map(at => today.buildings.list[at].description),
    storms: @storms.map(at => today.storms.list[at].description),
  }
}

// Returns the part of some work that today's study asks for, if there is any.
pub fn wanted_part(work: Work, today: Study) -> Piece? {
  if work.model != today.model { return none }
  buildings = work.buildings.filter_map(description => today.buildings.position(description))
  storms = work.storms.filter_map(description => today.storms.position(description))
  if buildings.is_empty() or storms.is_empty() { return none }
  Piece { buildings, storms }
}

// Returns the work as a piece, if today's study asks for all of it.
pub fn wholly_wanted(work: Work, today: Study) -> Piece? {
  piece = try wanted_part(work, today)
  if piece.pair_count() == work.pair_count() { piece } else { none }
}

// The pieces that have run out of memory, each under its first building.
pub type TooLarge { by_building: Map<Size, List<Piece>> = Map() }

pub fn TooLarge.new() -> TooLarge { TooLarge {} }

pub fn TooLarge.add(edit self, take piece: Piece) {
  first = piece.buildings[0]
  @by_building.get_or_insert(first, []).push(piece)
}

// A piece that includes all of one that ran out of memory would run out too.
pub fn TooLarge.rules_out(self, piece: Piece) -> Bool {
  (buildings, storms) = (Set.of(piece.buildings), Set.of(piece.storms))
  piece.buildings.any(first => {
    @by_building.get(first) is some(failures) and failures.any(failure => {
      failure.buildings.all(at => buildings.has(at)) and failure.storms.all(at => storms.has(at))
    })
  })
}
