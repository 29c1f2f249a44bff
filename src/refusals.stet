// Finds the rows that get a piece refused, by asking for quotes of its parts. The rule is that a
// row is to blame if it's refused beside rows that were accepted. If that blames no row, the whole
// piece stays refused.
import random
import ./halving
import ./pieces { Piece, times_in_any, times_included }

// With the piece's own, that's 30 quotes for a piece of which nothing is accepted. There's a limit
// because a whole basin or model may be refused, and each run would then ask about every pair.
const max_samples = 29

// The service's message about each refused row, by its position in the study.
type Messages = Map<Size, Text>

pub type Blame { buildings: Messages = Map(), storms: Messages = Map() }

// `answers` has the service's objection, if any, to each part that has been quoted. So a search
// that a failed call has interrupted can be run again, without repeating its quotes.
pub type Search { piece: Piece, pub readonly message: Text, answers: Map<Piece, Text?> }

pub fn Search.new(piece: Piece, message: Str) -> Search {
  var search = Search { piece, message, answers: Map() }
  search.answers[piece] = Text(message)
  search
}

fn Search.objection<E>(edit self, probe: Piece, quote: fn(Piece) -> Text? fails E) -> Text? {
  if @answers.get(probe) is some(known) { return known }
  answer = quote(probe)
  @answers[probe] = answer
  answer
}

// Blames at least one row. `quote` returns the service's message if it refuses a part.
pub fn Search.run<E>(edit self, quote: fn(Piece) -> Text? fails E) -> Blame {
  var refused_pairs = List<RefusedPair>()
  for (building, storm) in sample_pairs(@piece) {
    message = @objection(Piece { buildings: [building], storms: [storm] }, quote)
      else return @blame_beside(building, quote)
    refused_pairs.push(RefusedPair { building, storm, message })
  }

  @blame_all(refused_pairs)
}

// Tries the storms beside a building that was accepted, and then the buildings beside the storms
// that were.
fn Search.blame_beside<E>(edit self, accepted: Size, quote: fn(Piece) -> Text? fails E) -> Blame {
  piece = copy @piece
  storms = refused_among(
    piece.storms,
    rows => @objection(Piece { buildings: [accepted], storms: rows }, quote),
  )
  good_storms = rows_left(piece.storms, storms)
  buildings = refused_among(piece.buildings, rows => {
    @objection(Piece { buildings: rows, storms: good_storms }, quote)
  })

  if buildings.is_empty() and storms.is_empty() { return @blame_all([]) }
  Blame { buildings, storms }
}

fn refused_among<E>(rows: [Size], objection: fn([Size]) -> Text? fails E) -> Messages {
  var found = Messages()
  halving.narrow_down(rows, group => {
    message = objection(group) else return true
    if group is [row] { found[row] = message }
    false
  })

  found
}

// Returns all of a few rows, or else some that are evenly spaced from the first to the last.
fn sample_rows(rows: [Size]) -> List<Size> {
  if rows.size <= max_samples { return copy rows }
  List.filled_by(max_samples, at => rows[at * (rows.size - 1) / (max_samples - 1)])
}

// Returns different pairs, which use as many buildings and as many storms as they can.
fn sample_pairs(piece: Piece) -> List<(Size, Size)> {
  buildings = sample_rows(piece.buildings)

  // In order, early buildings would only meet early storms. The seed is fixed so that runs agree.
  var storms = sample_rows(piece.storms), order = random.new(1)
  order.shuffle(edit storms)

  // Stepping through both lists comes back to the first pair after this many steps.
  pair_count = buildings.size * storms.size
  cycle = pair_count / buildings.size.gcd(storms.size)
  List.filled_by(min(pair_count, max_samples), at => {
    (buildings[at % buildings.size], storms[(at + at / cycle) % storms.size])
  })
}

data RefusedPair { building: Size, storm: Size, message: Text }

// Leaves the whole piece refused. A later run's piece is often just the rows that were refused
// before, so each sample's message still goes to the row that it seems to be about. The other pairs
// have the piece's own.
fn Search.blame_all(self, samples: [RefusedPair]) -> Blame {
  var blame = Blame { storms: Map.of(@piece.storms, storm => (storm, @message)) }
  for sample in samples {
    if is_about_building(sample, samples) {
      blame.buildings[sample.building] = sample.message
    } else {
      blame.storms[sample.storm] = sample.message
    }
  }

  blame
}

// A refused row draws the same message whatever it's tried with.
fn is_about_building(sample: RefusedPair, samples: [RefusedPair]) -> Bool {
  of_building = samples.filter(other => other.building == sample.building)
  if not mostly_drew(of_building, sample.message) { return false }
  if of_building.size > 1 { return true }

  // One try shows nothing by itself, so it depends on whether the storms repeat their messages.
  of_storm = samples.filter(other => other.storm == sample.storm)
  storms_repeat = Set.of(samples.map(other => (other.storm, other.message))).size < samples.size
  not (storms_repeat and mostly_drew(of_storm, sample.message))
}

fn mostly_drew(samples: [RefusedPair], message: Str) -> Bool {
  2 * samples.count(sample => sample.message == message) > samples.size
}

fn rows_left(rows: [Size], refused: Messages) -> List<Size> {
  rows.filter(row => not refused.has(row))
}

// Returns what's left of a piece without the rows that are to blame.
pub fn Blame.rest_of(self, piece: Piece) -> Piece? {
  // It loses just the pairs of those rows, and repeats and adds none.
  claim every building: Size, storm: Size {
    times_in_any(result, building, storm)
      == if @buildings.has(building) or @storms.has(storm) {
        0
      } else {
        times_included(piece, building, storm)
      }
  }

  (buildings, storms) = (rows_left(piece.buildings, @buildings), rows_left(piece.storms, @storms))
  if buildings.is_empty() or storms.is_empty() { return none }
  Piece { buildings, storms }
}

// Returns the other pairs, in parts that each have one message. A pair whose building and storm are
// both refused has its building's.
pub fn Blame.refused_parts(self, piece: Piece) -> List<(Piece, Text)> {
  var parts = List<(Piece, Text)>()
  for message, buildings in rows_by_message(@buildings) {
    parts.push((Piece { buildings, storms: piece.storms }, message))
  }

  buildings = rows_left(piece.buildings, @buildings)
  if buildings.is_empty() { return parts }
  for message, storms in rows_by_message(@storms) {
    parts.push((Piece { buildings, storms }, message))
  }

  parts
}

fn rows_by_message(refused: Messages) -> Map<Text, List<Size>> {
  var groups = Map<Text, List<Size>>()
  for row, message in refused { groups.get_or_insert(message, []).push(row) }
  groups
}
