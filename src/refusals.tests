import ./samples { whole_piece }

// Returns the blame and the number of quotes, counting the piece's own.
fn search(piece: Piece, objection: fn(Piece) -> Text?) -> (Blame, Int) {
  var quotes = 1, ongoing = Search(piece, objection(piece) else panic("the piece isn't refused"))
  blame = ongoing.run(probe => {
    quotes += 1
    objection(probe)
  })

  (blame, quotes)
}

fn objection_to(probe: Piece, buildings: [Size], storms: [Size]) -> Text? {
  if probe.buildings.first_where(at => buildings.has(at)) is some(at) { return "b{at}" }
  probe.storms.first_where(at => storms.has(at)).map(at => "s{at}")
}

fn search_refusing(piece: Piece, buildings: [Size], storms: [Size]) -> (Blame, Int) {
  search(piece, probe => objection_to(probe, buildings, storms))
}

fn exact_blame(buildings: [Size], storms: [Size]) -> Blame {
  Blame {
    buildings: Map.of(buildings, at => (at, "b{at}")),
    storms: Map.of(storms, at => (at, "s{at}")),
  }
}

// Returns the message of each refused pair, in order of building and then of storm.
fn Blame.messages(self, piece: Piece) -> List<Text> {
  var found = List<((Size, Size), Text)>()
  for (refused, message) in @refused_parts(piece) {
    for building in refused.buildings {
      for storm in refused.storms { found.push(((building, storm), message)) }
    }
  }

  found.sorted_by(entry => entry.0).map(entry => entry.1)
}

fn expect_exact_messages(piece: Piece, buildings: [Size], storms: [Size]) {
  expect search_refusing(piece, buildings, storms).0.messages(piece)
    == exact_blame(buildings, storms).messages(piece)
}

type Side = Int where 1 <= it <= 70
type Rows = List<u8> where it.size <= 14

fn rows_below(size: Size, drawn: [u8]) -> List<Size> {
  Set.of(drawn.map(at => Size(Int(at) % size))).keys()
}

test "the samples are different pairs, with as many rows as they can have" {
  (buildings, storms) = (each(1..=32), each(1..=32))
  samples = sample_pairs(whole_piece(buildings, storms))
  expect Set.of(samples).size == samples.size and samples.size == min(buildings * storms, 29)
  expect Set.of(samples.map(pair => pair.0)).size == min(buildings, 29)
  expect Set.of(samples.map(pair => pair.1)).size == min(storms, 29)
}

test "up to 28 refused rows of a large piece are found exactly" (
  extra: (Side, Side),
  drawn: (Rows, Rows),
) {
  piece = whole_piece(28 + extra.0, 28 + extra.1)
  buildings = rows_below(piece.buildings.size, drawn.0)
  storms = rows_below(piece.storms.size, drawn.1)
  if buildings.is_empty() and storms.is_empty() { return }
  expect search_refusing(piece, buildings, storms).0 == exact_blame(buildings, storms)
}

test "long runs of refused rows don't hide the rest" {
  all = whole_piece(500, 100)
  (buildings, storms) = each(
    (all.buildings[..499], all.storms[..0]),
    (all.buildings[1..], all.storms[..0]),
    (all.buildings[..0], all.storms[..99]),
    (all.buildings[..260], all.storms[48..]),
    (all.buildings[240..], all.storms[..52]),
  )
  expect search_refusing(all, buildings, storms).0 == exact_blame(buildings, storms)
}

test "a piece of which nothing is accepted takes at most 30 quotes" (
  buildings: Side,
  storms: Side,
) {
  piece = whole_piece(buildings, storms)
  (blame, quotes) = search(piece, _ => "no such model")
  expect quotes <= 30 and blame.rest_of(piece) is none
  expect blame.messages(piece) == List.filled(piece.pair_count(), Text("no such model"))
}

test "a piece of only refused buildings, or only refused storms, has a message for each" {
  (few, others) = (each(2, 10, 28), each(1, 2, 20, 500))
  rows = whole_piece(few, 1).buildings
  expect_exact_messages(whole_piece(few, others), rows, [])
  expect_exact_messages(whole_piece(others, few), [], rows)
}

test "in a small piece, each pair has its own row's message, even if none is accepted" {
  piece = whole_piece(each(1..=5), each(1..=5))
  for buildings in 0..=piece.buildings.size {
    for storms in 0..=piece.storms.size {
      if buildings + storms == 0 { continue }
      expect_exact_messages(piece, piece.buildings[..buildings], piece.storms[..storms])
    }
  }
}

test "refused buildings keep their messages if the service names a refused storm first" {
  piece = whole_piece(2, 100)
  (blame, _) = search(piece, probe => {
    objection_to(probe, [], [0]) else objection_to(probe, piece.buildings, [])
  })

  expect blame.messages(piece) == exact_blame(piece.buildings, []).messages(piece)
}

test "buildings that are only refused together leave their piece refused" {
  piece = whole_piece(8, 3)
  (blame, _) = search(piece, probe => {
    if probe.buildings.has(2) and probe.buildings.has(5) { "they overlap" } else { none }
  })

  expect blame.refused_parts(piece) == [(piece, "they overlap")]
}

test "a building that's only refused in one storm costs one row" {
  (piece, building, storm) = (whole_piece(4, 3), each(0..4), each(0..3))
  (blame, _) = search(piece, probe => {
    if probe.buildings.has(building) and probe.storms.has(storm) { "out of range" } else { none }
  })

  expect blame == Blame { buildings: Map.of_pairs([(building, "out of range")]) }
    or blame == Blame { storms: Map.of_pairs([(storm, "out of range")]) }
}

test "whatever the service says, some row is blamed, and each pair is in one part" (
  refuses: [Bool; 40],
) {
  piece = whole_piece(4, 3)
  var quotes = 0
  (blame, _) = search(piece, _ => {
    quotes += 1
    if quotes == 1 or refuses[quotes] { "no {quotes}" } else { none }
  })

  var parts = blame.refused_parts(piece).map(refused => refused.0)
  expect not parts.is_empty()
  if blame.rest_of(piece) is some(rest) { parts.push(rest) }
  for building in 0..4 {
    for storm in 0..3 {
      expect parts.count(held => held.buildings.has(building) and held.storms.has(storm)) == 1
    }
  }
}
