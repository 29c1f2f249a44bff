import ./samples { whole_piece }

data Outcome { accepted: List<Piece> = [], refused: List<Piece> = [], quotes: Int = 0 }

// Cuts a piece as a run would, until each part is accepted or refused.
fn cut_up(whole: Piece, fits: fn(Piece) -> Bool) -> Outcome {
  var outcome = Outcome {}, known = Sendable.new(), waiting: List<Piece> = [whole]
  while waiting.pop() is some(piece) {
    outcome.quotes += 1
    if fits(piece) {
      outcome.accepted.push(piece)
      continue
    }

    parts = known.cut(piece, probe => {
      outcome.quotes += 1
      fits(probe)
    })

    if parts is some((first, second)) {
      waiting.extend([second, first])
    } else {
      outcome.refused.push(piece)
    }
  }

  outcome
}

test "a limit on pairs is met by halving, with three more quotes" {
  outcome = cut_up(whole_piece(64, 64), piece => piece.pair_count() <= 64)
  expect outcome.accepted.size == 64 and outcome.quotes == 127 + 3
  expect outcome.accepted.all(piece => piece.buildings.size == 8 and piece.storms.size == 8)
}

test "one good pair is found, however many rows are too large" {
  (building, storm) = (each(0, 17, 39), each(0, 22, 39))
  good = Piece { buildings: [building], storms: [storm] }
  expect cut_up(whole_piece(40, 40), piece => piece == good).accepted == [good]
}

type Weight = Int where 0 <= it <= 5

test "only a pair that's too large by itself is refused" (
  buildings: [Weight; 5],
  storms: [Weight; 4],
  limit: Weight,
) {
  outcome = cut_up(whole_piece(5, 4), piece => {
    piece.buildings.sum(at => buildings[at]) + piece.storms.sum(at => storms[at]) <= 2 * limit
  })

  for building, first in buildings {
    for storm, second in storms {
      parts = if first + second <= 2 * limit { outcome.accepted } else { outcome.refused }
      expect parts.count(part => part.buildings.has(building) and part.storms.has(storm)) == 1
    }
  }
}
