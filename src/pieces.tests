import ./samples { study_of }

fn piece_of(take buildings: List<Size>, take storms: List<Size>) -> Piece {
  Piece { buildings, storms }
}

test "the longer side is halved" {
  expect piece_of([0, 1, 2], [0, 1]).halves() == (piece_of([0], [0, 1]), piece_of([1, 2], [0, 1]))
  expect piece_of([7], [0, 1]).halves() == (piece_of([7], [0]), piece_of([7], [1]))
  expect piece_of([7], [0]).halves() is none
}

test "old work is found in today's study" {
  before = study_of("b1,Avon,1 b2,Avon,1", "s1,5 s2,5")
  work = piece_of([0, 1], [1]).work(before)
  expect wholly_wanted(work, before) == piece_of([0, 1], [1])

  today = study_of("b2,Avon,1 b1,Avon,2", "s2,5")
  expect wanted_part(work, today) == piece_of([0], [0])
  expect wholly_wanted(work, today) is none
  expect wanted_part(work, study_of("b1,Avon,1", "s1,5")) is none
  expect wanted_part(work, Study { ..before, model: "m2" }) is none
}

test "only a piece that includes a whole failure is ruled out" {
  var ran_out = RanOut.new()
  ran_out.add(piece_of([1, 2], [0, 1]))
  expect ran_out.rules_out(piece_of([2, 1], [0, 1]))
  expect ran_out.rules_out(piece_of([0, 1, 2], [0, 1, 2]))
  expect not ran_out.rules_out(piece_of([0, 1, 3], [0, 1, 2]))
  expect not ran_out.rules_out(piece_of([1, 2], [1, 2]))
}

test "work that names a building twice is only wanted once" {
  today = study_of("b1,Avon,1", "s1,5")
  work = piece_of([0, 0], [0]).work(today)
  expect wanted_part(work, today) == piece_of([0], [0])
  expect wholly_wanted(work, today) is none
}
