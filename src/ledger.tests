fn one_pair() -> Work {
  Work { model: "m1", basin: "Avon", buildings: ["b1"], storms: ["s1"] }
}

test "the budget can be spent to the cent, and no further" {
  var ledger = Ledger {}
  expect ledger.reserve("a", 60, one_pair(), 100) == 0
  expect ledger.reserve("b", 41, one_pair(), 100) is none
  expect ledger.reserve("c", 40, one_pair(), 100) == 1
  expect ledger.committed == 100
}

test "a price is held until the job ends, and then only the charge counts" {
  var ledger = Ledger {}
  _ = ledger.reserve("a", 60, one_pair(), 100)
  ledger.update(0, :running)
  expect ledger.committed == 60 and ledger.open_jobs() == [0]

  ledger.update(0, :ended(25, :out_of_memory))
  expect ledger.committed == 25 and ledger.open_jobs().is_empty()
  expect Ledger.of(ledger.jobs).committed == 25
}

test "a budget that's below what was committed has room for nothing" {
  var ledger = Ledger {}
  _ = ledger.reserve("a", 60, one_pair(), 100)
  expect ledger.reserve("b", 0, one_pair(), 59) is none
}

test "losses have to have the shape of the work" {
  expect fits(:ended(1, :done([[5]])), one_pair())
  expect not fits(:ended(1, :done([])), one_pair())
  expect not fits(:ended(1, :done([[5, 5]])), one_pair())
  expect not fits(:ended(1, :done([[5], [5]])), one_pair())
}

fn is_sole_beside(take work: Work, take state: State) -> Bool {
  first = Job { id: "a", price: 1, work: one_pair(), state: :running }
  Ledger.of([first, Job { id: "b", price: 1, work, state }]).is_sole_buyer(0)
}

test "a job is the sole buyer unless one that's open or done has one of its pairs" {
  wider = Work { ..one_pair(), buildings: ["b2", "b1"] }
  expect not is_sole_beside(wider, each(:unconfirmed, :running, :ended(1, :done([[5], [5]]))))
  expect is_sole_beside(wider, :ended(1, each(:out_of_memory, :failed(""), :written_off)))
  expect is_sole_beside(Work { ..wider, model: "m2" }, :running)
  expect is_sole_beside(Work { ..wider, buildings: ["b2"] }, :running)
  expect is_sole_beside(Work { ..wider, storms: ["s2"] }, :running)
}
