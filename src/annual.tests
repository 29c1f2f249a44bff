import ./money { Cents }

fn loss_of(losses: [Cents], rates: [Rate]) -> i128 {
  building_average(losses.map(loss => Cell.loss(loss)), rates).loss
}

test "a building's annual loss is rounded once, and halves round up" {
  tenth = Rate(once_a_year / 10)
  expect loss_of([5], [tenth]) == 1
  expect loss_of([25], [tenth]) == 3
  expect loss_of([5], [tenth - 1]) == 0
  expect loss_of([4, 4, 4, 4], [tenth, tenth, tenth, tenth]) == 2
  expect loss_of([], []) == 0
}

test "the largest losses and rates lose no part of a cent" {
  (loss, rate) = (99_999_999_999_999, 100 * once_a_year - 1)

  // Each product is 9,999,999,999,999,899.900000000000001 cents.
  expect loss_of(List.filled(1_005, Cents(loss)), List.filled(1_005, Rate(rate)))
    == i128(9_999_999_999_999_899) * 1_005 + 905
}

test "a pair with no loss adds nothing, and is counted whatever its rate" {
  row: List<Cell> = [:loss(7), :awaited(0), :no_loss(0), :never_ordered, :loss(0)]
  expect building_average(row, [once_a_year, 1, 0, once_a_year, 1])
    == Average { loss: 7, missing: 3 }
}
