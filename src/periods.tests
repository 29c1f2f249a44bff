import ./samples { study_of }

test "periods are put in rising order, each once" {
  expect parse("1000,2,100,100") == [2, 100, 1000]
  expect parse("1000000, 1") == [1, 1_000_000]
}

test "a period is a whole number of years from 1 to a million" {
  expect parse(
    each(
      "",
      "0",
      "1000001",
      "-5",
      "2.5",
      "1e3",
      "ten",
      "10,",
      "10,,100",
      "10 100",
      "1,000",
      "99999999999999999999",
    )
  ) is none
}

// Each event is a total, and a rate in thousandths.
fn losses_of(events: [(Int, Int)], periods: [Years]) -> List<i128> {
  losses(events.map(((total, rate)) => Event { total, rate: rate * (once_a_year / 1000) }), periods)
}

test "rates that add up to exactly 1/N are enough" {
  expect losses_of([(5, 100), (90, 4), (40, 6)], [9, 10, 99, 100, 101, 249, 250])
    == [0, 5, 5, 40, 40, 40, 90]
}

test "a rate just short of the rounded 1/N isn't enough" {
  expect losses([Event { total: 7, rate: 333_333_333_333_332 }], [3, 4]) == [0, 7]
  expect losses([Event { total: 7, rate: 333_333_333_333_333 }], [3]) == [7]
  expect losses([Event { total: 7, rate: 166_666_666_666_666 }], [6, 7]) == [0, 7]
}

// Reads 1/N from a rates file that gives it to 30 places.
fn rate_of_one_in(years: Years) -> Rate {
  scaled = i128(once_a_year) * once_a_year / years
  rates.parse("id,rate\ns1,{scaled}E-30", study_of("", "s1,1").storms)[0]
}

fn expect_to_be_just_enough(years: Years) {
  rate = rate_of_one_in(years)
  expect losses([Event { total: 7, rate }], [years]) == [7]
  expect losses([Event { total: 7, rate: rate - 1 }], [years]) == [0]
}

test "for any N, a rate that's written as 1/N is just enough" (years: Years) {
  expect_to_be_just_enough(years)
}

test "a rate of 1/N is just enough for the usual periods, and where it ends in half a unit" {
  for years in 1..=1_000 { expect_to_be_just_enough(years) }
  expect_to_be_just_enough(each(65_536, 327_680))
}

test "storms that tie count together" {
  expect losses_of([(8, 3), (2, 500), (8, 3), (8, 4)], [99, 100]) == [2, 8]
}

test "a storm that's never expected sets no loss" {
  expect losses_of([(99, 0), (3, 1)], [1, 1_000_000]) == [0, 3]
  expect losses_of([], [1]) == [0]
}
