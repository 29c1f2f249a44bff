// Return periods, and the loss that's reached or passed once in that many years.
import ./rates { Rate, once_a_year }

pub type Years = Int where 1 <= it <= 1_000_000

pub const standard: List<Years> = [10, 100, 250]

// Reads a list such as "100,10", and returns it in rising order with no repeats.
pub fn parse(text: Str) -> List<Years>? {
  var periods = List<Years>()
  for part in text.split(',') { periods.push(try Years.of(try part.trim().parse_digits(10))) }
  periods.sort()
  periods.dedup()
  periods
}

// A storm's total loss to some buildings.
pub data Event { total: i128, rate: Rate }

// Returns the N-year loss for each period N.
pub fn losses(events: [Event], periods: [Years]) -> List<i128> {
  worst_first = events.sorted_by(event => -event.total)
  var rates_so_far = List<i128>(), sum: i128 = 0
  for event in worst_first {
    sum += event.rate
    rates_so_far.push(sum)
  }

  periods.map(years => {
    at = rates_so_far.partition_point(rate => rate * years < once_a_year)
    if at < worst_first.size { worst_first[at].total } else { 0 }
  })
}
