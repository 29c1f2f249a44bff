// Return periods, and the loss that's reached or passed once in that many years.
import ./rates { Rate, once_a_year }

pub type Years = Int where 1 <= it <= 1_000_000

pub const standard: List<Years> = [10, 100, 250]

// Reads a list such as "100,10", and returns it in rising order with no repeats.
pub fn parse(text: Str) -> List<Years>? {
  var periods = List<Years>()
  for part in text.split(',') { periods.push(try Years.of(try part.trim().parse_digits(10))) }
  periods.sort()
  periods.dedup()
  periods
}

// A storm's total loss to some buildings.
pub data Event { total: i128, rate: Rate } where total >= 0

// The same, for claims.
pub spec data ExactEvent { total: Int, rate: Int }

pub spec fn exact(events: [Event]) -> List<ExactEvent> {
  events.map(event => ExactEvent { total: event.total, rate: event.rate })
}

spec fn rate_of_at_least(events: [ExactEvent], total: Int) -> Int {
  events.sum(event => if event.total >= total { event.rate } else { 0 })
}

// Says that a rate is at least 1/`years`, as that's rounded like a rate. Since halves round up,
// that's so if 1/`years` is less than half a unit above it.
spec fn is_often_enough(rate: Int, years: Int) -> Bool { (2 * rate + 1) * years > 2 * once_a_year }

spec fn is_reached(events: [ExactEvent], total: Int, years: Int) -> Bool {
  is_often_enough(rate_of_at_least(events, total), years)
}

// Says that `loss` is the largest total such that the storms with at least that total come often
// enough, or is 0 if there's none.
pub spec fn is_period_loss(loss: Int, events: [ExactEvent], years: Int) -> Bool {
  loss >= 0
    and (every event in events {
      if is_reached(events, event.total, years) { event.total <= loss }
    })
    and (loss == 0
      or is_reached(events, loss, years) and any event in events { event.total == loss })
}

spec fn is_worst_first(events: [ExactEvent]) -> Bool {
  every i in 0..events.size {
    every j in i..events.size { events[i].total >= events[j].total }
  }
}

// In a sorted list, the storms with at least some total are the first few.
proof fn first_few_bound_the_rate(events: [ExactEvent], count: Int, total: Int) {
  require 0 <= count <= events.size, every event in events { event.rate >= 0 }
  claim if events[..count].all(event => event.total >= total) {
    rate_of_at_least(events, total) >= events[..count].sum(event => event.rate)
  }

  claim if events[count..].all(event => event.total < total) {
    rate_of_at_least(events, total) <= events[..count].sum(event => event.rate)
  }
}

fn rates_so_far(events: [Event]) -> List<i128> {
  claim result.size == events.size
  claim every at, sum in result { sum == exact(events)[..at + 1].sum(event => event.rate) }

  var sums = List<i128>(), sum: i128 = 0
  for at, event in events {
    invariant sum == exact(events)[..at].sum(other => other.rate)

    sum += event.rate
    sums.push(sum)
  }

  sums
}

// Returns 1/`years`, rounded like a rate.
fn one_in(years: Years) -> Rate {
  claim every rate: Int { (rate >= result) == is_often_enough(rate, years) }

  (once_a_year + years / 2) / years
}

fn loss_for(years: Years, worst_first: [Event], sums: [i128]) -> i128 {
  proved require is_worst_first(exact(worst_first)) and sums.size == worst_first.size
  proved require every at, sum in sums {
    sum == exact(worst_first)[..at + 1].sum(event => event.rate)
  }

  claim is_period_loss(result, exact(worst_first), years)

  needed = one_in(years)
  at = sums.partition_point(sum => sum < needed)
  spec events = exact(worst_first)
  prove not is_often_enough(events[..at].sum(event => event.rate), years)
  prove every event in events {
    if at == events.size or event.total > events[at].total {
      not is_reached(events, event.total, years)
    }
  } by {
    first_few_bound_the_rate(events, at, event.total)
  }

  if at == worst_first.size { return 0 }
  proof first_few_bound_the_rate(events, at + 1, events[at].total)
  prove rate_of_at_least(events, events[at].total) >= sums[at] >= needed
  worst_first[at].total
}

// Returns the N-year loss for each period N.
pub fn losses(events: [Event], periods: [Years]) -> List<i128> {
  claim result.size == periods.size
  claim every at, loss in result { is_period_loss(loss, exact(events), periods[at]) }

  worst_first = events.sorted_by(event => -event.total)
  sums = rates_so_far(worst_first)
  periods.map(years => loss_for(years, worst_first, sums))
}

// The smallest total that's at least `amount`.
spec fn next_total(events: [ExactEvent], amount: Int) -> Int? {
  claim if result is some(total) {
    total >= amount and any event in events { event.total == total }
  }

  claim every event in events {
    if event.total >= amount { result is some(total) and total <= event.total }
  }

  last = events.last() else return none
  earlier = next_total(events[..events.size - 1], amount)
  if last.total < amount { earlier } else { min(last.total, earlier else last.total) }
}

// The N-year loss is the largest of all the amounts that are reached, and not just of the totals.
proof fn no_larger_amount_is_reached(events: [ExactEvent], years: Years, loss: Int, amount: Int) {
  require is_period_loss(loss, events, years), is_reached(events, amount, years)
  claim amount <= loss

  if next_total(events, amount) is some(total) {
    prove rate_of_at_least(events, total) == rate_of_at_least(events, amount)
  } else {
    prove rate_of_at_least(events, amount) == 0
  }
}

pub spec fn only_raises_totals(first: [ExactEvent], later: [ExactEvent]) -> Bool {
  first.size == later.size and every at, event in first {
    0 <= event.rate == later[at].rate and event.total <= later[at].total
  }
}

proof fn higher_totals_come_as_often(first: [ExactEvent], later: [ExactEvent], amount: Int) {
  require only_raises_totals(first, later)
  claim rate_of_at_least(first, amount) <= rate_of_at_least(later, amount)

  if first.size > 0 {
    higher_totals_come_as_often(first[..first.size - 1], later[..later.size - 1], amount)
  }
}

// No N-year loss falls when the storms' totals rise.
pub proof fn more_is_never_less(
  first: [ExactEvent],
  later: [ExactEvent],
  years: Years,
  first_loss: Int,
  later_loss: Int,
) {
  require only_raises_totals(first, later)
  require is_period_loss(first_loss, first, years), is_period_loss(later_loss, later, years)
  claim first_loss <= later_loss

  if first_loss > 0 {
    // The first loss is still reached, so the later one is no smaller.
    higher_totals_come_as_often(first, later, first_loss)
    no_larger_amount_is_reached(later, years, later_loss, first_loss)
  }
}
