// How often each storm is expected. Rates are kept out of the Study, so that they can't reach the
// service or affect what's bought.
import csv
import decimal
import ./study { BadList, Items }

const places = 15

// A rate counts in units of its last decimal place, so that its sums and products are exact.
pub const once_a_year = 1_000_000_000_000_000
const max_rate = 100 * once_a_year

pub type Rate = Int where 0 <= it <= max_rate

pub type BadRates = bad_list(BadList) | bad_rate(line: Size) | no_rate(storm: Text)

pub fn BadRates.message(self) -> Text {
  match self {
    :bad_list(reason) => reason.message()
    :bad_rate(line) => "line {line}: the rate has to be a number from 0 to 100, like 0.002 or 2E-03"
    :no_rate(storm) => "there's no rate for the storm {storm}"
  }
}

// Rounds from the digits themselves, since a float can't hold them all.
fn read_rate(text: Str) -> Rate? {
  number = try decimal.split(text)
  (digits, power) = number.significant()
  if digits.is_empty() { return 0 }
  if number.is_negative { return none }

  // `kept` is how many digits the count of units has, before it's rounded.
  kept = digits.size + power + places
  if kept < 0 { return 0 }
  if kept > "{max_rate}".size { return none }
  padded = "0" + digits.pad_end(kept + 1, '0')
  units = try Rate.of(try padded[..kept + 1].to_int())
  if units == max_rate and digits.size > kept { return none }
  if padded[kept + 1] >= '5' { units + 1 } else { units }
}

fn read_rows(text: Str) -> Map<Text, Rate> {
  required: List<Text> = ["id", "rate"]
  var rows = study.read_header(text, required)
  var found = Map<Text, Rate>(), ids = Set<Text>()
  while rows.next() {
    id = study.check_row(rows, required, edit ids)
    found[id] = read_rate(study.cell(rows, "rate")) else fail BadRates.bad_rate(rows.line)
  }

  found
}

// Reads a CSV file, and returns the rate of each storm, in the order of `storms`.
pub fn parse(text: Str, storms: Items) -> List<Rate> {
  found = read_rows(text) catch e {
    match e {
      csv.ParseError(reason) => fail BadRates.bad_list(:not_csv(reason))
      BadList(reason) => fail BadRates.bad_list(reason)
      BadRates(reason) => fail reason
    }
  }

  storms.list.map(storm => found.get(storm.id) else fail BadRates.no_rate(storm.id))
}
