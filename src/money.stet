// Amounts of money. Prices and losses are both whole cents, so every sum is exact.

// One price, charge or loss, up to a trillion. Sums of them are i128s, which can't overflow.
pub type Cents = Int where 0 <= it <= 100_000_000_000_000

// An amount as the user writes it, such as 12.05.
pub type TwoPlaces = Decimal(2)
pub type Amount = TwoPlaces where 0 <= it <= 1_000_000_000_000

pub spec fn written(cents: Int) -> Text { "{cents / 100}.{cents / 10 % 10}{cents % 10}" }

// Writes 1205 as 12.05.
pub fn text(cents: i128) -> Text {
  require cents >= 0
  claim result == written(cents)

  "{cents / 100}.{Int(cents % 100).zero_pad(2)}"
}

test text {
  0    => "0.00"
  5    => "0.05"
  1205 => "12.05"
}
