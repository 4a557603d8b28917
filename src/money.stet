// Exact amounts of money. Rates have no upper limit, so arithmetic on them can fail.

pub type Euros = Decimal(2)
pub type Price = Euros where it >= 0, "can't be negative"

pub data TooLarge {}

pub TooLarge is Shown {
  fn text(self) -> Text { "the quote is too large to add up" }
}

pub fn total(prices: [Price]) -> Price {
  claim fails == (prices.sum(price => price.units) > Int.max_value())
  claim if succeeds { result.units == prices.sum(price => price.units) }

  var sum: Price = 0
  for price in prices { sum = sum.checked_add(price) else fail TooLarge {} }
  sum
}

pub fn times(price: Price, count: Size) -> Price {
  claim fails == (price.units * count > Int.max_value())
  claim if succeeds { result.units == price.units * count }

  Euros.units(price.units.checked_mul(count) else fail TooLarge {})
}

test "arithmetic is exact, or else it fails" {
  most = Euros.units(Int.max_value())
  expect total([0.10, 0.20]) == 0.30
  expect times(0.35, 3) == 1.05
  expect total([most, 0]) == most
  expect total([most, 0.01]) fails TooLarge {}
  expect times(most, 2) fails TooLarge {}
}
