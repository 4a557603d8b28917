// Works out the VAT, which comes last, on all that the client pays for.
import ./money { Price }

pub type Percent = Int where 0 <= it <= 100, "has to be a whole number from 0 to 100"

// `charged_on` is the amount before VAT.
pub data Vat { percent: Percent, charged_on: Price, amount: Price }

// That percent of an amount in cents, to the nearest cent. Half a cent goes up.
pub spec fn due(cents: Int, percent: Percent) -> Int {
  opaque

  (cents * percent + 50) / 100
}

// Whether the amount before VAT and the VAT add up to this total.
pub spec fn Vat.makes(self, total: Price) -> Bool {
  total.units == @charged_on.units + @amount.units
}

// Whether this is the VAT on just this many cents, and the total is the two together.
pub spec fn Vat.is_added_to(self, cents: Int, percent: Percent, total: Price) -> Bool {
  @percent == percent
    and @charged_on.units == cents
    and @amount.units == due(cents, percent)
    and @makes(total)
}

pub fn on(charged: Price, percent: Percent) -> Vat {
  claim result.percent == percent and result.charged_on == charged
  claim result.amount.units == due(charged.units, percent)

  // Neither side loses more than half a cent by the rounding, and nobody pays VAT at a rate of 0.
  claim -50 <= result.amount.units * 100 - charged.units * percent <= 50
  claim if percent == 0 { result.amount == 0 }

  amount = charged.mul_div(percent, 100, :half_up) else panic("VAT is no more than the amount")
  Vat { percent, charged_on: charged, amount }
}

// The amount with its VAT.
pub fn total(tax: Vat) -> Price { money.total([tax.charged_on, tax.amount]) }

test "VAT goes to the nearest cent, and half a cent goes up" {
  expect on(350, 23) == Vat { percent: 23, charged_on: 350, amount: 80.50 }
  expect on(842.51, 6).amount == 50.55    // 50.5506
  expect on(842.50, 13).amount == 109.53  // 109.525
  expect on(0.49, 1).amount == 0
  expect on(0.50, 1).amount == 0.01
}

test "VAT is exact on the largest amount" {
  most = money.Euros.units(Int.max_value())
  expect on(most, 0).amount == 0
  expect on(most, 23).amount == 21213755684765984.36
  expect on(most, 100).amount == most
}
