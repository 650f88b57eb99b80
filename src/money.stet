// Amounts are whole cents, in the shop's one currency.

// What the manager may ask for one unit or one delivery. With the limits on a cart, this keeps
// every total under 2^53, so a JavaScript client reads it exactly.
pub type Price = Int where 0 <= it <= 100_000_000

pub type Cents = Int where 0 <= it

pub type Thousandths = Decimal(3)
pub type Percent = Thousandths where 0 <= it <= 100

pub fn percent_of(amount: Cents, percent: Percent) -> Cents {
  // It's the nearest cent, and half a cent goes up.
  claim -50_000 < result * 100_000 - amount * percent.units <= 50_000
  claim result <= amount

  amount.mul_div(percent.units, 100_000, :half_up) else panic("a share is no more than the whole")
}

expect percent_of(1000, 8.875) == 89
expect percent_of(10, 5) == 1 and percent_of(9, 5) == 0

type Whole = Decimal(0)

// Spreads a discount over some amounts, in proportion. The odd cents go to the shares that lost the
// most by rounding down, and then to the earliest.
pub fn spread(discount: Cents, amounts: [Cents]) -> List<Cents> {
  require discount <= amounts.sum()
  claim result.size == amounts.size and result.sum() == discount
  claim every i in 0..amounts.size { result[i] <= amounts[i] }
  claim every i in 0..amounts.size { is_share(result[i], discount, amounts[i], amounts.sum()) }

  if discount == 0 { return amounts.map(_ => 0) }
  shares = Whole.units(discount).split_by_weights(amounts) else panic("some amount is positive")
  shares.map(share => share.units)
}

// `share` is less than a cent from `discount * part / whole`.
pub spec fn is_share(share: Int, discount: Int, part: Int, whole: Int) -> Bool {
  opaque
  (share * whole - discount * part).abs() < max(whole, 1)
}

expect spread(100, [500, 500, 500]) == [34, 33, 33]
expect spread(2, [1, 0, 1, 1]) == [1, 0, 1, 0]
expect spread(0, [0, 0]) == [0, 0]
