// Amounts are whole cents, in the shop's one currency.

// What the manager may ask for one unit or one delivery. With the limits on a cart, this keeps
// every total under 2^53, so a JavaScript client reads it exactly.
pub type Price = Int where 0 <= it <= 100_000_000

pub type Cents = Int where 0 <= it

pub type Thousandths = Decimal(3)
pub type Percent = Thousandths where 0 <= it <= 100

pub fn percent_of(amount: Cents, percent: Percent) -> Cents {
  // It's the nearest cent, and half a cent goes up.
  claim -50_000 < result * 100_000 - amount * percent.units <= 50_000
  claim result <= amount

  amount.mul_div(percent.units, 100_000, :half_up) else panic("a share is no more than the whole")
}

expect percent_of(1000, 8.875) == 89
expect percent_of(10, 5) == 1 and percent_of(9, 5) == 0
