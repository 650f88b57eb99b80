// Amounts are whole cents, in the shop's one currency.

// What the manager may ask for one unit or one delivery. With the limits on a cart, this keeps
// every total under 2^53, so a JavaScript client reads it exactly.
pub type Price = Int where 0 <= it <= 100_000_000
