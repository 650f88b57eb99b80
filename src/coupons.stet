// When a coupon applies, and how much it takes off each line.
import json { Json }
import ./catalog { Code }
import ./money { Cents, Percent, Price, percent_of }
import ./promises

pub type Discount = percent(Percent) | cents(Price)
pub Discount is Json

pub type Skus = List<Code> where 1 <= it.size <= 1000, "must have 1 to 1,000 products"

pub data Coupon is Json {
  discount: Discount,
  only_skus: Skus? = none,
  minimum_cents: Price = 0,  // Of the products that it covers.
  expires_at: Moment? = none,
  max_uses: Size? = none,
}

// What the manager sends for a coupon. A field that she leaves out is none, and a null, which
// removes a limit, is `some(none)`.
pub data CouponEdit {
  discount: Discount,
  only_skus: Skus??,
  minimum_cents: Price?,
  expires_at: Moment??,
  max_uses: Size??,
}

pub CouponEdit is Json { null_is_none = false }

// A field that's left out keeps its value, which in a new coupon is the default.
pub fn CouponEdit.applied_to(self, stored: Coupon?) -> Coupon {
  var coupon = stored else Coupon { discount: @discount }
  coupon.discount = @discount
  if @only_skus is some(skus) { coupon.only_skus = skus }
  if @minimum_cents is some(cents) { coupon.minimum_cents = cents }
  if @expires_at is some(end) { coupon.expires_at = end }
  if @max_uses is some(limit) { coupon.max_uses = limit }
  coupon
}

pub type CouponProblem = withdrawn | expired | used_up | below_minimum | nothing_to_discount
pub CouponProblem is Json

pub fn Coupon.covers(self, sku: Code) -> Bool { @only_skus?.has(sku) else true }

// `covered` is the price of the cart's products that the coupon covers.
pub fn Coupon.problem(self, covered: Cents, uses: Size, now: Moment) -> CouponProblem? {
  claim (result is none) == promises.applies(self, covered, uses, now)

  if @expires_at is some(end) and now >= end { return :expired }
  if @max_uses is some(limit) and uses >= limit { return :used_up }
  if covered < @minimum_cents { return :below_minimum }
  if @amount_off(covered) == 0 { :nothing_to_discount } else { none }
}

pub fn Coupon.amount_off(self, covered: Cents) -> Cents {
  claim result <= covered
  claim result == promises.worth(self, covered)

  match @discount {
    :percent(percent) => percent_of(covered, percent)
    :cents(cents) => min(cents, covered)
  }
}
