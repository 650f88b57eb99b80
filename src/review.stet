// Judges a shopper's answers against the shop as it is now.
import ./catalog { Code }
import ./checkout { Checkout }
import ./coupons { CouponProblem }
import ./plan { Plan, plan_for }
import ./pricing { ValidCoupon }
import ./quote { Quote }
import ./shop { Shop }
import ./steps { Status, Step }
import ./tax { untaxed }

pub data Review {
  plan: Plan,
  quote: Quote?,
  coupon_problem: CouponProblem?,
  cart: Status,
  address: Status,
  delivery: Status,
}

pub fn review_of(shop: Shop, checkout: Checkout, now: Moment) -> Review {
  plan = plan_for(shop, checkout)
  (coupon, coupon_problem) = judge_coupon(shop, plan, checkout.coupon, now)
  rate = if checkout.address is some(address) { shop.tax_rate_at(address.place()) } else { untaxed }
  Review {
    plan,
    quote: pricing.quote_for(plan, checkout.address, rate, coupon),
    coupon_problem,
    cart: steps.cart_status(plan.lines),
    address: steps.address_status(plan, checkout.address),
    delivery: steps.delivery_status(plan, checkout.deliveries),
  }
}

// A coupon that doesn't apply stays in the checkout, and applies again if its problem goes away.
fn judge_coupon(
  shop: Shop,
  plan: Plan,
  entered: Code?,
  now: Moment,
) -> (ValidCoupon?, CouponProblem?) {
  code = entered else return (none, none)
  terms = shop.coupons.get(code) else return (none, :withdrawn)
  match terms.problem(plan.covered_by(terms).sum(), shop.uses_of(code), now) {
    some(problem) => (none, problem)
    none => (ValidCoupon { code, terms }, none)
  }
}

pub fn Review.status(self, step: Step) -> Status {
  match step {
    :cart => @cart
    :address => @address
    :delivery => @delivery
  }
}

// The first step that stands in the way of an order.
pub fn Review.next_step(self) -> Step? {
  for step in Step.all {
    if @status(step) is :waiting | :open(_) { return step }
  }

  none
}
