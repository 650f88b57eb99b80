// Judges a shopper's answers against the shop as it is now.
part proofs/review

import time
import ./catalog { Code, units_of }
import ./checkout { Checkout }
import ./coupons { CouponProblem }
import ./plan { Plan, is_in_stock, lists_the_cart, plan_for }
import ./pricing { ValidCoupon }
import ./promises
import ./quote { Quote }
import ./shop { Shop }
import ./splitting { units_loaded }
import ./steps { Status, Step }
import ./tax { TaxRate, untaxed }
import ./zones { Service }

pub data Review {
  plan: Plan,
  quote: Quote?,
  coupon_problem: CouponProblem?,
  cart: Status,
  address: Status,
  delivery: Status,
  age: Status,
  payment: Status,
  confirmation: Status,
}

pub fn review_of(shop: Shop, checkout: Checkout, now: Moment) -> Review {
  // Each quote that she's shown keeps the shop's promises.
  claim if result.quote is some(quote) { promises.adds_up(quote) }
  claim if result.quote is some(quote) { promises.sends_the_cart(quote, checkout.cart) }
  claim if result.quote is some(quote) { promises.bills_the_cart(quote, shop, checkout.cart) }
  claim if result.quote is some(quote) { promises.sends_by_kind(quote, shop) }
  claim if result.quote is some(quote) { promises.ships_from_stock(quote, shop) }
  claim if result.quote is some(quote) { promises.is_deliverable(quote, shop, checkout) }
  claim if result.quote is some(quote) {
    promises.honors_the_coupon(quote, shop, checkout.coupon, now)
  }

  // She's asked for just the steps that her cart calls for.
  claim result.cart is not :not_needed
  claim (result.address is :not_needed) == not promises.has_goods(shop, checkout.cart)
  claim (result.delivery is :not_needed) == not promises.has_goods(shop, checkout.cart)
  claim (result.age is :not_needed) == promises.suits_age(shop, checkout.cart, 0)
  claim (result.payment is :not_needed)
    == (checkout.cart.is_empty() or result.quote?.total_cents == 0)
  claim (result.confirmation is :not_needed) == checkout.cart.is_empty()

  // A step that's called for is done if its own answer is valid now, whatever has been edited.
  claim promises.are_services_to(checkout.address, shop, result.plan.services)
  claim if result.address is not :not_needed {
    (result.address is :done) == not result.plan.services.is_empty()
  }

  claim if result.delivery is not :not_needed {
    (result.delivery is :done)
      == (not result.plan.loads.is_empty() and every load in result.plan.loads {
        any service in result.plan.services {
          load.source.offers(service) and service.is_picked(checkout.deliveries)
        }
      })
  }

  // Nor does a new shipment reopen that step, while those that she has picked for would do.
  claim if promises.picks_suffice(shop, checkout, result.plan.services) {
    result.delivery is :done | :not_needed
  }

  claim if result.age is not :not_needed {
    (result.age is :done)
      == (checkout.birth_date is some(born)
        and promises.suits_age(shop, checkout.cart, steps.age_on(born, time.date(now))))
  }

  claim if result.payment is not :not_needed {
    (result.payment is :done) == (checkout.payment is some(payment) and not payment.was_declined)
  }

  claim (result.confirmation is :done)
    == (result.quote is some(quote) and checkout.confirmed == quote)

  // Nothing is moved out of her pinned shipments, while they can all still be sent.
  claim if promises.pinned_quote(checkout) is some(agreed)
      and promises.can_still_send(agreed, shop, checkout, result.plan.services)
      and result.quote is some(quote) {
    promises.has_same_split(quote, agreed)
  }

  // There's a quote as soon as the steps that decide it are done.
  claim (result.quote is not none)
    == (result.cart is :done
      and result.address is :done | :not_needed
      and result.delivery is :done | :not_needed)

  // A finished checkout has all that an order needs.
  claim if result.is_finished() {
    result.quote is some(quote) and (quote.total_cents == 0 or checkout.payment is not none)
  }

  plan = plan_for(shop, checkout)
  (coupon, coupon_problem) = judge_coupon(shop, plan, checkout.coupon, now)
  quote = pricing.quote_for(plan, checkout.address, tax_rate_for(shop, plan, checkout), coupon)
  proof goods_are_placed(plan, shop, checkout)
  proof {
    if quote is some(priced) { deliverable_by(plan.services, priced, shop, checkout) }
  }

  Review {
    plan,
    quote,
    coupon_problem,
    cart: steps.cart_status(plan.lines),
    address: steps.address_status(plan, checkout.address),
    delivery: steps.delivery_status(plan, checkout.deliveries),
    age: steps.age_status(plan.lines, checkout.birth_date, time.date(now)),
    payment: steps.payment_status(plan.lines, quote, checkout.payment),
    confirmation: steps.confirmation_status(plan.lines, quote, checkout.confirmed),
  }
}

fn tax_rate_for(shop: Shop, plan: Plan, checkout: Checkout) -> TaxRate {
  shop.tax_rate_at(checkout.taxed_at(ships: plan.has_goods_to_ship()) else return untaxed)
}

// A coupon that doesn't apply stays in the checkout, and applies again if its problem goes away.
fn judge_coupon(
  shop: Shop,
  plan: Plan,
  entered: Code?,
  now: Moment,
) -> (ValidCoupon?, CouponProblem?) {
  claim if entered is some(code)
      and shop.coupons.row(code) is some(terms)
      and promises.applies(
        terms,
        plan.covered_total(terms),
        shop.coupon_uses.row(code) else 0,
        now,
      ) {
    result.0 is some(valid) and valid.code == code and identical(valid.terms, terms)
  } else {
    result.0 is none
  }

  code = entered else return (none, none)
  terms = shop.coupons.get(code) else return (none, :withdrawn)
  match terms.problem(plan.covered_by(terms).sum(), shop.uses_of(code), now) {
    some(problem) => (none, problem)
    none => (ValidCoupon { code, terms }, none)
  }
}

pub fn Review.status(self, step: Step) -> Status {
  match step {
    :cart => @cart
    :address => @address
    :delivery => @delivery
    :age => @age
    :payment => @payment
    :confirmation => @confirmation
  }
}

// The first step that stands in the way of an order.
pub fn Review.next_step(self) -> Step? {
  for step in Step.all {
    if @status(step) is :waiting | :open(_) { return step }
  }

  none
}

pub spec fn Review.is_finished(self) -> Bool {
  // A new step won't compile until it's listed here.
  Review {
    plan: _,
    quote: _,
    coupon_problem: _,
    cart,
    address,
    delivery,
    age,
    payment,
    confirmation,
  } = self

  every status in [cart, address, delivery, age, payment, confirmation] {
    status is :done | :not_needed
  }
}

pub data Unfinished { step: Step }

// The quote to place an order for, once every step that the cart calls for is done.
pub fn agreed_quote(shop: Shop, checkout: Checkout, now: Moment) -> Quote {
  claim succeeds == review_of(shop, checkout, now).is_finished()
  claim if succeeds {
    identical(review_of(shop, checkout, now).quote, some(result))
  }

  claim if succeeds { promises.are_kept(result, shop, checkout, now) }

  claim if succeeds {
    promises.has_goods(shop, checkout.cart) == not result.shipments.is_empty()
  }

  // `are_kept` is opaque, so these repeat the parts of it that `place_order`'s proofs need.
  claim if succeeds { checkout.confirmed == result }
  claim if succeeds {
    promises.sends_by_kind(result, shop) and promises.ships_from_stock(result, shop)
  }

  claim if succeeds {
    promises.honors_the_coupon(result, shop, checkout.coupon, now)
  }

  review = review_of(shop, checkout, now)
  if review.next_step() is some(step) { fail Unfinished { step } }
  review.quote else panic("the confirmation step waits for a quote")
}
