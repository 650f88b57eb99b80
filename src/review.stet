// Judges a shopper's answers against the shop as it is now.
import ./checkout { Checkout }
import ./plan { Plan, plan_for }
import ./pricing
import ./quote { Quote }
import ./shop { Shop }
import ./steps { Status, Step }
import ./tax { untaxed }

pub data Review { plan: Plan, quote: Quote?, cart: Status, address: Status, delivery: Status }

pub fn review_of(shop: Shop, checkout: Checkout) -> Review {
  plan = plan_for(shop, checkout)
  rate = if checkout.address is some(address) { shop.tax_rate_at(address.place()) } else { untaxed }
  Review {
    plan,
    quote: pricing.quote_for(plan, checkout.address, rate),
    cart: steps.cart_status(plan.lines),
    address: steps.address_status(plan, checkout.address),
    delivery: steps.delivery_status(plan, checkout.deliveries),
  }
}

pub fn Review.status(self, step: Step) -> Status {
  match step {
    :cart => @cart
    :address => @address
    :delivery => @delivery
  }
}

// The first step that stands in the way of an order.
pub fn Review.next_step(self) -> Step? {
  for step in Step.all {
    if @status(step) is :waiting | :open(_) { return step }
  }

  none
}
