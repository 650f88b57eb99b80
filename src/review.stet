// Judges a shopper's answers against the shop as it is now.
import ./checkout { Checkout }
import ./plan { Plan, plan_for }
import ./shop { Shop }
import ./steps { Status, Step }

pub data Review { plan: Plan, cart: Status, address: Status, delivery: Status }

pub fn review_of(shop: Shop, checkout: Checkout) -> Review {
  plan = plan_for(shop, checkout)
  Review {
    plan,
    cart: steps.cart_status(plan.lines),
    address: steps.address_status(plan, checkout.address),
    delivery: steps.delivery_status(plan, checkout.deliveries),
  }
}

pub fn Review.status(self, step: Step) -> Status {
  match step {
    :cart => @cart
    :address => @address
    :delivery => @delivery
  }
}

// The first step that stands in the way of an order.
pub fn Review.next_step(self) -> Step? {
  for step in Step.all {
    if @status(step) is :waiting | :open(_) { return step }
  }

  none
}
