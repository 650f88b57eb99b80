// What a shopper has told the shop. No step is stored as done, and no edit erases another answer.
// review.stet judges the answers afresh at each request, so a change by her, the manager or the
// calendar reopens just the steps whose answers no longer fit.
import time { Date }
import ./catalog { Code, Items, Quantity }
import ./places { Address, Place }
import ./processor { Card }

pub const max_cart_lines = 100
pub type Cart = Items where it.size <= max_cart_lines

// The method that she picked for each shipment, by its id. A pick outlives its shipment, in case an
// edit brings that back.
pub type Deliveries = Map<Text, Code>

pub data Payment { card: Card, billing: Place, was_declined: Bool = false }

pub data Checkout {
  cart: Cart = Map(),
  address: Address? = none,
  deliveries: Deliveries = Map(),
  birth_date: Date? = none,
  payment: Payment? = none,
  coupon: Code? = none,
}

// Returns false if the cart has no room for another line.
pub fn Checkout.set_quantity(edit self, sku: Code, quantity: Quantity) -> Bool {
  if not @cart.has(sku) and @cart.size == max_cart_lines { return false }
  @cart[sku] = quantity
  true
}

pub fn Checkout.remove_line(edit self, sku: Code) { _ = @cart.swap_remove(sku) }
