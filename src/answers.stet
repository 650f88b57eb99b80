// What one change may do to a shopper's answers. `State.rules` holds every route to these. They
// don't call the code that edits a checkout, so that a slip there can't excuse itself.
import ./checkout { Checkout }

// An edit is to one answer, and leaves the others as they were. Within that answer, it changes no
// other line of the cart, and drops no pick unless it clears them all.
pub fn is_one_edit(before: Checkout, after: Checkout) -> Bool {
  // A new answer won't compile until it's listed here.
  Checkout { cart, address, deliveries, birth_date, payment, coupon, confirmed } = after
  edited = Int(cart != before.cart)
    + Int(address != before.address)
    + Int(deliveries != before.deliveries)
    + Int(birth_date != before.birth_date)
    + Int(payment != before.payment)
    + Int(coupon != before.coupon)
    + Int(confirmed != before.confirmed)

  keeps_other_lines = before.cart.all((sku, quantity) => {
    cart.get(sku) == quantity
      or before.cart.all((other, units) => other == sku or cart.get(other) == units)
  })

  keeps_other_picks = deliveries.is_empty() or before.deliveries.all((id, _) => deliveries.has(id))
  edited <= 1 and keeps_other_lines and keeps_other_picks
}

// An order leaves her address, date of birth and card for the next one.
pub fn keeps_details(before: Checkout, after: Checkout) -> Bool {
  after.address == before.address
    and after.birth_date == before.birth_date
    and after.payment == before.payment
}
