// What one change may do to a shopper's answers. `State.rules` holds every route to these. They
// don't call the code that edits a checkout, so that a slip there can't excuse itself.
import ./catalog { Items }
import ./checkout { Checkout, Deliveries }
import ./countries { is_country }

// An edit is to one answer, and leaves the others as they were. Within that answer, it changes no
// other line of the cart, and drops no pick unless it clears them all. Her picks and her holds are
// one answer, and so are her confirmation and its pin (see `Checkout.pinned_shipments`).
pub fn is_one_edit(before: Checkout, after: Checkout) -> Bool {
  // This spares each route's proof from comparing the answers that it didn't touch.
  claim if identical(after.cart, before.cart)
      and (after.deliveries.is_empty()
        or every id, _ in before.deliveries { after.deliveries.has(id) })
      and Int(not identical(after.address, before.address))
          + Int(not identical((after.deliveries, after.holds), (before.deliveries, before.holds)))
          + Int(not identical(after.birth_date, before.birth_date))
          + Int(not identical(after.payment, before.payment))
          + Int(not identical(after.coupon, before.coupon))
          + Int(not identical(after.confirmed, before.confirmed) or pins_again(before, after))
        <= 1
      and unpins_just_at_first_pick(before, after) {
    result
  }

  // A new answer won't compile until it's listed here.
  Checkout {
    cart,
    address,
    deliveries,
    holds,
    birth_date,
    payment,
    coupon,
    confirmed,
    has_picked_afresh: _,
  } = after

  edited = Int(cart != before.cart)
    + Int(address != before.address)
    + Int(deliveries != before.deliveries or holds != before.holds)
    + Int(birth_date != before.birth_date)
    + Int(payment != before.payment)
    + Int(coupon != before.coupon)
    + Int(confirmed != before.confirmed or pins_again(before, after))

  edited <= 1
    and keeps_other_lines(before.cart, cart)
    and keeps_other_picks(before.deliveries, deliveries)
    and unpins_just_at_first_pick(before, after)
}

fn is_unpinned(checkout: Checkout) -> Bool { checkout.has_picked_afresh }

// This counts as confirming, even if the quote is the one that she had already confirmed.
fn pins_again(before: Checkout, after: Checkout) -> Bool {
  is_unpinned(before) and not is_unpinned(after)
}

// Her first pick after a clearing unpins her shipments, and no other edit does.
fn unpins_just_at_first_pick(before: Checkout, after: Checkout) -> Bool {
  is_first_pick = before.deliveries.is_empty() and not after.deliveries.is_empty()
  if is_first_pick { is_unpinned(after) } else { is_unpinned(before) or not is_unpinned(after) }
}

fn keeps_other_lines(before: Items, after: Items) -> Bool {
  claim if identical(before, after) { result }

  before.all((sku, quantity) => {
    after.get(sku) == quantity
      or before.all((other, units) => other == sku or after.get(other) == units)
  })
}

fn keeps_other_picks(before: Deliveries, after: Deliveries) -> Bool {
  claim if after.is_empty() or every id, _ in before { after.has(id) } { result }

  after.is_empty() or before.all((id, _) => after.has(id))
}

// Her address and her billing address are each as they were, or in a country that exists.
pub fn gives_real_countries(before: Checkout, after: Checkout) -> Bool {
  (after.address is not some(address) or before.address == address or is_country(address.country))
    and (after.payment?.billing is not some(billing)
      or before.payment?.billing == billing
      or is_country(billing.country))
}

// An order leaves her address, date of birth and card for the next one.
pub fn keeps_details(before: Checkout, after: Checkout) -> Bool {
  after.address == before.address
    and after.birth_date == before.birth_date
    and after.payment == before.payment
}
