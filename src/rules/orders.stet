// The rules about placing an order, and its charge.
part of state

fn order_rules(before: State, after: State, edit tx: Tx) {
  State { orders, charges, fulfillments, .. } = after

  // The confirmation is spent by the charge, so it can't be charged again.
  as_confirmed = charges.size() <= before.charges.size() + 1
    and charges.all_changes(before.charges, ((shopper, id), old_charge, new_charge) => {
      old_charge is none
        and new_charge is some(charge)
        and orders.has((shopper, id))
        and confirmed_quote(before, shopper)?.total_cents == charge.cents
        and confirmed_quote(after, shopper) is none
    })

  kept_as_confirmed =
    tx.keeps_rule("a shopper is charged once, for the total that she last confirmed", as_confirmed)
  proved require kept_as_confirmed

  paid_for = orders.all_changes(before.orders, (key, old_order, new_order) => {
    stored = new_order else return false
    total_cents = opened(stored).quote.total_cents
    old_order is none
      and key.0 == tx.user_id
      and stored.owner == tx.user_id
      and (total_cents == 0 or charges.get(key)?.cents == total_cents)
  })

  kept_paid_for =
    tx.keeps_rule("an order is its shopper's, is paid for in full and never changes", paid_for)
  proved require kept_paid_for

  // This covers a free order too, which has no charge.
  is_confirmed = orders.size() <= before.orders.size() + 1
    and orders.all_changes(before.orders, (_, _, new_order) => {
      new_order is some(stored)
        and confirmed_quote(before, tx.user_id) == opened(stored).quote
        and confirmed_quote(after, tx.user_id) is none
    })

  kept_confirmed =
    tx.keeps_rule("an order is the quote that she last confirmed, and uses that up", is_confirmed)
  proved require kept_confirmed

  // This is only proved, since a test of it would have to price the cart again.
  if not tx.skips_proof {
    proved require every key: (Text, Text) {
      if orders.row(key) is some(stored) and before.orders.row(key) is none {
        before.checkouts.row(key.0) is some(checkout)
          and promises.are_kept(opened(stored).quote, before.shop, opened(checkout), tx.now)
      }
    }
  }

  // Without its fulfillment, a new order would be taken for an older one, and never be sent.
  starts_waiting = orders.all_changes(before.orders, (key, _, new_order) => {
    new_order is some(stored)
      and fulfillments.get(key) is some(row)
      and progress.is_new(opened(stored).quote, opened(row))
  })

  kept_starts_waiting = tx.keeps_rule("all of a new order is waiting to be sent", starts_waiting)
  proved require kept_starts_waiting

  tx.guard_rule(
    "a shopper has at most 10,000 orders",
    orders.count_under(tx.user_id) <= 10_000,
    message: "This account has too many orders.",
  )
}

fn confirmed_quote(state: State, shopper: Str) -> Quote? {
  opened(try state.checkouts.get(shopper)).confirmed
}
