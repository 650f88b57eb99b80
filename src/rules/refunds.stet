// The rules about refunds, goodwill included. progress.stet has the details.
part of state

fn refund_rules(before: State, after: State, edit tx: Tx) {
  may_give_goodwill =
    tx.role >= manager_role or all_progress(before, after, step => not step.gives_goodwill())
  tx.guard_rule("only the manager gives goodwill", may_give_goodwill)

  is_only_money = all_progress(before, after, step => {
    not step.gives_goodwill()
      or (step.leaves_goods()
        and is_unchanged(before.shop.stock, after.shop.stock)
        and is_unchanged(before.shop.coupon_uses, after.shop.coupon_uses))
  })

  kept_is_only_money =
    tx.keeps_rule("goodwill changes no shipment, stock or coupon's uses", is_only_money)
  proved require kept_is_only_money

  refunds_once = all_progress(before, after, step => step.refunds_what_left())
  kept_refunds_once = tx.keeps_rule("a unit is refunded once, as it leaves the order", refunds_once)
  proved require kept_refunds_once

  within_charge = all_progress(before, after, step => step.is_within_charge())
  tx.guard_rule("refunds are within the charge, and all of it for a cancelled order", within_charge)

  // This proves that rule for every route. An order's refunds start settled, by `starts_settled`,
  // and `is_within_total` says what follows from their staying so.
  if not tx.skips_proof {
    proved require every key: (Text, Text) {
      if before.orders.row(key) is some(stored) and after.fulfillments.row(key) is some(row) {
        quote = opened(stored).quote
        if fulfillment_in(before.fulfillments.row(key), quote) returns was {
          promises.stays_settled(quote, was, opened(row))
        }
      }
    }
  }
}
