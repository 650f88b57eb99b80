// The rules about sending or cancelling an order once it's placed. progress.stet has the details.
part of state

fn fulfillment_rules(before: State, after: State, edit tx: Tx) {
  stays_with_order = after.fulfillments.all_changes(before.fulfillments, (key, _, stored) => {
    after.orders.has(key) and stored?.owner == key.0
  })

  kept_stays_with_order =
    tx.keeps_rule("a fulfillment is its order's, and is never removed", stays_with_order)
  proved require kept_stays_with_order

  may_follow_up = tx.role >= manager_role
    or all_progress(before, after, step => step.shopper == tx.user_id and step.only_cancels())
  tx.guard_rule("a shopper only cancels, and only her own order", may_follow_up)

  goes_forward = all_progress(before, after, step => step.goes_forward())
  kept_goes_forward =
    tx.keeps_rule("no unit is both sent and cancelled, or sent twice", goes_forward)
  proved require kept_goes_forward
}
