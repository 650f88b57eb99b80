// The rules about counting a coupon's uses and its deletions.
part of state

fn coupon_rules(before: State, after: State, edit tx: Tx) {
  Shop { coupons, coupon_uses, coupon_deletions, .. } = after.shop

  // A count falls only with an order's progress, and the next rule says when.
  within_uses = coupon_uses.all_changes(before.shop.coupon_uses, (code, old_uses, new_uses) => {
    coupon = coupons.get(code) else return new_uses is none
    uses = new_uses else 0
    if uses == (old_uses else 0) - 1 {
      has_progress(before, after)
    } else {
      uses == (old_uses else 0) + 1 and uses <= (coupon.max_uses else uses)
    }
  })

  kept_within_uses =
    tx.keeps_rule("a coupon's uses are counted, and stay within its limit", within_uses)
  proved require kept_within_uses

  frees_own_use = all_progress(before, after, step => {
    coupon_uses.all_changes(
      before.shop.coupon_uses,
      (code, _, _) => step.frees_use_of(code, before.shop),
    )
  })

  kept_frees_own_use =
    tx.keeps_rule("only cancelling all of an order gives its use back", frees_own_use)
  proved require kept_frees_own_use

  // Without this, an order could keep a coupon within its limit by not counting itself.
  counts_its_use = after.orders.all_changes(before.orders, (_, _, new_order) => {
    code = opened(new_order else return false).quote.coupon else return true
    (coupon_uses.get(code) else 0) == (before.shop.coupon_uses.get(code) else 0) + 1
  })

  kept_counts_its_use = tx.keeps_rule("an order counts a use of its coupon", counts_its_use)
  proved require kept_counts_its_use

  // Without this, a cancellation could give a use to a later coupon with the same code.
  counts_deletions = coupons.all_changes(before.shop.coupons, (code, _, coupon) => {
    coupon is not none or after.shop.deletions_of(code) == before.shop.deletions_of(code) + 1
  })
    and coupon_deletions.all_changes(before.shop.coupon_deletions, (_, old_count, new_count) => {
      (new_count else 0) > (old_count else 0)
    })

  kept_counts_deletions = tx.keeps_rule("deleting a coupon is counted", counts_deletions)
  proved require kept_counts_deletions
}
