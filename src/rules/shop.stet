// The rules about what the manager enters. Stock and a coupon's uses have rules of their own.
part of state

fn shop_rules(before: Shop, after: Shop, edit tx: Tx) {
  // A new table won't compile until it's listed here.
  Shop { products, stock: _, zones, tax_rates, coupons, coupon_uses: _, coupon_deletions } = after

  is_shop_untouched = is_unchanged(before.products, products)
    and is_unchanged(before.zones, zones)
    and is_unchanged(before.tax_rates, tax_rates)
    and is_unchanged(before.coupons, coupons)
    and is_unchanged(before.coupon_deletions, coupon_deletions)
  tx.guard_rule("only the manager changes the shop", tx.role >= manager_role or is_shop_untouched)

  products_stay = products.all_changes(before.products, (sku, _, _) => products.has(sku))
  kept_products = tx.keeps_rule("a product is never removed", products_stay)
  proved require kept_products
}
