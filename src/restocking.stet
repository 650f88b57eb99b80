// Gives the shop back what an order took from it.
import error
import ./catalog { StockLevel }
import ./sale { Goods, Sale }
import ./shop { Shop }

// This goes by the order, so it doesn't matter what kind of product each is now.
pub fn put_back(edit shop: Shop, goods: [Goods]) {
  for batch in goods {
    for sku, units in batch.items {
      level = StockLevel.of(shop.stock_at(sku, batch.warehouse) + units)
        else fail error.conflict("That's more than a warehouse can hold.", code: "too_much_stock")
      shop.stock.put((sku, batch.warehouse), level)
    }
  }
}

// Call this after a cancellation. If that was the last of the order, its coupon gets the use back.
pub fn give_back_use(edit shop: Shop, sale: Sale) {
  order = sale.order
  code = order.quote.coupon else return
  if sale.fulfillment.is_all_cancelled(order.quote)
      and shop.deletions_of(code) == order.coupon_deletions {
    uses = Size.of(shop.uses_of(code) - 1) else panic("the order counted a use")
    shop.coupon_uses.put(code, uses)
  }
}
