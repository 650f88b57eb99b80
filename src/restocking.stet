// Gives the shop back what an order took from it.
import error
import ./catalog { StockLevel }
import ./sale { Goods }
import ./shop { Shop }

// This goes by the order, so it doesn't matter what kind of product each is now.
pub fn put_back(edit shop: Shop, goods: [Goods]) {
  for batch in goods {
    for sku, units in batch.items {
      level = StockLevel.of(shop.stock_at(sku, batch.warehouse) + units)
        else fail error.conflict("That's more than a warehouse can hold.", code: "too_much_stock")
      shop.stock.put((sku, batch.warehouse), level)
    }
  }
}
