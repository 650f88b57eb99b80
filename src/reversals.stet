// Cancellations and returns, as they affect the shop. sale.stet changes the order and adds its
// refund, and these then give the shop back its stock and its coupon's use.
import error
import ./catalog { Code, Items, units_of }
import ./sale { Cancellation, Goods, Sale, units_taken_out }
import ./shop { Shop }

pub type Canceller = shopper | manager(restocks: Bool)

const max_own_refunds = 100

pub fn cancel(edit shop: Shop, edit sale: Sale, wanted: Cancellation, by: Canceller, now: Moment) {
  claim identical(sale, Sale { ..old sale, fulfillment: sale.fulfillment })
  claim identical(shop, Shop { ..old shop, stock: shop.stock, coupon_uses: shop.coupon_uses })
  claim if succeeds {
    sale.since(old sale).is_sound() and sale.since(old sale).only_cancels()
  }

  claim if succeeds { not sale.since(old sale).gives_goodwill() }
  claim if succeeds {
    sale.fulfillment.refunds.size == old sale.fulfillment.refunds.size + 1
  }

  // Just the units that were cancelled go back, unless the manager writes them off.
  claim if succeeds {
    if by is :manager(false) {
      identical(shop.stock, old shop.stock)
    } else {
      sale.since(old sale).is_restocked(old shop.stock, shop.stock)
    }
  }

  // Only the order's own coupon gets a use back, and just when the last of it is cancelled.
  claim if succeeds {
    every code: Code {
      shop.coupon_uses.row(code)
        == if shop.coupons.has(code) and sale.since(old sale).frees_use_of(code, old shop) {
          some((old shop).uses_of(code) - 1)
        } else {
          (old shop).coupon_uses.row(code)
        }
    }
  }

  earlier_refunds = sale.fulfillment.refunds.size
  goods = sale.cancel(wanted, now)

  // This is tested after the cancellation, whose own refusals come first.
  if by is :shopper and wanted is :units(_, _) and earlier_refunds >= max_own_refunds {
    fail error.conflict("Only whole shipments can be cancelled now.", code: "too_many_refunds")
  }

  if by is not :manager(false) { put_back(edit shop, goods) }
  give_back_use(edit shop, sale)
}

pub fn take_back(
  edit shop: Shop,
  edit sale: Sale,
  shipment: Text?,
  items: Items,
  restocks: Bool,
  now: Moment,
) {
  claim identical(sale, Sale { ..old sale, fulfillment: sale.fulfillment })
  claim identical(shop, Shop { ..old shop, stock: shop.stock })
  claim if succeeds { sale.since(old sale).is_sound() }
  claim if succeeds { not sale.since(old sale).gives_goodwill() }

  // Just the units that were returned go back, unless the manager writes them off.
  claim if succeeds {
    if restocks {
      sale.since(old sale).is_restocked(old shop.stock, shop.stock)
    } else {
      identical(shop.stock, old shop.stock)
    }
  }

  goods = sale.take_back(shipment, items, now)
  if restocks { put_back(edit shop, goods) }
}

// This goes by the order, so it doesn't matter what kind of product each is now.
fn put_back(edit shop: Shop, goods: [Goods]) {
  claim identical(shop, Shop { ..old shop, stock: shop.stock })
  claim if succeeds {
    every sku: Code {
      every warehouse: Code {
        shop.stock_at(sku, warehouse)
          == (old shop).stock_at(sku, warehouse) + units_taken_out(goods, warehouse, sku)
      }
    }
  }

  for batch in goods {
    spec earlier = shop
    for sku, units in batch.items {
      invariant every other: Code {
        every warehouse: Code {
          is_done = warehouse == batch.warehouse and not _rest.has(other)
          shop.stock_at(other, warehouse)
            == earlier.stock_at(other, warehouse)
              + if is_done { units_of(batch.items, other) } else { 0 }
        }
      }

      level = shop.stock_plus(sku, batch.warehouse, units)
      shop.stock.put((sku, batch.warehouse), level)
    }
  }
}

// If a cancellation was the last of the order, its coupon gets the use back.
fn give_back_use(edit shop: Shop, sale: Sale) {
  claim identical(shop, Shop { ..old shop, coupon_uses: shop.coupon_uses })
  claim every code: Code {
    is_freed = sale.order.quote.coupon == code
      and sale.fulfillment.is_all_cancelled(sale.order.quote)
      and shop.coupons.has(code)
      and shop.deletions_of(code) == sale.order.coupon_deletions
    shop.coupon_uses.row(code)
      == if is_freed {
        some((old shop).uses_of(code) - 1)
      } else {
        (old shop).coupon_uses.row(code)
      }
  }

  order = sale.order
  code = order.quote.coupon else return
  is_same_coupon = shop.coupons.has(code) and shop.deletions_of(code) == order.coupon_deletions
  if is_same_coupon and sale.fulfillment.is_all_cancelled(order.quote) {
    uses = Size.of(shop.uses_of(code) - 1) else panic("the order counted a use")
    shop.coupon_uses.put(code, uses)
  }
}
