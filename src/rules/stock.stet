// The rules about stock, which the manager sets, an order takes and a refund may put back.
part of state

fn stock_rules(before: State, after: State, edit tx: Tx) {
  restocks_once =
    all_progress(before, after, step => step.restocks_once(before.shop.stock, after.shop.stock))
  kept_restocks_once = tx.keeps_rule(
    "stock comes back only as it leaves an order, to its own warehouse",
    restocks_once,
  )
  proved require kept_restocks_once

  // An order takes each product from the warehouse that sends it, even if it's the manager's own.
  takes_its_stock = after.orders.all_changes(before.orders, (_, _, new_order) => {
    takes_just_its_stock(opened(new_order else return false).quote, before.shop, after.shop)
  })

  kept_takes_its_stock =
    tx.keeps_rule("an order takes just the stock that it ships", takes_its_stock)
  proved require kept_takes_its_stock

  // The two rules above say how far an order, or its progress, may move stock.
  may_move_stock = tx.role >= manager_role
    or has_new_order(before, after)
    or has_progress(before, after)
    or is_unchanged(before.shop.stock, after.shop.stock)
  tx.guard_rule("only the manager, an order or its cancellation moves stock", may_move_stock)
}

fn takes_just_its_stock(quote: Quote, before: Shop, after: Shop) -> Bool {
  // This spares the route's proof from going through the shipments.
  claim if promises.has_sent(after, before, quote) { result }

  takes_nothing_else = after.stock.all_changes(before.stock, ((sku, warehouse), _, _) => {
    is_taken_for(quote, before, after, sku, warehouse)
  })

  takes_nothing_else and quote.shipments.all(shipment => {
    shipment.items.all((sku, _) => is_taken_for(quote, before, after, sku, shipment.warehouse))
  })
}

// Whether this warehouse's stock of this product fell by just what the quote sends from it.
fn is_taken_for(quote: Quote, before: Shop, after: Shop, sku: Code, warehouse: Code) -> Bool {
  taken = (before.stock.get((sku, warehouse)) else 0) - (after.stock.get((sku, warehouse)) else 0)
  taken == quote.units_from(warehouse, sku)
}
