// What a warehouse has to send.
import json { Json }
import server/http { Staff }
import server/store
import ./access
import ./catalog { Code, Items, Kind }
import ./paging { Wanted }
import ./places { Address }
import ./sale { Sale }
import ./state { State }

// A waiting `Consignment`, with its order's address and its `quote.Shipment`'s method.
pub data Slip is Json { order: Text, shipment: Text, method: Code, address: Address, items: Items }

// Oldest order first, and then by id. An order may have two shipments here, and a page may end
// between them, so the store's own pages of rows won't do.
pub fn waiting_at(
  state: State,
  manager: Staff<Text>,
  warehouse: Code,
  wanted: Wanted,
) -> store.Page<Slip> {
  (last_order, last_shipment) = place_of(wanted.from, warehouse) else ("", "")
  var items = List<Slip>()
  for row in state.fulfillments
      .all_by(it => it.waiting)
      .under(warehouse)
      .from((warehouse, last_order)) {
    for slip in slips_for(access.sale_for_manager(state, manager, row.key().1), warehouse) {
      if slip.order == last_order and slip.shipment <= last_shipment { continue }
      if items.size == wanted.limit {
        return store.Page { next: cursor_after(items[wanted.limit - 1]), items }
      }

      items.push(slip)
    }
  }

  store.Page { items }
}

fn cursor_after(slip: Slip) -> Text { "{slip.order}.{slip.shipment}" }

// The order and the shipment in a cursor. As in other lists, anything else gets the first page.
fn place_of(cursor: Str, warehouse: Code) -> (Str, Str)? {
  (order, rest) = cursor.cut('.')
  shipment = try rest
  if shipment.starts_with("{warehouse}.") { (order, shipment) } else { none }
}

// A quote's shipments are in the order of their ids.
fn slips_for(sale: Sale, warehouse: Code) -> List<Slip> {
  quote = sale.order.quote
  var slips = List<Slip>()
  for at, shipment in sale.fulfillment.shipments {
    if shipment.warehouse != warehouse or shipment.status() is not :waiting { continue }
    slips.push(Slip {
      order: sale.id,
      shipment: shipment.id(),
      method: quote.shipments[at].method,
      address: quote.address else panic("an order that ships has an address"),
      items: shipment.kept,
    })
  }

  slips
}
