// A priced order. The same value is shown to the shopper, kept as her confirmation and saved in her
// order, so these types are both stored and sent.
import json { Json }
import ./catalog { Code, Items, Label, Quantity, units_of }
import ./money { Cents, Price }
import ./places { Address, Place }
import ./zones { Days, ShippedKind }

pub data Quote is Json {
  address: Address?,  // None if nothing ships.
  lines: List<PricedLine>,
  shipments: List<Shipment>,
  downloads: Items,
  coupon: Code?,  // None unless it takes something off.
  subtotal_cents: Cents,
  discount_cents: Cents,
  delivery_cents: Cents,
  tax_cents: Cents,
  total_cents: Cents,
}

pub data Order {
  placed_at: Moment,
  quote: Quote,

  // It's outside the quote, since she doesn't confirm it. Older orders didn't record it.
  taxed_at: Place? = none,

  // How often its coupon's code had been deleted when it was placed.
  coupon_deletions: Size = 0,
}

pub data PricedLine is Json {
  sku: Code,
  name: Label,
  quantity: Quantity,
  price_cents: Price,  // For one unit.
  discount_cents: Cents,
  tax_cents: Cents,
}

// Goods of one kind that go from one warehouse. They have a type for each stage of their life, and
// the same `shipment_id` throughout:
// - A `Load` (splitting.stet) is what the split proposes. It's worked out at each request, and may
//   have no method yet.
// - A `Shipment` is a load with its method and price. She confirms it in a quote, and it never
//   changes.
// - A `Consignment` (fulfillment.stet) is what has become of an order's shipment: which units are
//   left in it, and whether it has been sent.
// - A `Slip` (packing.stet) is a waiting consignment as its warehouse is shown it. It isn't saved.
pub data Shipment is Json {
  warehouse: Code,
  kind: ShippedKind,
  items: Items,
  method: Code,
  days: Days,
  price_cents: Cents,
  tax_cents: Cents,
}

// How many units of a product are in all of the shipments and downloads.
pub spec fn Quote.units_sent(self, sku: Code) -> Int {
  units_shipped(@shipments, sku) + units_of(@downloads, sku)
}

pub spec fn units_shipped(shipments: [Shipment], sku: Code) -> Int {
  shipments.sum(shipment => units_of(shipment.items, sku))
}

// How many units of a product are sent from one warehouse.
pub fn Quote.units_from(self, warehouse: Code, sku: Code) -> Int {
  units_shipped_from(@shipments, warehouse, sku)
}

pub fn units_shipped_from(shipments: [Shipment], warehouse: Code, sku: Code) -> Int {
  shipments.sum(each => if each.warehouse == warehouse { units_of(each.items, sku) } else { 0 })
}
