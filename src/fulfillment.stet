// What has happened to an order since it was placed. It's stored apart from the order, which never
// changes.
import json { Json }
import ./catalog { Code, Items, units_of }
import ./progress
import ./promises
import ./quote { Quote }
import ./refunds { Refund }
import ./zones { ShippedKind, shipment_id }

pub type Tracking = Text where 1 <= it.char_count() <= 120, "must be 1 to 120 characters"

// What left the warehouse. Only an older order's has no tracking and no time.
pub data Dispatch { items: Items, tracking: Tracking?, sent_at: Moment? }

// What has become of one `quote.Shipment`.
pub data Consignment {
  warehouse: Code,
  kind: ShippedKind,
  kept: Items,  // The units that haven't been cancelled or returned.
  dispatch: Dispatch? = none,
}

pub type ShipmentStatus = waiting | sent | cancelled
pub ShipmentStatus is Json

pub fn Consignment.id(self) -> Text { shipment_id(@warehouse, @kind) }

pub fn Consignment.status(self) -> ShipmentStatus {
  if @dispatch is not none { :sent } else if @kept.is_empty() { :cancelled } else { :waiting }
}

pub data Fulfillment {
  shipments: List<Consignment>,  // In the quote's order.
  downloads: Items,              // Those that haven't been refunded.
  refunds: List<Refund> = [],    // Oldest first.
}

// How many units of a product haven't been cancelled or returned.
pub fn Fulfillment.units_kept(self, sku: Code) -> Int {
  claim result == promises.units_kept(self, sku)

  @shipments.sum(shipment => units_of(shipment.kept, sku)) + units_of(@downloads, sku)
}

// A download can't be cancelled, so this is never true of an order that has one.
pub fn Fulfillment.is_all_cancelled(self, quote: Quote) -> Bool {
  claim result
    == (quote.downloads.is_empty()
      and every at in 0..@shipments.size { promises.is_cancelled(self, at) })

  quote.downloads.is_empty() and @shipments.all(shipment => shipment.status() is :cancelled)
}

pub fn of_new_order(quote: Quote) -> Fulfillment {
  claim progress.is_new(quote, result)

  shipments = quote.shipments.map(shipment => {
    Consignment { warehouse: shipment.warehouse, kind: shipment.kind, kept: shipment.items }
  })

  Fulfillment { shipments, downloads: quote.downloads }
}

// Orders were once saved with no fulfillment. Their shipments count as sent.
pub fn of_older_order(quote: Quote) -> Fulfillment {
  claim progress.is_whole(quote, result)
  claim every shipment in result.shipments { shipment.dispatch is not none }

  shipments = quote.shipments.map(shipment => Consignment {
    warehouse: shipment.warehouse,
    kind: shipment.kind,
    kept: shipment.items,
    dispatch: Dispatch { items: shipment.items, tracking: none, sent_at: none },
  })

  Fulfillment { shipments, downloads: quote.downloads }
}
