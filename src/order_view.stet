// What's sent for an order, to its shopper or to the manager.
import json { Json }
import ./catalog { Items }
import ./fulfillment { Consignment, ShipmentStatus, Tracking }
import ./places { Place }
import ./processor { Charge }
import ./quote { Quote }
import ./refunds { Refund }
import ./sale { Sale }
import ./state { State }

// A free order has no charge.
pub data OrderView {
  id: Text,
  shopper: Text,
  placed_at: Moment,
  quote: Quote,
  taxed_at: Place?,
  charge: Charge?,
  shipments: List<ConsignmentView>,
  refunds: List<Refund>,
}

pub OrderView is Json { writes_null = true }

pub data ConsignmentView {
  id: Text,
  status: ShipmentStatus,
  items: Items,
  tracking: Tracking?,
  sent_at: Moment?,
}

pub ConsignmentView is Json { writes_null = true }

pub fn view_of(state: State, sale: Sale) -> OrderView {
  Sale { shopper, id, order, fulfillment } = sale
  OrderView {
    id,
    shopper,
    placed_at: order.placed_at,
    quote: order.quote,
    taxed_at: order.taxed_at,
    charge: state.charges.get((shopper, id)),
    shipments: fulfillment.shipments.map(consignment_view),
    refunds: fulfillment.refunds,
  }
}

// A shipment that was sent shows what was in it, whatever has been returned.
fn consignment_view(shipment: Consignment) -> ConsignmentView {
  ConsignmentView {
    id: shipment.id(),
    status: shipment.status(),
    items: shipment.dispatch?.items else shipment.kept,
    tracking: shipment.dispatch?.tracking,
    sent_at: shipment.dispatch?.sent_at,
  }
}
