// What one change may do to an order once it's placed. `State.rules` holds every route to these.
// They don't call the code that makes the change, so that a slip there can't excuse itself.
import ./catalog { Items, units_of }
import ./fulfillment { Consignment, Fulfillment }
import ./quote { Order }

pub data Progress { shopper: Text, order: Order, before: Fulfillment, after: Fulfillment }

// A unit that's been refunded never comes back, so it can't be sent or refunded again. A shipment
// is sent once, with just the units that are still in it.
pub fn Progress.goes_forward(self) -> Bool {
  is_within(@after.downloads, @before.downloads)
    and @after.shipments.size == @before.shipments.size
    and every i, shipment in @after.shipments { follows(shipment, @before.shipments[i]) }
}

fn follows(after: Consignment, before: Consignment) -> Bool {
  is_being_sent = before.dispatch is none
    and after.dispatch is some(dispatch)
    and not before.kept.is_empty()
    and dispatch.items == before.kept
    and after.kept == before.kept

  after.warehouse == before.warehouse
    and after.kind == before.kind
    and is_within(after.kept, before.kept)
    and (after.dispatch == before.dispatch or is_being_sent)
}

fn is_within(part: Items, whole: Items) -> Bool {
  every sku, units in part { units <= units_of(whole, sku) }
}

// Nothing is sent, and nothing that was sent or downloaded is refunded.
pub fn Progress.only_cancels(self) -> Bool {
  @after.downloads == @before.downloads and every i, shipment in @after.shipments {
    @before.shipments.get(i) is some(was)
      and if was.dispatch is none { shipment.dispatch is none } else { shipment == was }
  }
}
