// An order, together with what has happened to it.
import error
import ./catalog { Items }
import ./fulfillment { Dispatch, Fulfillment, Tracking }
import ./quote { Order }

pub data Sale { shopper: Text, id: Text, order: Order, fulfillment: Fulfillment }

// Marks a waiting shipment as sent, unless its items aren't the ones that were packed.
pub fn Sale.dispatch(edit self, shipment: Str, packed: Items, tracking: Tracking, now: Moment) {
  at = @find_waiting(shipment)
  items = @fulfillment.shipments[at].kept
  if packed != items {
    fail error.conflict("The shipment has other items.", code: "shipment_changed")
  }

  @fulfillment.shipments[at].dispatch = Dispatch { items, tracking, sent_at: now }
}

fn Sale.find(self, shipment: Str) -> Int {
  @fulfillment.shipments.find_where(each => each.id() == shipment)
    else fail error.conflict("The order has no such shipment.", code: "no_such_shipment")
}

fn Sale.find_waiting(self, shipment: Str) -> Int {
  at = @find(shipment)
  if @fulfillment.shipments[at].status() is not :waiting {
    fail error.conflict("That shipment isn't waiting.", code: "not_waiting")
  }

  at
}
