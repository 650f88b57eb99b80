// An order, together with what has happened to it.
import error
import ./catalog { Code, Items, Quantity, units_of }
import ./fulfillment { Dispatch, Fulfillment, Refund, RefundReason, Tracking }
import ./quote { Order }
import ./refunds { Due, due_for }

pub data Sale { shopper: Text, id: Text, order: Order, fulfillment: Fulfillment }

// Units that have left a shipment, and the warehouse that they came from.
pub data Goods { warehouse: Code, items: Items }

// Marks a waiting shipment as sent, unless its items aren't the ones that were packed.
pub fn Sale.dispatch(edit self, shipment: Str, packed: Items, tracking: Tracking, now: Moment) {
  at = @find_waiting(shipment)
  items = @fulfillment.shipments[at].kept
  if packed != items {
    fail error.conflict("The shipment has other items.", code: "shipment_changed")
  }

  @fulfillment.shipments[at].dispatch = Dispatch { items, tracking, sent_at: now }
}

pub type Cancellation = all_waiting | shipment(Text) | units(Text, Items)

pub fn Sale.cancel(edit self, wanted: Cancellation, now: Moment) -> List<Goods> {
  was_due = due_for(@order.quote, @fulfillment)
  goods: List<Goods> = match wanted {
    :all_waiting => @take_out_waiting()
    :shipment(id) => [@take_out_whole(@find_waiting(id))]
    :units(id, items) => [@take_out(@find_waiting(id), items)]
  }

  @add_refund(:cancellation, all_of(goods), was_due, now)
  goods
}

// Refunds units of a shipment that was sent, or downloads if none is named.
pub fn Sale.take_back(edit self, shipment: Text?, items: Items, now: Moment) -> List<Goods> {
  was_due = due_for(@order.quote, @fulfillment)
  var goods = List<Goods>()
  if shipment is some(id) {
    at = @find(id)
    if @fulfillment.shipments[at].status() is not :sent {
      fail error.conflict("That shipment hasn't been sent.", code: "not_sent")
    }

    goods.push(@take_out(at, items))
  } else {
    @fulfillment.downloads = without(@fulfillment.downloads, items)
  }

  @add_refund(:returned, items, was_due, now)
  goods
}

fn Sale.take_out_waiting(edit self) -> List<Goods> {
  var goods = List<Goods>()
  for at in 0..@fulfillment.shipments.size {
    if @fulfillment.shipments[at].status() is :waiting { goods.push(@take_out_whole(at)) }
  }

  if goods.is_empty() {
    fail error.conflict("Nothing is waiting.", code: "not_waiting")
  }

  goods
}

fn Sale.take_out_whole(edit self, at: Int) -> Goods {
  edit shipment = @fulfillment.shipments[at]
  Goods { warehouse: shipment.warehouse, items: replace(edit shipment.kept, Map()) }
}

fn Sale.take_out(edit self, at: Int, items: Items) -> Goods {
  edit shipment = @fulfillment.shipments[at]
  shipment.kept = without(shipment.kept, items)
  Goods { warehouse: shipment.warehouse, items }
}

fn without(whole: Items, part: Items) -> Items {
  if part.any((sku, units) => units > units_of(whole, sku)) {
    fail error.conflict("There aren't that many units left.", code: "too_many_units")
  }

  var left: Items = Map()
  for sku, units in whole {
    if Quantity.of(units - units_of(part, sku)) is some(rest) { left[sku] = rest }
  }

  left
}

fn all_of(goods: [Goods]) -> Items {
  var items: Items = Map()
  for batch in goods {
    for sku, units in batch.items {
      items[sku] = Quantity.of(units_of(items, sku) + units) else panic("they're from one line")
    }
  }

  items
}

fn Sale.add_refund(edit self, reason: RefundReason, items: Items, was_due: Due, now: Moment) {
  due = due_for(@order.quote, @fulfillment)
  @fulfillment.refunds.push(Refund {
    reason,
    items,
    cents: due.cents - was_due.cents,
    tax_cents: due.tax_cents - was_due.tax_cents,
    at: now,
  })
}

fn Sale.find(self, shipment: Str) -> Int {
  @fulfillment.shipments.find_where(each => each.id() == shipment)
    else fail error.conflict("The order has no such shipment.", code: "no_such_shipment")
}

fn Sale.find_waiting(self, shipment: Str) -> Int {
  at = @find(shipment)
  if @fulfillment.shipments[at].status() is not :waiting {
    fail error.conflict("That shipment isn't waiting.", code: "not_waiting")
  }

  at
}
