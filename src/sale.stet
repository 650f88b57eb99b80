// An order, together with what has happened to it.
import error
import ./catalog { Code, Items, Quantity, units_of }
import ./fulfillment { Consignment, Dispatch, Fulfillment, Tracking }
import ./items { is_within, minus_or_zero }
import ./progress { Progress }
import ./promises
import ./quote { Order }
import ./refunds { Due, Refund, RefundReason, due_for }

pub data Sale { shopper: Text, id: Text, order: Order, fulfillment: Fulfillment }

// Units that have left a shipment, and the warehouse that they came from.
pub data Goods { warehouse: Code, items: Items }

// How many units of a product have left one warehouse's shipments.
pub spec fn units_taken_out(goods: [Goods], warehouse: Code, sku: Code) -> Int {
  goods.sum(batch => if batch.warehouse == warehouse { units_of(batch.items, sku) } else { 0 })
}

pub spec fn Sale.since(self, before: Sale) -> Progress {
  Progress { shopper: @shopper, order: @order, before: before.fulfillment, after: @fulfillment }
}

// Just these goods have left the order's shipments.
pub spec fn Sale.has_lost(self, before: Sale, goods: [Goods]) -> Bool {
  every sku: Code {
    every warehouse: Code {
      @since(before).units_gone_from(warehouse, sku) == units_taken_out(goods, warehouse, sku)
    }
  }
}

// These goods have been taken out of the order, and aren't refunded yet.
spec fn Sale.owes_for(self, before: Sale, goods: [Goods]) -> Bool {
  identical(self, Sale {
    ..before,
    fulfillment: Fulfillment { ..before.fulfillment, shipments: @fulfillment.shipments },
  })
    and @since(before).goes_forward()
    and @has_lost(before, goods)
    and every sku: Code {
      promises.units_kept(before.fulfillment, sku) - promises.units_kept(@fulfillment, sku)
        == goods.sum(batch => units_of(batch.items, sku))
    }
}

// Marks a waiting shipment as sent, unless its items aren't the ones that were packed.
pub fn Sale.dispatch(edit self, shipment: Str, packed: Items, tracking: Tracking, now: Moment) {
  claim identical(self, Sale { ..old self, fulfillment: @fulfillment })
  claim if succeeds {
    @since(old self).is_sound() and not @since(old self).gives_goodwill()
  }

  claim if succeeds {
    any each in @fulfillment.shipments { each.id() == shipment and each.dispatch?.items == packed }
  }

  at = @find_waiting(shipment)
  items = @fulfillment.shipments[at].kept
  if packed != items {
    fail error.conflict("The shipment has other items.", code: "shipment_changed")
  }

  @fulfillment.shipments[at].dispatch = Dispatch { items, tracking, sent_at: now }
  proof promises.is_still_settled(@order.quote, old @fulfillment, @fulfillment)
}

pub type Cancellation = all_waiting | shipment(Text) | units(Text, Items)

pub fn Sale.cancel(edit self, wanted: Cancellation, now: Moment) -> List<Goods> {
  claim identical(self, Sale { ..old self, fulfillment: @fulfillment })
  claim if succeeds {
    @since(old self).is_sound() and not @since(old self).gives_goodwill()
  }

  claim if succeeds { @has_lost(old self, result) }
  claim if succeeds { @since(old self).only_cancels() }
  claim if succeeds {
    @fulfillment.refunds.size == old @fulfillment.refunds.size + 1
  }

  claim if succeeds { not (old @fulfillment).is_all_cancelled(@order.quote) }

  was_due = due_for(@order.quote, @fulfillment)
  goods: List<Goods> = match wanted {
    :all_waiting => @take_out_waiting()
    :shipment(id) => [@take_out_whole(@find_waiting(id))]
    :units(id, items) => [@take_out(@find_waiting(id), items)]
  }

  prove @owes_for(old self, goods)
  prove @since(old self).only_cancels()
  @add_refund(:cancellation, all_of(goods), was_due, now)
  goods
}

// Refunds units of a shipment that was sent, or downloads if none is named.
pub fn Sale.take_back(edit self, shipment: Text?, items: Items, now: Moment) -> List<Goods> {
  claim identical(self, Sale { ..old self, fulfillment: @fulfillment })
  claim if succeeds {
    @since(old self).is_sound() and not @since(old self).gives_goodwill()
  }

  claim if succeeds { @has_lost(old self, result) }

  was_due = due_for(@order.quote, @fulfillment)
  var goods = List<Goods>()
  if shipment is some(id) {
    at = @find(id)
    if @fulfillment.shipments[at].status() is not :sent {
      fail error.conflict("That shipment hasn't been sent.", code: "not_sent")
    }

    goods.push(@take_out(at, items))
  } else {
    @fulfillment.downloads = minus_or_refuse(@fulfillment.downloads, items)
  }

  prove every sku: Code {
    (old @fulfillment).units_kept(sku) - @fulfillment.units_kept(sku) == units_of(items, sku)
  }

  prove if (old @fulfillment).downloads.is_empty() { @fulfillment.downloads.is_empty() }
  @add_refund(:returned, items, was_due, now)
  prove promises.stays_settled(@order.quote, old @fulfillment, @fulfillment)
  goods
}

pub type GoodwillCents = Int where 1 <= it

// Gives money back as an apology, and leaves her the goods.
pub fn Sale.give_goodwill(edit self, cents: GoodwillCents, now: Moment) {
  claim identical(self, Sale {
    ..old self,
    fulfillment: Fulfillment { ..old @fulfillment, refunds: @fulfillment.refunds },
  })

  claim succeeds
    == (old @fulfillment.refunds.sum(refund => refund.cents) + cents <= @order.quote.total_cents)
  claim if succeeds { @since(old self).is_sound() }
  claim if succeeds {
    @fulfillment.refunds.last() is some(refund)
      and identical(@fulfillment.refunds, old @fulfillment.refunds + [refund])
      and refund.reason is :goodwill
      and refund.items.is_empty()
      and refund.cents == cents
      and refund.tax_cents == 0
      and refund.withheld_cents == 0
  }

  if cents > @cents_left() {
    fail error.conflict("That's more than is left of the charge.", code: "too_much_refunded")
  }

  @fulfillment.refunds.push(Refund {
    reason: :goodwill,
    items: Map(),
    cents,
    tax_cents: 0,
    withheld_cents: 0,
    at: now,
  })
}

// How much of the charge hasn't been refunded. The charge is the quote's total.
fn Sale.cents_left(self) -> Int {
  @order.quote.total_cents - @fulfillment.refunds.sum(refund => refund.cents)
}

fn Sale.take_out_waiting(edit self) -> List<Goods> {
  claim identical(self, Sale { ..old self, fulfillment: @fulfillment })
  claim if succeeds {
    @owes_for(old self, result) and @since(old self).only_cancels()
  }

  claim succeeds == any shipment in old @fulfillment.shipments { shipment.status() is :waiting }

  var goods = List<Goods>()
  for at in 0..@fulfillment.shipments.size {
    invariant identical(self, Sale {
      ..old self,
      fulfillment: Fulfillment { ..old @fulfillment, shipments: @fulfillment.shipments },
    })

    invariant @fulfillment.shipments.size == old @fulfillment.shipments.size
    invariant every i, was in old @fulfillment.shipments {
      if i < at and was.status() is :waiting {
        @fulfillment.shipments[i].kept.is_empty()
          and identical(@fulfillment.shipments[i], Consignment {
            ..was,
            kept: @fulfillment.shipments[i].kept,
          })
      } else {
        identical(@fulfillment.shipments[i], was)
      }
    }

    invariant @has_lost(old self, goods)
    invariant every sku: Code {
      promises.units_kept(old @fulfillment, sku) - promises.units_kept(@fulfillment, sku)
        == goods.sum(batch => units_of(batch.items, sku))
    }

    invariant goods.is_empty()
      == every i in 0..at { (old @fulfillment).shipments[i].status() is not :waiting }

    if @fulfillment.shipments[at].status() is :waiting { goods.push(@take_out_whole(at)) }
  }

  if goods.is_empty() {
    fail error.conflict("Nothing is waiting.", code: "not_waiting")
  }

  goods
}

fn Sale.take_out_whole(edit self, at: Int) -> Goods {
  edit shipment = @fulfillment.shipments[at]
  Goods { warehouse: shipment.warehouse, items: replace(edit shipment.kept, Map()) }
}

fn Sale.take_out(edit self, at: Int, items: Items) -> Goods {
  edit shipment = @fulfillment.shipments[at]
  shipment.kept = minus_or_refuse(shipment.kept, items)
  Goods { warehouse: shipment.warehouse, items }
}

// Fails with 409 unless all of the part is there to be taken.
fn minus_or_refuse(whole: Items, part: Items) -> Items {
  claim succeeds == every sku, units in part { units <= units_of(whole, sku) }
  claim if succeeds {
    every sku: Code {
      units_of(result, sku) == units_of(whole, sku) - units_of(part, sku)
    }
  }

  if not is_within(part, whole) {
    fail error.conflict("There aren't that many units left.", code: "too_many_units")
  }

  minus_or_zero(whole, part)
}

fn all_of(goods: [Goods]) -> Items {
  claim every sku: Code {
    units_of(result, sku) == goods.sum(batch => units_of(batch.items, sku))
  }

  var items: Items = Map()
  for batch in goods {
    for sku, units in batch.items {
      items[sku] = Quantity.of(units_of(items, sku) + units) else panic("they're from one line")
    }
  }

  items
}

fn Sale.add_refund(edit self, reason: RefundReason, items: Items, was_due: Due, now: Moment) {
  claim identical(self, Sale {
    ..old self,
    fulfillment: Fulfillment { ..old @fulfillment, refunds: @fulfillment.refunds },
  })

  claim @fulfillment.refunds.last() is some(refund)
    and identical(@fulfillment.refunds, old @fulfillment.refunds + [refund])
    and identical(refund.items, items)
    and refund.reason == reason

  // It's the rise in what's due, unless less than that is left of the charge. It says how much it
  // was cut short by, and keeps all of its tax.
  claim if @fulfillment.refunds.last() is some(refund) {
    tax_due = promises.tax_due(@order.quote, @fulfillment)
    rise = promises.price_due(@order.quote, @fulfillment) + tax_due - was_due.cents
    rest = @order.quote.total_cents - old @fulfillment.refunds.sum(each => each.cents)
    refund.cents == min(rise, rest)
      and refund.tax_cents == tax_due - was_due.tax_cents
      and refund.withheld_cents is some(withheld)
      and refund.cents + withheld == rise
  }

  due = due_for(@order.quote, @fulfillment)
  (usual, tax_cents) = (due.cents - was_due.cents, due.tax_cents - was_due.tax_cents)

  // Only goodwill can leave less of the charge than is due, so she has already had the rest.
  cents = min(usual, @cents_left())
  withheld_cents = usual - cents
  @fulfillment.refunds.push(Refund { reason, items, cents, tax_cents, withheld_cents, at: now })
}

fn Sale.find(self, shipment: Str) -> Int {
  @fulfillment.shipments.find_where(each => each.id() == shipment)
    else fail error.conflict("The order has no such shipment.", code: "no_such_shipment")
}

fn Sale.find_waiting(self, shipment: Str) -> Int {
  at = @find(shipment)
  if @fulfillment.shipments[at].status() is not :waiting {
    fail error.conflict("That shipment isn't waiting.", code: "not_waiting")
  }

  at
}
