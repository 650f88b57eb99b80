// What one change may do to an order once it's placed. `State.rules` holds every route to these.
// They don't call the code that makes the change, so that a slip there can't excuse itself.
import server/store
import ./catalog { Code, Items, StockLevel, units_of }
import ./fulfillment { Consignment, Fulfillment }
import ./promises
import ./quote { Order, Quote }
import ./shop { Shop }

pub type Stock = store.Table<(Code, Code), StockLevel>

// It has all that the quote does, and nothing has been refunded.
pub fn is_whole(quote: Quote, fulfillment: Fulfillment) -> Bool {
  fulfillment.refunds.is_empty()
    and fulfillment.downloads == quote.downloads
    and fulfillment.shipments.size == quote.shipments.size
    and every i, shipment in fulfillment.shipments {
      shipment.warehouse == quote.shipments[i].warehouse
        and shipment.kind == quote.shipments[i].kind
        and shipment.kept == quote.shipments[i].items
    }
}

pub fn is_new(quote: Quote, fulfillment: Fulfillment) -> Bool {
  is_whole(quote, fulfillment) and fulfillment.shipments.all(shipment => shipment.dispatch is none)
}

pub data Progress { shopper: Text, order: Order, before: Fulfillment, after: Fulfillment }

// A unit that's been refunded never comes back, so it can't be sent or refunded again. A shipment
// is sent once, with just the units that are still in it.
pub fn Progress.goes_forward(self) -> Bool {
  is_within(@after.downloads, @before.downloads)
    and @after.shipments.size == @before.shipments.size
    and every i, shipment in @after.shipments { follows(shipment, @before.shipments[i]) }
}

fn follows(after: Consignment, before: Consignment) -> Bool {
  is_being_sent = before.dispatch is none
    and after.dispatch is some(dispatch)
    and not before.kept.is_empty()
    and dispatch.items == before.kept
    and after.kept == before.kept

  after.warehouse == before.warehouse
    and after.kind == before.kind
    and is_within(after.kept, before.kept)
    and (after.dispatch == before.dispatch or is_being_sent)
}

fn is_within(part: Items, whole: Items) -> Bool {
  every sku, units in part { units <= units_of(whole, sku) }
}

// Nothing is sent, and nothing that was sent or downloaded is refunded.
pub fn Progress.only_cancels(self) -> Bool {
  @after.downloads == @before.downloads and every i, shipment in @after.shipments {
    @before.shipments.get(i) is some(was)
      and if was.dispatch is none { shipment.dispatch is none } else { shipment == was }
  }
}

// A change makes at most one refund, by `refunds_what_left`, so only the last can be new.
pub fn Progress.gives_goodwill(self) -> Bool {
  @after.refunds.size > @before.refunds.size and @after.refunds.last()?.reason is some(:goodwill)
}

pub fn Progress.leaves_goods(self) -> Bool {
  @after.shipments == @before.shipments and @after.downloads == @before.downloads
}

// Earlier refunds stay as they were, and a new one is for just the units that have left the order.
pub fn Progress.refunds_what_left(self) -> Bool {
  earlier = @before.refunds.size
  if @after.refunds.size < earlier or @after.refunds[..earlier] != @before.refunds { return false }
  match @after.refunds[earlier..] {
    [] => @order.quote.lines.all(line => @units_gone(line.sku) == 0)
    [refund] => (every sku, units in refund.items { @units_gone(sku) == units })
      and @order.quote.lines.all(line => refund.items.has(line.sku) or @units_gone(line.sku) == 0)
    else => false
  }
}

fn Progress.units_gone(self, sku: Code) -> Int { @before.units_kept(sku) - @after.units_kept(sku) }

// Stock moves only by the units that have left the order, at the warehouse that they came from.
pub fn Progress.restocks_once(self, before: Stock, after: Stock) -> Bool {
  // This spares the routes' proofs from going through the stock.
  claim if identical(after, before) or @is_restocked(before, after) { result }

  after.all_changes(before, ((sku, warehouse), old_units, new_units) => {
    (new_units else 0) - (old_units else 0) == @units_gone_from(warehouse, sku)
  })
}

pub spec fn Progress.is_restocked(self, before: Stock, after: Stock) -> Bool {
  opaque
  every sku: Code {
    every warehouse: Code {
      (after.row((sku, warehouse)) else 0)
        == (before.row((sku, warehouse)) else 0) + @units_gone_from(warehouse, sku)
    }
  }
}

// How many units of a product have left one warehouse's shipments.
pub fn Progress.units_gone_from(self, warehouse: Code, sku: Code) -> Int {
  units_from(@before.shipments, warehouse, sku) - units_from(@after.shipments, warehouse, sku)
}

fn units_from(shipments: [Consignment], warehouse: Code, sku: Code) -> Int {
  shipments.sum(each => if each.warehouse == warehouse { units_of(each.kept, sku) } else { 0 })
}

// The refunds are no more than the charge, which is the quote's total. They're all of it once the
// whole order is cancelled.
pub fn Progress.is_within_charge(self) -> Bool {
  (refunded, charged) = (@after.refunds.sum(refund => refund.cents), @order.quote.total_cents)
  if @after.is_all_cancelled(@order.quote) { refunded == charged } else { refunded <= charged }
}

// This cancels the last of an order that used this coupon, and not an earlier one with its code.
pub fn Progress.frees_use_of(self, code: Code, shop: Shop) -> Bool {
  @order.quote.coupon == code
    and @order.coupon_deletions == shop.deletions_of(code)
    and @after.is_all_cancelled(@order.quote)
    and not @before.is_all_cancelled(@order.quote)
}

// Each operation on a sale claims this, which spares the routes' proofs from going through it.
pub spec fn Progress.is_sound(self) -> Bool {
  @goes_forward() and @refunds_what_left() and promises.stays_settled(@order.quote, @before, @after)
}
