// A refund, and how much it's for. Each cancellation or return refunds the rise in what's due for
// the whole order, so no cent is lost to rounding, however many pieces it comes back in.
import json { Json }
import ./catalog { Items }
import ./fulfillment { Fulfillment }
import ./money { Cents }
import ./promises
import ./quote { Quote }

pub type RefundReason = cancellation | returned | goodwill
pub RefundReason is Json { returned as "return" }

// Its usual amount is `cents` plus `withheld_cents`, and `tax_cents` is the tax in that.
pub data Refund {
  reason: RefundReason,
  items: Items,
  cents: Cents,
  tax_cents: Cents,
  withheld_cents: Cents? = none,  // Older refunds didn't record it.
  at: Moment,
}

pub Refund is Json { writes_null = true }

// `cents` includes the tax.
pub data Due { cents: Int, tax_cents: Int }

// What's due for all that's been cancelled or returned so far. Goodwill isn't counted here.
pub fn due_for(quote: Quote, fulfillment: Fulfillment) -> Due {
  claim result.tax_cents == promises.tax_due(quote, fulfillment)
  claim result.cents == promises.price_due(quote, fulfillment) + result.tax_cents

  var cents = 0, tax_cents = 0
  for line in quote.lines {
    units = line.quantity - fulfillment.units_kept(line.sku)
    paid = line.price_cents * line.quantity - line.discount_cents
    tax = line.tax_cents * units / line.quantity
    cents += paid * units / line.quantity + tax
    tax_cents += tax
  }

  for at, shipment in quote.shipments {
    if fulfillment.shipments[at].status() is :cancelled {
      cents += shipment.price_cents + shipment.tax_cents
      tax_cents += shipment.tax_cents
    }
  }

  Due { cents, tax_cents }
}
