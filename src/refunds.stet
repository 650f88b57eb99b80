// How much is refunded. Each refund is the rise in what's due for the whole order, so no cent is
// lost to rounding, however many pieces it comes back in. Goodwill isn't counted here.
import ./fulfillment { Fulfillment }
import ./promises
import ./quote { Quote }

// `cents` includes the tax.
pub data Due { cents: Int, tax_cents: Int }

// What's due for all that's been cancelled or returned so far.
pub fn due_for(quote: Quote, fulfillment: Fulfillment) -> Due {
  claim result.tax_cents == promises.tax_due(quote, fulfillment)
  claim result.cents == promises.price_due(quote, fulfillment) + result.tax_cents

  var cents = 0, tax_cents = 0
  for line in quote.lines {
    units = line.quantity - fulfillment.units_kept(line.sku)
    paid = line.price_cents * line.quantity - line.discount_cents
    tax = line.tax_cents * units / line.quantity
    cents += paid * units / line.quantity + tax
    tax_cents += tax
  }

  for at, shipment in quote.shipments {
    if fulfillment.shipments[at].status() is :cancelled {
      cents += shipment.price_cents + shipment.tax_cents
      tax_cents += shipment.tax_cents
    }
  }

  Due { cents, tax_cents }
}
