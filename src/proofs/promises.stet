// Why an order's refunds start settled, and what follows while they stay so.
part of promises

// The refunds are never more than the total, and are all of it once the whole order is cancelled.
pub proof fn is_within_total(quote: Quote, fulfillment: Fulfillment) {
  require is_settled(quote, fulfillment)
  claim fulfillment.refunds.sum(refund => refund.cents) <= quote.total_cents
  claim if fulfillment.is_all_cancelled(quote) {
    fulfillment.refunds.sum(refund => refund.cents) == quote.total_cents
  }

  // An order starts with no tax left over and never gains any, so cancelling it refunds its tax.
  claim if fulfillment.is_all_cancelled(quote) and tax_left_over(quote, fulfillment) == 0 {
    fulfillment.refunds.sum(refund => refund.tax_cents) == quote.tax_cents
  }

  // Only goodwill can cut a refund short.
  claim if goodwill_in(fulfillment) == 0 {
    fulfillment.refunds.sum(refund => refund.tax_cents) == tax_due(quote, fulfillment)
      and fulfillment.refunds.sum(refund => refund.cents)
        == price_due(quote, fulfillment) + tax_due(quote, fulfillment)
  }

  Quote { lines, shipments, .. } = quote
  prove adds_up(quote)
  prove every line in lines {
    paid = line.price_cents * line.quantity - line.discount_cents
    share_due(paid, line, fulfillment) <= paid
      and share_due(line.tax_cents, line, fulfillment) <= line.tax_cents
  }

  prove shipments.sum(each => each.price_cents)
    == range_list(0, shipments.size).sum(at => shipments.get(at)?.price_cents else 0)
  prove shipments.sum(each => each.tax_cents)
    == range_list(0, shipments.size).sum(at => shipments.get(at)?.tax_cents else 0)
  prove range_list(0, shipments.size).sum(at => {
    if is_cancelled(fulfillment, at) { quote.shipments.get(at)?.price_cents else 0 } else { 0 }
  }) <= quote.delivery_cents

  prove lines.sum(line => {
    share_due(line.price_cents * line.quantity - line.discount_cents, line, fulfillment)
  }) <= lines.sum(line => line.price_cents * line.quantity - line.discount_cents)

  prove lines.sum(line => line.price_cents * line.quantity - line.discount_cents)
    == quote.subtotal_cents - quote.discount_cents
  prove price_due(quote, fulfillment)
    <= quote.subtotal_cents - quote.discount_cents + quote.delivery_cents
  prove range_list(0, shipments.size).sum(at => {
    if is_cancelled(fulfillment, at) { quote.shipments.get(at)?.tax_cents else 0 } else { 0 }
  }) <= shipments.sum(each => each.tax_cents)

  prove tax_due(quote, fulfillment) <= quote.tax_cents
  if fulfillment.is_all_cancelled(quote) {
    prove every at in 0..shipments.size { is_cancelled(fulfillment, at) }
    prove every line in lines { units_kept(fulfillment, line.sku) == 0 }
    prove every line in lines {
      paid = line.price_cents * line.quantity - line.discount_cents
      share_due(paid, line, fulfillment) == paid
        and share_due(line.tax_cents, line, fulfillment) == line.tax_cents
    }

    prove price_due(quote, fulfillment)
      == quote.subtotal_cents - quote.discount_cents + quote.delivery_cents
    prove tax_due(quote, fulfillment) == quote.tax_cents
  }
}

// Nothing is due for an order that's whole, whether it's new or from before there were refunds.
pub proof fn starts_settled(
  quote: Quote,
  fulfillment: Fulfillment,
  shop: Shop,
  checkout: Checkout,
  now: Moment,
) {
  require are_kept(quote, shop, checkout, now), progress.is_whole(quote, fulfillment)
  claim is_settled(quote, fulfillment) and tax_left_over(quote, fulfillment) == 0

  prove every sku: Code { units_kept(fulfillment, sku) == quote.units_sent(sku) }
  prove every line in quote.lines { units_kept(fulfillment, line.sku) == line.quantity }
  prove every at in 0..quote.shipments.size { not is_cancelled(fulfillment, at) }
  prove tax_due(quote, fulfillment) == 0
  prove price_due(quote, fulfillment) == 0
}

// What's due depends only on which units are kept, and which shipments are cancelled.
pub proof fn is_still_settled(quote: Quote, before: Fulfillment, after: Fulfillment) {
  require identical(after, Fulfillment { ..before, shipments: after.shipments })
  require after.shipments.size == before.shipments.size
  require every sku: Code { units_kept(after, sku) == units_kept(before, sku) }
  require every at in 0..after.shipments.size {
    is_cancelled(after, at) == is_cancelled(before, at)
  }

  claim stays_settled(quote, before, after)

  if is_settled(quote, before) {
    prove tax_due(quote, after) == tax_due(quote, before)
    prove price_due(quote, after) == price_due(quote, before)
  }
}
