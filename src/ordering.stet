// Places an order. The pretend processor keeps its records in the same store, so the charge, the
// order, the stock and the emptied cart are saved together or not at all.
import error
import server/saved_state { Tx }
import ./access
import ./answers
import ./catalog { Code, StockLevel, units_of }
import ./checkout { Payment }
import ./processor { Charge }
import ./progress
import ./promises
import ./quote { Order, Quote, units_shipped_from }
import ./review { agreed_quote, review_of }
import ./shop { Shop }
import ./state { State }

// Returns the order and its id. Fails with 409 if a step isn't done, and 402 if the card is
// declined.
pub fn place_order(edit state: State, edit tx: Tx) -> (Text, Order) {
  spec entered = access.own_checkout(old state, access.writer_for(old tx))
  spec review = review_of(old state.shop, entered, old tx.now)

  // A finished checkout is accepted unless its card is declined, and no other is.
  claim succeeds
    == (review.is_finished()
      and (review.quote?.total_cents == 0 or entered.payment?.card is some(:test_approved)))

  // The order that she's sent is the one that's saved, and is the quote that she was shown.
  claim if succeeds {
    identical(review.quote, some(result.1.quote))
      and identical(access.own_sale(state, access.writer_for(tx), result.0).order, result.1)
  }

  // It records her address if any of her cart ships, and otherwise her card's billing address.
  claim if succeeds {
    result.1.taxed_at
      == if promises.has_goods(old state.shop, entered.cart) {
        entered.address?.place()
      } else {
        entered.payment?.billing
      }
  }

  // It takes each unit from the warehouse that sends it, and moves no other stock.
  claim if succeeds {
    promises.has_sent(state.shop, old state.shop, result.1.quote)
  }

  // All of it is waiting to be sent.
  claim if succeeds {
    state.fulfillments.row((tx.user_id, result.0)) is not none
      and progress.is_new(
        result.1.quote,
        access.own_sale(state, access.writer_for(tx), result.0).fulfillment,
      )
  }

  // It records how often its coupon had been deleted.
  claim if succeeds and result.1.quote.coupon is some(code) {
    result.1.coupon_deletions == (old state.shop).deletions_of(code)
  }

  // It uses up her confirmation, and leaves her details for next time.
  claim if succeeds {
    next = access.own_checkout(state, access.writer_for(tx))
    entered.confirmed == result.1.quote
      and next.confirmed is none
      and answers.keeps_details(entered, next)
  }

  shopper = access.writer_for(tx)
  var checkout = access.own_checkout(state, shopper)
  quote = agreed_quote(state.shop, checkout, tx.now) catch unfinished {
    fail error.conflict("The {unfinished.step} step isn't done.", code: "step_not_done")
  }

  id = tx.new_id()
  if quote.total_cents > 0 {
    payment = checkout.payment else panic("an order that costs something has a payment step")
    if not processor.approves(payment.card) {
      fail error.new(402, "The card was declined.", code: "card_declined")
    }

    state.charges.insert((tx.user_id, id), Charge { card: payment.card, cents: quote.total_cents })
  }

  proof promises.is_within_stock(quote, state.shop)
  take_stock(edit state.shop, quote)
  if quote.coupon is some(code) {
    state.shop.coupon_uses.put(code, state.shop.uses_of(code) + 1)
  }

  taxed_at = checkout.taxed_at(ships: not quote.shipments.is_empty())
  coupon_deletions = if quote.coupon is some(code) { state.shop.deletions_of(code) } else { 0 }
  order = Order { placed_at: tx.now, quote, taxed_at, coupon_deletions }
  access.add_order(edit state, shopper, id, order)
  checkout.start_over()
  access.save_checkout(edit state, shopper, checkout)
  (id, order)
}

// Reopens the payment step, unless she has given a good card since the decline.
pub fn remember_decline(edit state: State, tx: Tx) {
  shopper = access.writer_for(tx)
  var checkout = access.own_checkout(state, shopper)
  if checkout.payment is some(payment) and not processor.approves(payment.card) {
    checkout.payment = Payment { ..payment, was_declined: true }
    access.save_checkout(edit state, shopper, checkout)
  }
}

fn take_stock(edit shop: Shop, quote: Quote) {
  // So the panic below can't happen.
  proved require every sku: Code {
    every warehouse: Code {
      quote.units_from(warehouse, sku) <= shop.stock_at(sku, warehouse)
    }
  }

  claim identical(shop, Shop { ..old shop, stock: shop.stock })
  claim promises.has_sent(shop, old shop, quote)

  for at, shipment in quote.shipments {
    invariant every sku: Code {
      every warehouse: Code {
        shop.stock_at(sku, warehouse)
          == (old shop).stock_at(sku, warehouse)
            - units_shipped_from(quote.shipments[..at], warehouse, sku)
      }
    }

    spec earlier = shop
    for sku, quantity in shipment.items {
      invariant every other: Code {
        every warehouse: Code {
          is_done = warehouse == shipment.warehouse and not _rest.has(other)
          shop.stock_at(other, warehouse)
            == earlier.stock_at(other, warehouse)
              - if is_done { units_of(shipment.items, other) } else { 0 }
        }
      }

      left = StockLevel.of(shop.stock_at(sku, shipment.warehouse) - quantity)
        else panic("a shipment has no more than its warehouse holds")
      shop.stock.put((sku, shipment.warehouse), left)
    }
  }
}
