// What the shop promises about an order, in terms of the stored rows and the shopper's answers.
// These are only for claims. They call none of the code that they judge, so that one slip can't
// change both.
part proofs/promises

import time
import ./catalog { Code, Items, Kind, units_of }
import ./checkout { Checkout, Deliveries, Holds }
import ./coupons { Coupon }
import ./fulfillment { Fulfillment }
import ./money { is_share }
import ./places { Address, Place }
import ./progress
import ./quote { PricedLine, Quote, Shipment }
import ./shop { Shop }
import ./splitting { Load }
import ./steps { age_on }
import ./zones { Service, Zone, shipment_id }

// What has to be true of an order, given the shop and her checkout just before she placed it.
pub spec fn are_kept(quote: Quote, shop: Shop, checkout: Checkout, now: Moment) -> Bool {
  opaque
  checkout.confirmed == quote
    and is_old_enough(shop, checkout, now)
    and adds_up(quote)
    and bills_the_cart(quote, shop, checkout.cart)
    and sends_the_cart(quote, checkout.cart)
    and sends_by_kind(quote, shop)
    and ships_from_stock(quote, shop)
    and is_deliverable(quote, shop, checkout)
    and honors_the_coupon(quote, shop, checkout.coupon, now)
}

// Nothing is sold to someone who's too young for it, or who hasn't said.
pub spec fn is_old_enough(shop: Shop, checkout: Checkout, now: Moment) -> Bool {
  every sku, _ in checkout.cart {
    if shop.products.row(sku) is some(product) and product.minimum_age > 0 {
      checkout.birth_date is some(born) and age_on(born, time.date(now)) >= product.minimum_age
    }
  }
}

// The total is the sum of the lines and shipments that she's shown, and so is each subtotal. The
// lines' discounts add up to the cent, and none is more than its line's price.
pub spec fn adds_up(quote: Quote) -> Bool {
  Quote { lines, shipments, .. } = quote
  quote.total_cents
      == lines.sum(line => line.price_cents * line.quantity - line.discount_cents + line.tax_cents)
        + shipments.sum(shipment => shipment.price_cents + shipment.tax_cents)
    and quote.subtotal_cents == lines.sum(line => line.price_cents * line.quantity)
    and quote.delivery_cents == shipments.sum(shipment => shipment.price_cents)
    and quote.tax_cents
      == lines.sum(line => line.tax_cents) + shipments.sum(shipment => shipment.tax_cents)
    and quote.discount_cents == lines.sum(line => line.discount_cents)
    and every line in lines { line.discount_cents <= line.price_cents * line.quantity }
}

// Each unit of the cart is in exactly one shipment or download, and nothing else is.
pub spec fn sends_the_cart(quote: Quote, cart: Items) -> Bool {
  every sku: Code { quote.units_sent(sku) == units_of(cart, sku) }
}

// There's one line for each product in the cart, and no other. It has her quantity and the shop's
// price, and its product is on sale.
pub spec fn bills_the_cart(quote: Quote, shop: Shop, cart: Items) -> Bool {
  lines = quote.lines
  (every sku, _ in cart {
    any line in lines { line.sku == sku }
  })
    and (every j in 0..lines.size {
      every i in 0..j { lines[i].sku != lines[j].sku }
    })
    and every line in lines {
      shop.products.row(line.sku) is some(product)
        and product.is_for_sale
        and line.price_cents == product.price_cents
        and cart.get(line.sku) == line.quantity
    }
}

// A download is never shipped, nothing else is downloaded, and no shipment mixes parcels with bulky
// goods.
pub spec fn sends_by_kind(quote: Quote, shop: Shop) -> Bool {
  (every sku, _ in quote.downloads { shop.products.row(sku)?.kind is some(:download) })
    and every shipment in quote.shipments {
      shipment.kind is not :download
        and every sku, _ in shipment.items { shop.products.row(sku)?.kind == shipment.kind }
    }
}

// A warehouse makes at most one shipment of each kind. None is empty, or has more than is in stock.
pub spec fn ships_from_stock(quote: Quote, shop: Shop) -> Bool {
  shipments = quote.shipments
  (every j in 0..shipments.size {
    every i in 0..j {
      shipments[i].warehouse != shipments[j].warehouse or shipments[i].kind != shipments[j].kind
    }
  })
    and every shipment in shipments {
      not shipment.items.is_empty() and every sku, units in shipment.items {
        units <= (shop.stock.row((sku, shipment.warehouse)) else 0)
      }
    }
}

// So all of the shipments together take no more than a warehouse has.
pub proof fn is_within_stock(quote: Quote, shop: Shop) {
  require sends_by_kind(quote, shop), ships_from_stock(quote, shop)
  claim every sku: Code {
    every warehouse: Code {
      quote.units_from(warehouse, sku) <= shop.stock_at(sku, warehouse)
    }
  }
}

// Each warehouse's stock of each product has fallen by just what the quote sends from it.
pub spec fn has_sent(shop: Shop, before: Shop, quote: Quote) -> Bool {
  every sku: Code {
    every warehouse: Code {
      shop.stock_at(sku, warehouse)
        == before.stock_at(sku, warehouse) - quote.units_from(warehouse, sku)
    }
  }
}

// Anything that ships goes to her address, by a service of that address's zone. The service is the
// one that she picked, and is billed at its price.
pub spec fn is_deliverable(quote: Quote, shop: Shop, checkout: Checkout) -> Bool {
  quote.shipments.is_empty()
    or (quote.address == checkout.address and any services: List<Service> {
      are_services_to(checkout.address, shop, services) and every shipment in quote.shipments {
        any service in services {
          service.is_picked(checkout.deliveries) and goes_by(shipment, service)
        }
      }
    })
}

// These are the services of the address's zone. There are none without an address, or a zone, or
// for a bad postcode.
pub spec fn are_services_to(address: Address?, shop: Shop, services: [Service]) -> Bool {
  opaque
  Address { country, postcode, .. } = address else return services.is_empty()
  place = Place { country, postcode }
  if place.has_bad_postcode() { return services.is_empty() }
  (any zone: Zone { shop.is_zone_for(place, zone) and zone.services == services })
    or (shop.has_no_area_for(place, 0) and services.is_empty())
}

pub spec fn goes_by(shipment: Shipment, service: Service) -> Bool {
  shipment.warehouse == service.warehouse
    and shipment.kind == service.kind
    and shipment.method == service.method
    and shipment.days == service.days
    and shipment.price_cents
      == service.base_cents + service.per_unit_cents * shipment.items.values().sum()
}

// The discount is just what her coupon is worth now, and there's none if that's nothing.
pub spec fn honors_the_coupon(quote: Quote, shop: Shop, entered: Code?, now: Moment) -> Bool {
  if entered is some(code)
      and shop.coupons.row(code) is some(coupon)
      and applies(coupon, covered_total(quote, coupon), shop.coupon_uses.row(code) else 0, now) {
    quote.coupon == code and is_discounted_by(quote, coupon)
  } else {
    quote.coupon is none and is_undiscounted(quote)
  }
}

pub spec fn applies(coupon: Coupon, covered: Int, uses: Int, now: Moment) -> Bool {
  (if coupon.expires_at is some(end) { now < end })
    and (if coupon.max_uses is some(limit) { uses < limit })
    and covered >= coupon.minimum_cents
    and worth(coupon, covered) > 0
}

pub spec fn is_undiscounted(quote: Quote) -> Bool {
  quote.discount_cents == 0 and every line in quote.lines { line.discount_cents == 0 }
}

// A line that the coupon doesn't cover gets none of the discount, and any other gets its share.
pub spec fn is_discounted_by(quote: Quote, coupon: Coupon) -> Bool {
  covered = covered_total(quote, coupon)
  quote.discount_cents == worth(coupon, covered) and every line in quote.lines {
    price = covered_part(coupon, line.sku, line.price_cents * line.quantity)
    line.discount_cents <= price
      and is_share(line.discount_cents, quote.discount_cents, price, covered)
  }
}

// A percentage goes to the nearest cent, and half a cent goes up.
pub spec fn worth(coupon: Coupon, covered: Int) -> Int {
  match coupon.discount {
    :percent(percent) => (covered * percent.units + 50_000) / 100_000
    :cents(cents) => min(cents, covered)
  }
}

pub spec fn covered_total(quote: Quote, coupon: Coupon) -> Int {
  quote.lines.sum(line => covered_part(coupon, line.sku, line.price_cents * line.quantity))
}

pub spec fn covered_part(coupon: Coupon, sku: Code, cents: Int) -> Int {
  if coupon.only_skus is some(skus) and not skus.has(sku) { 0 } else { cents }
}

// The refunds add up to her goodwill, and just what's due for the units that have been cancelled or
// returned and the deliveries that have been cancelled. If that's over the total, they stop there.
pub spec fn is_settled(quote: Quote, fulfillment: Fulfillment) -> Bool {
  opaque
  owed = price_due(quote, fulfillment) + tax_due(quote, fulfillment) + goodwill_in(fulfillment)
  tax = fulfillment.refunds.sum(refund => refund.tax_cents)
  adds_up(quote)
    and fulfillment.shipments.size == quote.shipments.size
    and (if quote.downloads.is_empty() { fulfillment.downloads.is_empty() })
    and fulfillment.refunds.sum(refund => refund.cents) == min(owed, quote.total_cents)
    and tax <= tax_due(quote, fulfillment)
    and if owed <= quote.total_cents { tax == tax_due(quote, fulfillment) }
}

pub spec fn goodwill_in(fulfillment: Fulfillment) -> Int {
  fulfillment.refunds.sum(refund => if refund.reason is :goodwill { refund.cents } else { 0 })
}

// Each change also refunds just the tax that it makes due, whatever goodwill was given.
pub spec fn stays_settled(quote: Quote, before: Fulfillment, after: Fulfillment) -> Bool {
  if is_settled(quote, before) {
    is_settled(quote, after) and tax_left_over(quote, after) == tax_left_over(quote, before)
  }
}

// Tax that's due and wasn't refunded. Only an older build's refunds can have left any.
pub spec fn tax_left_over(quote: Quote, fulfillment: Fulfillment) -> Int {
  tax_due(quote, fulfillment) - fulfillment.refunds.sum(refund => refund.tax_cents)
}

pub spec fn price_due(quote: Quote, fulfillment: Fulfillment) -> Int {
  quote.lines.sum(line => {
    share_due(line.price_cents * line.quantity - line.discount_cents, line, fulfillment)
  })
    + range_list(0, quote.shipments.size).sum(at => {
      if is_cancelled(fulfillment, at) { quote.shipments.get(at)?.price_cents else 0 } else { 0 }
    })
}

pub spec fn tax_due(quote: Quote, fulfillment: Fulfillment) -> Int {
  quote.lines.sum(line => share_due(line.tax_cents, line, fulfillment))
    + range_list(0, quote.shipments.size).sum(at => {
      if is_cancelled(fulfillment, at) { quote.shipments.get(at)?.tax_cents else 0 } else { 0 }
    })
}

// An amount for a whole line, in proportion to the units that are gone, and rounded down.
pub spec fn share_due(cents: Int, line: PricedLine, fulfillment: Fulfillment) -> Int {
  cents * (line.quantity - units_kept(fulfillment, line.sku)) / line.quantity
}

pub spec fn units_kept(fulfillment: Fulfillment, sku: Code) -> Int {
  claim result >= 0

  fulfillment.shipments.sum(each => units_of(each.kept, sku)) + units_of(fulfillment.downloads, sku)
}

pub spec fn is_cancelled(fulfillment: Fulfillment, at: Int) -> Bool {
  fulfillment.shipments.get(at) is some(each) and each.dispatch is none and each.kept.is_empty()
}

// Something in the cart has to be shipped.
pub spec fn has_goods(shop: Shop, cart: Items) -> Bool {
  any sku, _ in cart { shop.products.row(sku)?.kind is some(:parcel | :bulky) }
}

// Everything in the cart may be sold to someone of this age.
pub spec fn suits_age(shop: Shop, cart: Items, age: Int) -> Bool {
  every sku, _ in cart { (shop.products.row(sku)?.minimum_age else 0) <= age }
}

// Each of the cart's goods is on sale, and some warehouses have enough of it between them. For each
// of those, she has picked a method that's among these services.
pub spec fn picks_suffice(shop: Shop, checkout: Checkout, services: [Service]) -> Bool {
  every sku, quantity in checkout.cart {
    shop.products.row(sku) is some(product)
      and (product.kind is :download
        or (product.is_for_sale and any warehouses: List<Code> {
          are_picked_for(warehouses, product.kind, services, checkout.deliveries)
            and quantity <= stock_in(warehouses, shop, sku)
        }))
  }
}

// The quote that she confirmed, if its shipments are still pinned (see
// `Checkout.pinned_shipments`).
pub spec fn pinned_quote(checkout: Checkout) -> Quote? {
  if checkout.has_picked_afresh { none } else { checkout.confirmed }
}

// The shop could still send her cart as this quote does. Its goods are on sale, its warehouses have
// them, and for each of those she has picked a method that's among these services.
pub spec fn can_still_send(
  quote: Quote,
  shop: Shop,
  checkout: Checkout,
  services: [Service],
) -> Bool {
  opaque
  sends_the_cart(quote, checkout.cart)
    and sends_by_kind(quote, shop)
    and ships_from_stock(quote, shop)
    and every shipment in quote.shipments {
      (every sku, _ in shipment.items { shop.products.row(sku)?.is_for_sale == true })
        and any service in services {
          service.warehouse == shipment.warehouse
            and service.kind == shipment.kind
            and service.is_picked(checkout.deliveries)
        }
    }
}

// A shipment whose method is on offer has the units that she's holding there, as far as they're on
// sale, in its warehouse and in her cart. It has fewer only if earlier ones have kept the rest.
pub spec fn keeps_holds(
  loads: [Load],
  missing: Items,
  shop: Shop,
  checkout: Checkout,
  services: [Service],
) -> Bool {
  opaque
  every service in services {
    every sku, quantity in checkout.cart {
      id = shipment_id(service.warehouse, service.kind)
      in_stock = shop.stock.row((sku, service.warehouse)) else 0
      units = min(units_held(checkout.holds, id, sku), min(in_stock, quantity))
      if service.is_picked(checkout.deliveries)
          and shop.products.row(sku) is some(product)
          and product.kind == service.kind
          and product.is_for_sale
          and units > 0 {
        (any load in loads {
          load.source.offers(service) and units_of(load.items, sku) >= units
        }) or is_all_held(sku, id, loads, missing, checkout.holds)
      }
    }
  }
}

// Every unit of this product is in a shipment that holds it, and whose id isn't after this one.
pub spec fn is_all_held(
  sku: Code,
  last_id: Text,
  loads: [Load],
  missing: Items,
  holds: Holds,
) -> Bool {
  not missing.has(sku) and every load in loads {
    if load.items.has(sku) {
      load.id() <= last_id
        and load.source.chosen is not none
        and units_of(load.items, sku) <= units_held(holds, load.id(), sku)
    }
  }
}

pub spec fn units_held(holds: Holds, id: Text, sku: Code) -> Int {
  if holds.get(id) is some(items) { units_of(items, sku) } else { 0 }
}

// Both send the same goods from the same warehouses.
pub spec fn has_same_split(quote: Quote, other: Quote) -> Bool {
  opaque
  quote.shipments.size == other.shipments.size and every shipment in other.shipments {
    any twin in quote.shipments {
      twin.warehouse == shipment.warehouse
        and twin.kind == shipment.kind
        and identical(twin.items, shipment.items)
    }
  }
}

pub spec fn are_picked_for(
  warehouses: [Code],
  kind: Kind,
  services: [Service],
  picks: Deliveries,
) -> Bool {
  (every j in 0..warehouses.size {
    every i in 0..j { warehouses[i] != warehouses[j] }
  })
    and every warehouse in warehouses {
      any service in services {
        service.warehouse == warehouse and service.kind == kind and service.is_picked(picks)
      }
    }
}

pub spec fn stock_in(warehouses: [Code], shop: Shop, sku: Code) -> Int {
  warehouses.sum(warehouse => shop.stock.row((sku, warehouse)) else 0)
}
