// How the shop would fill a cart right now: what's downloaded, and what's shipped from where.
part proofs/plan

import json { Json }
import ./catalog { Code, Items, Kind, Product, Quantity, units_of }
import ./checkout { Checkout, Deliveries, Holds }
import ./coupons { Coupon }
import ./money { Cents }
import ./promises
import ./quote { Quote }
import ./shop { Shop }
import ./splitting {
  Load, Source, Split, are_apart, are_from_apart, can_repeat, chosen_stock, chosen_suffice, split,
  units_loaded,
}
import ./zones { Service, shipment_id }

pub type LineProblem = not_for_sale | out_of_stock | cannot_reach_address
pub LineProblem is Json

pub data Line { sku: Code, product: Product, quantity: Quantity, problem: LineProblem? }

pub fn Line.subtotal(self) -> Cents { @product.price_cents * @quantity }

pub data Plan {
  lines: List<Line>,
  services: List<Service>,  // To her address. There are none unless the shop delivers there.
  downloads: Items,
  loads: List<Load>,
  missing: Items,  // With no address, that's everything but the downloads.
}

pub fn plan_for(shop: Shop, checkout: Checkout) -> Plan {
  // Each unit in the cart is in exactly one load or download, or else reported as missing.
  claim every sku: Code {
    units_loaded(result.loads, sku)
        + units_of(result.downloads, sku)
        + units_of(result.missing, sku)
      == units_of(checkout.cart, sku)
  }

  // Each product in the cart has a line, so the steps' rules can't overlook one.
  claim lists_the_cart(result.lines, shop, checkout.cart)

  // Only downloads are downloaded, and each load is from the stock of one warehouse and one kind.
  claim every sku, _ in result.downloads { shop.products.row(sku)?.kind is some(:download) }
  claim are_from_apart(result.loads)
  claim every load in result.loads {
    not load.items.is_empty()
      and is_in_stock(load.items, shop, load.source.warehouse, load.source.kind)
  }

  // Each load is sent by one of the services to her address, and keeps her pick if that's on offer.
  claim promises.are_services_to(checkout.address, shop, result.services)
  claim every load in result.loads {
    follows_her_pick(load.source, result.services, checkout.deliveries)
  }

  // What can't be sent to an address that the shop serves shows as a problem on its line.
  claim if not result.services.is_empty() {
    every line in result.lines { not result.missing.has(line.sku) or line.problem is not none }
  }

  claim every sku, _ in result.missing {
    shop.products.row(sku)?.kind is some(:parcel | :bulky) and checkout.cart.has(sku)
  }

  // Her picks hold the split in place, for as long as they can carry the cart.
  claim if promises.picks_suffice(shop, checkout, result.services) {
    result.missing.is_empty() and every load in result.loads { load.source.chosen is not none }
  }

  // So do her pinned shipments, down to the unit.
  claim if promises.pinned_quote(checkout) is some(agreed)
      and promises.can_still_send(agreed, shop, checkout, result.services) {
    has_loads_for(result.loads, agreed)
  }

  // Unless those shipments are used, her held goods stay where they are.
  claim promises.keeps_holds(result.loads, result.missing, shop, checkout, result.services)
    or (promises.pinned_quote(checkout) is some(agreed)
      and has_loads_for(result.loads, agreed)
      and result.missing.is_empty()
      and every load in result.loads { load.source.chosen is not none })

  var downloads: Items = Map(), goods: Items = Map()
  for sku, quantity in checkout.cart {
    invariant every other: Code {
      units_of(downloads, other) + units_of(goods, other)
        == if _rest.has(other) { 0 } else { units_of(checkout.cart, other) }
    }

    if shop.product(sku).kind is :download {
      downloads[sku] = quantity
    } else {
      goods[sku] = quantity
    }
  }

  services = services_for(shop, checkout)
  is_served = not services.is_empty()
  sources = sources_for(shop, goods, services, checkout.deliveries)

  prove if promises.picks_suffice(shop, checkout, services) { chosen_suffice(goods, sources) } by {
    picks_are_chosen(shop, checkout, goods, services, sources)
  }

  proof {
    if checkout.confirmed is some(agreed)
        and promises.can_still_send(agreed, shop, checkout, services) {
      agreed_can_repeat(agreed, shop, checkout, goods, services, sources)
    }
  }

  Split { loads, missing } = split(goods, sources, checkout.pinned_shipments(), checkout.holds)

  // These are much quicker to prove before the loads are sorted.
  prove every load in loads {
    is_in_stock(load.source.stock, shop, load.source.warehouse, load.source.kind)
  }

  prove every load in loads {
    every sku, units in load.items { load.source.stock.get(sku) is some(held) and units <= held }
  }

  prove every load in loads {
    not load.items.is_empty()
      and is_in_stock(load.items, shop, load.source.warehouse, load.source.kind)
      and follows_her_pick(load.source, services, checkout.deliveries)
  }

  // Lines and loads are sorted, so that a mere change of order can't spoil a confirmation.
  spec unsorted = Split { loads, missing }
  by_id = loads.sorted_by(load => load.id())
  proof {
    if unsorted.keeps_holds(sources, checkout.holds) {
      holds_are_kept(unsorted, by_id, shop, checkout, goods, services, sources)
    }
  }

  lines = lines_for(shop, checkout.cart, is_served, missing)
  Plan { lines, services, downloads, loads: by_id, missing }
}

pub spec fn has_loads_for(loads: [Load], quote: Quote) -> Bool {
  loads.size == quote.shipments.size and every shipment in quote.shipments {
    any load in loads { load.is_for(shipment) }
  }
}

// What's held once she has picked these methods for these loads.
pub fn holds_for(loads: [Load], methods: Deliveries) -> Holds {
  claim if are_from_apart(loads) { are_holds_for(result, loads, methods) }

  var holds: Holds = Map()
  for load in loads {
    if load.source.chosen is not none or methods.has(load.id()) { holds[load.id()] = load.items }
  }

  holds
}

// Each load that had a method, or is getting one, holds just its goods. Nothing else is held.
pub spec fn are_holds_for(holds: Holds, loads: [Load], methods: Deliveries) -> Bool {
  opaque
  (every id, _ in holds {
    any load in loads { load.id() == id }
  })
    and every load in loads {
      if load.source.chosen is not none or methods.has(load.id()) {
        holds.get(load.id()) is some(items) and identical(items, load.items)
      } else {
        not holds.has(load.id())
      }
    }
}

fn services_for(shop: Shop, checkout: Checkout) -> List<Service> {
  claim promises.are_services_to(checkout.address, shop, result)

  place = checkout.address?.place() else return []
  if place.has_bad_postcode() { return [] }
  shop.zone_at(place)?.services else []
}

fn sources_for(
  shop: Shop,
  goods: Items,
  all_services: [Service],
  deliveries: Deliveries,
) -> List<Source> {
  claim are_apart(result)
  claim every service in all_services {
    any source in result { source.offers(service) }
  }

  claim every source in result {
    has_all_it_can(source.stock, shop, goods, source.warehouse, source.kind)
  }

  claim every source in result { follows_her_pick(source, all_services, deliveries) }
  claim every source in result {
    is_in_stock(source.stock, shop, source.warehouse, source.kind)
  }

  all_services
    .group_by(service => (service.warehouse, service.kind))
    .map(((warehouse, kind), services) => {
      picked = deliveries.get(shipment_id(warehouse, kind))
      Source {
        warehouse,
        kind,
        stock: stock_for(shop, goods, warehouse, kind),
        services,
        chosen: services.first_where(service => picked == service.method),
      }
    })
}

// The source has a service. If she has picked one of them then that's chosen, and otherwise none
// is.
pub spec fn follows_her_pick(source: Source, services: [Service], deliveries: Deliveries) -> Bool {
  (any service in services { source.offers(service) })
    and if source.chosen is some(chosen) {
      services.has(chosen) and source.offers(chosen) and chosen.is_picked(deliveries)
    } else {
      every service in services {
        not (source.offers(service) and service.is_picked(deliveries))
      }
    }
}

// What a warehouse has for sale of these goods, of one kind.
fn stock_for(shop: Shop, goods: Items, warehouse: Code, kind: Kind) -> Items {
  claim is_in_stock(result, shop, warehouse, kind)
  claim has_all_it_can(result, shop, goods, warehouse, kind)

  var stock: Items = Map()
  for sku, wanted in goods {
    product = shop.product(sku)
    if product.kind != kind or not product.is_for_sale { continue }
    if Quantity.of(min(wanted, shop.stock_at(sku, warehouse))) is some(units) { stock[sku] = units }
  }

  stock
}

spec fn has_all_it_can(
  stock: Items,
  shop: Shop,
  goods: Items,
  warehouse: Code,
  kind: Kind,
) -> Bool {
  every sku, wanted in goods {
    if shop.products.row(sku) is some(product) and product.kind == kind and product.is_for_sale {
      units_of(stock, sku) == min(wanted, shop.stock.row((sku, warehouse)) else 0)
    }
  }
}

pub spec fn is_in_stock(items: Items, shop: Shop, warehouse: Code, kind: Kind) -> Bool {
  every sku, units in items {
    shop.products.row(sku)?.kind == kind and units <= (shop.stock.row((sku, warehouse)) else 0)
  }
}

// There's one line for each product in the cart, and no other.
pub spec fn lists_the_cart(lines: [Line], shop: Shop, cart: Items) -> Bool {
  (every sku, _ in cart {
    any line in lines { line.sku == sku }
  })
    and (every j in 0..lines.size {
      every i in 0..j { lines[i].sku != lines[j].sku }
    })
    and every line in lines {
      cart.get(line.sku) == line.quantity
        and shop.products.row(line.sku) == line.product
        and (line.product.is_for_sale or line.problem is not none)
    }
}

fn lines_for(shop: Shop, cart: Items, is_served: Bool, missing: Items) -> List<Line> {
  claim lists_the_cart(result, shop, cart)

  cart.keys().sorted().map(sku => {
    line_for(shop, sku, cart[sku], is_out_of_reach: is_served and missing.has(sku))
  })
}

fn line_for(shop: Shop, sku: Code, quantity: Quantity, is_out_of_reach: Bool) -> Line {
  product = shop.product(sku)
  problem: LineProblem? = if not product.is_for_sale {
    :not_for_sale
  } else if product.kind is not :download and shop.total_stock(sku) < quantity {
    :out_of_stock
  } else if is_out_of_reach {
    :cannot_reach_address
  } else {
    none
  }

  Line { sku, product, quantity, problem }
}

pub fn Plan.has_goods_to_ship(self) -> Bool {
  @lines.any(line => line.product.kind is not :download)
}

// Whether all of the cart can be sent, and each shipment has a method.
pub fn Plan.is_complete(self) -> Bool {
  not @lines.is_empty()
    and @lines.all(line => line.problem is none)
    and @missing.is_empty()
    and @loads.all(load => load.source.chosen is not none)
}

// How much of each line's price a coupon covers, which is all of it or none.
pub fn Plan.covered_by(self, coupon: Coupon) -> List<Cents> {
  claim result.size == @lines.size
  claim every i, line in @lines { result[i] <= line.product.price_cents * line.quantity }
  claim every i, line in @lines { result[i] == line.covered_part(coupon) }
  claim result.sum() == @covered_total(coupon)

  @lines.map(line => if coupon.covers(line.sku) { line.subtotal() } else { 0 })
}

pub spec fn Plan.covered_total(self, coupon: Coupon) -> Int {
  @lines.sum(line => line.covered_part(coupon))
}

pub spec fn Line.covered_part(self, coupon: Coupon) -> Int {
  promises.covered_part(coupon, @sku, @product.price_cents * @quantity)
}
