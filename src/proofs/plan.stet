// Why a shopper's picks, her holds and her confirmation keep the split in place.
part of plan

// If the warehouses that she has picked for can fill the cart, so can the sources that are chosen.
proof fn picks_are_chosen(
  shop: Shop,
  checkout: Checkout,
  goods: Items,
  services: [Service],
  sources: [Source],
) {
  require promises.picks_suffice(shop, checkout, services)
  require every sku, quantity in goods {
    checkout.cart.get(sku) == quantity and shop.products.row(sku)?.kind is some(:parcel | :bulky)
  }

  require every service in services {
    any source in sources { source.offers(service) }
  }

  require every source in sources {
    follows_her_pick(source, services, checkout.deliveries)
      and has_all_it_can(source.stock, shop, goods, source.warehouse, source.kind)
  }

  claim chosen_suffice(goods, sources)

  prove every sku, wanted in goods { wanted <= chosen_stock(sources, sku) } by {
    if shop.products.row(sku) is some(product) {
      prove every warehouses: List<Code> {
        if promises.are_picked_for(warehouses, product.kind, services, checkout.deliveries) {
          min(wanted, promises.stock_in(warehouses, shop, sku)) <= chosen_stock(sources, sku)
        }
      } by {
        chosen_hold_as_much(warehouses, sources, shop, sku, wanted)
      }
    }
  }
}

// Each warehouse has a source of its own, so no stock is counted twice.
proof fn chosen_hold_as_much(
  warehouses: [Code],
  sources: [Source],
  shop: Shop,
  sku: Code,
  wanted: Quantity,
) {
  require every j in 0..warehouses.size {
    every i in 0..j { warehouses[i] != warehouses[j] }
  }

  require every warehouse in warehouses {
    any source in sources { stands_for(source, warehouse, shop, sku, wanted) }
  }

  claim min(wanted, promises.stock_in(warehouses, shop, sku)) <= chosen_stock(sources, sku)
  decreases warehouses.size

  if warehouses.last() is some(last)
      and sources.find_where(source => stands_for(source, last, shop, sku, wanted)) is some(at) {
    chosen_hold_as_much(warehouses[..warehouses.size - 1], sources.without(at), shop, sku, wanted)
  }
}

spec fn stands_for(
  source: Source,
  warehouse: Code,
  shop: Shop,
  sku: Code,
  wanted: Quantity,
) -> Bool {
  source.warehouse == warehouse
    and source.chosen is not none
    and units_of(source.stock, sku) == min(wanted, shop.stock.row((sku, warehouse)) else 0)
}

// If the shop could still send her cart as she confirmed it, then these sources can.
proof fn agreed_can_repeat(
  agreed: Quote,
  shop: Shop,
  checkout: Checkout,
  goods: Items,
  services: [Service],
  sources: [Source],
) {
  require promises.can_still_send(agreed, shop, checkout, services)
  require every sku: Code {
    units_of(goods, sku)
      == if shop.products.row(sku)?.kind is some(:download) {
        0
      } else {
        units_of(checkout.cart, sku)
      }
  }

  require every service in services {
    any source in sources { source.offers(service) }
  }

  require every source in sources {
    follows_her_pick(source, services, checkout.deliveries)
      and has_all_it_can(source.stock, shop, goods, source.warehouse, source.kind)
  }

  claim can_repeat(agreed.shipments, goods, sources)

  prove every shipment in agreed.shipments {
    every sku: Code { units_of(shipment.items, sku) <= units_of(goods, sku) }
  }

  prove every shipment in agreed.shipments {
    every source in sources {
      if source.is_for(shipment) {
        every sku: Code { units_of(shipment.items, sku) <= units_of(source.stock, sku) }
      }
    }
  }
}

// What a source holds is what she's holding at its warehouse, as far as the shop can send it.
proof fn holds_are_kept(
  whole: Split,
  sorted: [Load],
  shop: Shop,
  checkout: Checkout,
  goods: Items,
  services: [Service],
  sources: [Source],
) {
  require whole.keeps_holds(sources, checkout.holds), is_permutation(sorted, whole.loads)
  require every sku: Code {
    units_of(goods, sku)
      == if shop.products.row(sku)?.kind is some(:download) {
        0
      } else {
        units_of(checkout.cart, sku)
      }
  }

  require every service in services {
    any source in sources { source.offers(service) }
  }

  require every source in sources {
    follows_her_pick(source, services, checkout.deliveries)
      and has_all_it_can(source.stock, shop, goods, source.warehouse, source.kind)
  }

  claim promises.keeps_holds(sorted, whole.missing, shop, checkout, services)

  prove every load in sorted {
    any other in whole.loads { identical(load, other) }
  }

  prove every load in whole.loads {
    any other in sorted { identical(load, other) }
  }
}
