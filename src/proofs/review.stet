// Steps for two of `review_of`'s claims. Each lemma has only the facts that it needs, which keeps
// the search short.
part of review

// A cart's goods are loaded or missing, and nothing else is. Once the shop serves her address, a
// missing one is its line's problem.
proof fn goods_are_placed(plan: Plan, shop: Shop, checkout: Checkout) {
  require every sku: Code {
    units_loaded(plan.loads, sku) + units_of(plan.downloads, sku) + units_of(plan.missing, sku)
      == units_of(checkout.cart, sku)
  }

  require lists_the_cart(plan.lines, shop, checkout.cart)
  require every sku, _ in plan.downloads { shop.products.row(sku)?.kind is some(:download) }
  require every sku, _ in plan.missing {
    shop.products.row(sku)?.kind is some(:parcel | :bulky) and checkout.cart.has(sku)
  }

  require every load in plan.loads {
    not load.items.is_empty()
      and is_in_stock(load.items, shop, load.source.warehouse, load.source.kind)
  }

  require plan.services.is_empty()
    or every line in plan.lines { not plan.missing.has(line.sku) or line.problem is not none }
  claim if not plan.has_goods_to_ship() { plan.loads.is_empty() and plan.missing.is_empty() }
  claim if plan.has_goods_to_ship() and plan.missing.is_empty() { not plan.loads.is_empty() }
  claim if not plan.services.is_empty() and plan.lines.all(line => line.problem is none) {
    plan.missing.is_empty()
  }
}

// The plan's services are the ones that `is_deliverable` says exist.
proof fn deliverable_by(services: List<Service>, quote: Quote, shop: Shop, checkout: Checkout) {
  require promises.are_services_to(checkout.address, shop, services)
  require quote.shipments.is_empty() or quote.address == checkout.address
  require every shipment in quote.shipments {
    any service in services {
      service.is_picked(checkout.deliveries) and promises.goes_by(shipment, service)
    }
  }

  claim promises.is_deliverable(quote, shop, checkout)
}
