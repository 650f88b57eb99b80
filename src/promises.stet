// What the shop promises about an order, in terms of the stored rows and the shopper's answers.
// These are only for claims. They call none of the code that they judge, so that one slip can't
// change both.
import ./catalog { Code, Items }
import ./checkout { Checkout }
import ./places { Place }
import ./quote { Quote, Shipment }
import ./shop { Shop }
import ./zones { Service, Zone }

// There's one line for each product in the cart, and no other. It has her quantity and the shop's
// price, and its product is on sale.
pub spec fn bills_the_cart(quote: Quote, shop: Shop, cart: Items) -> Bool {
  lines = quote.lines
  (every sku, _ in cart {
    any line in lines { line.sku == sku }
  })
    and (every j in 0..lines.size {
      every i in 0..j { lines[i].sku != lines[j].sku }
    })
    and every line in lines {
      shop.products.row(line.sku) is some(product)
        and product.is_for_sale
        and line.price_cents == product.price_cents
        and cart.get(line.sku) == line.quantity
    }
}

// A download is never shipped, nothing else is downloaded, and no shipment mixes parcels with bulky
// goods.
pub spec fn sends_by_kind(quote: Quote, shop: Shop) -> Bool {
  (every sku, _ in quote.downloads { shop.products.row(sku)?.kind is some(:download) })
    and every shipment in quote.shipments {
      shipment.kind is not :download
        and every sku, _ in shipment.items { shop.products.row(sku)?.kind == shipment.kind }
    }
}

// A warehouse makes at most one shipment of each kind. None is empty, or has more than is in stock.
pub spec fn ships_from_stock(quote: Quote, shop: Shop) -> Bool {
  shipments = quote.shipments
  (every j in 0..shipments.size {
    every i in 0..j {
      shipments[i].warehouse != shipments[j].warehouse or shipments[i].kind != shipments[j].kind
    }
  })
    and every shipment in shipments {
      not shipment.items.is_empty() and every sku, units in shipment.items {
        units <= (shop.stock.row((sku, shipment.warehouse)) else 0)
      }
    }
}

// Anything that ships goes to her address, by a service of that address's zone. The service is the
// one that she picked, and is billed at its price.
pub spec fn is_deliverable(quote: Quote, shop: Shop, checkout: Checkout) -> Bool {
  quote.shipments.is_empty()
    or (checkout.address is some(address) and quote.address == address and any zone: Zone {
      shop.is_zone_for(Place { country: address.country, postcode: address.postcode }, zone)
        and every shipment in quote.shipments {
          any service in zone.services {
            service.is_picked(checkout.deliveries) and goes_by(shipment, service)
          }
        }
    })
}

pub spec fn goes_by(shipment: Shipment, service: Service) -> Bool {
  shipment.warehouse == service.warehouse
    and shipment.kind == service.kind
    and shipment.method == service.method
    and shipment.days == service.days
    and shipment.price_cents
      == service.base_cents + service.per_unit_cents * shipment.items.values().sum()
}
