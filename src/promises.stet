// What the shop promises about an order, in terms of the stored rows and the shopper's answers.
// These are only for claims. They call none of the code that they judge, so that one slip can't
// change both.
import ./catalog { Code, Items }
import ./quote { Quote }
import ./shop { Shop }

// There's one line for each product in the cart, and no other. It has her quantity and the shop's
// price, and its product is on sale.
pub spec fn bills_the_cart(quote: Quote, shop: Shop, cart: Items) -> Bool {
  lines = quote.lines
  (every sku, _ in cart {
    any line in lines { line.sku == sku }
  })
    and (every j in 0..lines.size {
      every i in 0..j { lines[i].sku != lines[j].sku }
    })
    and every line in lines {
      shop.products.row(line.sku) is some(product)
        and product.is_for_sale
        and line.price_cents == product.price_cents
        and cart.get(line.sku) == line.quantity
    }
}

// A download is never shipped, nothing else is downloaded, and no shipment mixes parcels with bulky
// goods.
pub spec fn sends_by_kind(quote: Quote, shop: Shop) -> Bool {
  (every sku, _ in quote.downloads { shop.products.row(sku)?.kind is some(:download) })
    and every shipment in quote.shipments {
      shipment.kind is not :download
        and every sku, _ in shipment.items { shop.products.row(sku)?.kind == shipment.kind }
    }
}

// A warehouse makes at most one shipment of each kind. None is empty, or has more than is in stock.
pub spec fn ships_from_stock(quote: Quote, shop: Shop) -> Bool {
  shipments = quote.shipments
  (every j in 0..shipments.size {
    every i in 0..j {
      shipments[i].warehouse != shipments[j].warehouse or shipments[i].kind != shipments[j].kind
    }
  })
    and every shipment in shipments {
      not shipment.items.is_empty() and every sku, units in shipment.items {
        units <= (shop.stock.row((sku, shipment.warehouse)) else 0)
      }
    }
}
