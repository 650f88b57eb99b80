// What the shop promises about an order, in terms of the stored rows and the shopper's answers.
// These are only for claims. They call none of the code that they judge, so that one slip can't
// change both.
import ./catalog { Code, Items }
import ./quote { Quote }
import ./shop { Shop }

// There's one line for each product in the cart, and no other. It has her quantity and the shop's
// price, and its product is on sale.
pub spec fn bills_the_cart(quote: Quote, shop: Shop, cart: Items) -> Bool {
  lines = quote.lines
  (every sku, _ in cart {
    any line in lines { line.sku == sku }
  })
    and (every j in 0..lines.size {
      every i in 0..j { lines[i].sku != lines[j].sku }
    })
    and every line in lines {
      shop.products.row(line.sku) is some(product)
        and product.is_for_sale
        and line.price_cents == product.price_cents
        and cart.get(line.sku) == line.quantity
    }
}
