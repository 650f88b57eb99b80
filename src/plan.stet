// How the shop would fill a cart right now.
import json { Json }
import ./catalog { Code, Product, Quantity }
import ./checkout { Checkout }
import ./shop { Shop }

pub type LineProblem = not_for_sale | out_of_stock
pub LineProblem is Json

pub data Line { sku: Code, product: Product, quantity: Quantity, problem: LineProblem? }

pub data Plan { lines: List<Line> }

pub fn plan_for(shop: Shop, checkout: Checkout) -> Plan {
  // The lines are sorted, so that the order in which they were added makes no difference.
  lines = checkout.cart.keys().sorted().map(sku => {
    (product, quantity) = (shop.product(sku), checkout.cart[sku])
    Line { sku, product, quantity, problem: problem_with(shop, sku, quantity) }
  })

  Plan { lines }
}

fn problem_with(shop: Shop, sku: Code, quantity: Quantity) -> LineProblem? {
  product = shop.product(sku)
  if not product.is_for_sale { return :not_for_sale }
  if product.kind is not :download and shop.total_stock(sku) < quantity { return :out_of_stock }
  none
}
