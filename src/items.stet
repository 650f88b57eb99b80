// Arithmetic on `Items`, a product at a time.
import ./catalog { Code, Items, Quantity, units_of }

pub fn is_within(items: Items, others: Items) -> Bool {
  claim result == every sku: Code { units_of(items, sku) <= units_of(others, sku) }

  items.all((sku, quantity) => quantity <= units_of(others, sku))
}

pub fn common_part(items: Items, others: Items) -> Items {
  claim every sku: Code {
    units_of(result, sku) == min(units_of(items, sku), units_of(others, sku))
  }

  claim every sku, _ in result { units_of(items, sku) > 0 }

  var common: Items = Map()
  for sku, quantity in items {
    if others.get(sku) is some(other) { common[sku] = min(quantity, other) }
  }

  common
}

// Both sets of items together, as far as the stock goes.
pub fn topped_up(items: Items, extra: Items, stock: Items) -> Items {
  claim every sku: Code {
    units_of(result, sku) == min(units_of(items, sku) + units_of(extra, sku), units_of(stock, sku))
  }

  var both: Items = Map()
  for sku, in_stock in stock {
    if Quantity.of(min(units_of(items, sku) + units_of(extra, sku), in_stock)) is some(units) {
      both[sku] = units
    }
  }

  both
}

// What's left of the items once these are taken. Taking more than there are leaves none.
pub fn minus_or_zero(items: Items, taken: Items) -> Items {
  claim every sku: Code {
    units_of(result, sku) == max(0, units_of(items, sku) - units_of(taken, sku))
  }

  var left: Items = Map()
  for sku, quantity in items {
    if Quantity.of(quantity - units_of(taken, sku)) is some(rest) { left[sku] = rest }
  }

  left
}
