// Turns a plan into a quote.
import ./catalog { Code, units_of }
import ./coupons { Coupon }
import ./money { Cents, is_share, percent_of, spread }
import ./places { Address }
import ./plan { Line, Plan }
import ./promises
import ./quote { PricedLine, Quote, Shipment }
import ./splitting { Load, units_loaded }
import ./tax { TaxRate }

pub data ValidCoupon { code: Code, terms: Coupon }

// Returns none until all of the cart can be sent, and each shipment has a method.
pub fn quote_for(plan: Plan, address: Address?, rate: TaxRate, coupon: ValidCoupon?) -> Quote? {
  claim (result is not none) == plan.is_complete()

  // The quote sends just what the plan does, and leaves nothing out.
  claim if result is some(quote) {
    plan.missing.is_empty() and every sku: Code {
      quote.units_sent(sku) == units_loaded(plan.loads, sku) + units_of(plan.downloads, sku)
    }
  }

  // It bills the plan's lines, and only if none has a problem.
  claim if result is some(quote) {
    quote.lines.size == plan.lines.size and every i, line in plan.lines {
      line.problem is none
        and quote.lines[i].sku == line.sku
        and quote.lines[i].quantity == line.quantity
        and quote.lines[i].price_cents == line.product.price_cents
    }
  }

  // Its shipments and downloads are the plan's.
  claim if result is some(quote) {
    identical(quote.downloads, plan.downloads)
      and (plan.loads.is_empty() or quote.address == address)
      and quote.shipments.size == plan.loads.size
      and every i, load in plan.loads { is_shipment_of(quote.shipments[i], load) }
  }

  claim if result is some(quote) { promises.adds_up(quote) }
  claim if result is some(quote) {
    every terms: Coupon {
      promises.covered_total(quote, terms) == plan.covered_total(terms)
    }
  }

  // The discount is the coupon's, and there's none without one.
  claim if result is some(quote) {
    quote.coupon == coupon?.code
      and if coupon is some(valid) {
        promises.is_discounted_by(quote, valid.terms)
      } else {
        promises.is_undiscounted(quote)
      }
  }

  if not plan.is_complete() { return none }

  (discount_cents, shares) = discount_for(plan, coupon?.terms)
  lines = List.filled_by(shares.size, i => priced_line(plan.lines[i], shares[i], rate))
  shipments = plan.loads.map(load => shipment_for(load, rate))
  subtotal_cents = lines.sum(line => line.price_cents * line.quantity)
  delivery_cents = shipments.sum(shipment => shipment.price_cents)
  tax_cents = lines.sum(line => line.tax_cents) + shipments.sum(shipment => shipment.tax_cents)
  prove lines.sum(line => line.discount_cents) == discount_cents
  Quote {
    address: if shipments.is_empty() { none } else { address },
    lines,
    shipments,
    downloads: plan.downloads,
    coupon: coupon?.code,
    subtotal_cents,
    discount_cents,
    delivery_cents,
    tax_cents,
    total_cents: subtotal_cents - discount_cents + delivery_cents + tax_cents,
  }
}

// The whole discount, and each line's share of it.
fn discount_for(plan: Plan, coupon: Coupon?) -> (Cents, List<Cents>) {
  claim result.1.size == plan.lines.size and result.1.sum() == result.0
  claim if coupon is some(terms) {
    whole = plan.covered_total(terms)
    result.0 == promises.worth(terms, whole) and every i, line in plan.lines {
      part = line.covered_part(terms)
      result.1[i] <= part and is_share(result.1[i], result.0, part, whole)
    }
  } else {
    result.0 == 0 and every share in result.1 { share == 0 }
  }

  terms = coupon else return (0, plan.lines.map(_ => 0))
  covered = plan.covered_by(terms)
  discount = terms.amount_off(covered.sum())
  (discount, spread(discount, covered))
}

fn priced_line(line: Line, discount_cents: Cents, rate: TaxRate) -> PricedLine {
  PricedLine {
    sku: line.sku,
    name: line.product.name,
    quantity: line.quantity,
    price_cents: line.product.price_cents,
    discount_cents,
    tax_cents: percent_of(
      line.subtotal() - discount_cents,
      rate.percent_for(line.product.tax_class),
    ),
  }
}

spec fn is_shipment_of(shipment: Shipment, load: Load) -> Bool {
  shipment.warehouse == load.source.warehouse
    and shipment.kind == load.source.kind
    and identical(shipment.items, load.items)
    and load.source.chosen is some(service)
    and shipment.method == service.method
    and shipment.days == service.days
    and shipment.price_cents
      == service.base_cents + service.per_unit_cents * shipment.items.values().sum()
}

fn shipment_for(load: Load, rate: TaxRate) -> Shipment {
  service = load.source.chosen else panic("each load of a complete plan has a method")
  price_cents = load.cost_by(service)
  Shipment {
    warehouse: load.source.warehouse,
    kind: load.source.kind,
    items: load.items,
    method: service.method,
    days: service.days,
    price_cents,
    tax_cents: percent_of(price_cents, rate.standard_percent),
  }
}
