// Turns a plan into a quote.
import ./catalog { Code, units_of }
import ./money { percent_of }
import ./places { Address }
import ./plan { Line, Plan }
import ./quote { PricedLine, Quote, Shipment }
import ./splitting { Load }
import ./tax { TaxRate }

// Returns none until all of the cart can be sent, and each shipment has a method.
pub fn quote_for(plan: Plan, address: Address?, rate: TaxRate) -> Quote? {
  // The quote sends just what the plan does, and leaves nothing out.
  claim if result is some(quote) {
    plan.missing.is_empty() and every sku: Code {
      quote.units_sent(sku)
        == plan.loads.sum(load => units_of(load.items, sku)) + units_of(plan.downloads, sku)
    }
  }

  // The total is the sum of the lines and shipments that she's shown.
  claim if result is some(quote) {
    quote.total_cents
      == quote.lines.sum(line => line.price_cents * line.quantity + line.tax_cents)
        + quote.shipments.sum(shipment => shipment.price_cents + shipment.tax_cents)
  }

  if not plan.is_complete() { return none }

  lines = plan.lines.map(line => priced_line(line, rate))
  shipments = plan.loads.map(load => shipment_for(load, rate))
  subtotal_cents = lines.sum(line => line.price_cents * line.quantity)
  delivery_cents = shipments.sum(shipment => shipment.price_cents)
  tax_cents = lines.sum(line => line.tax_cents) + shipments.sum(shipment => shipment.tax_cents)
  Quote {
    address: if shipments.is_empty() { none } else { address },
    lines,
    shipments,
    downloads: plan.downloads,
    subtotal_cents,
    delivery_cents,
    tax_cents,
    total_cents: subtotal_cents + delivery_cents + tax_cents,
  }
}

fn priced_line(line: Line, rate: TaxRate) -> PricedLine {
  PricedLine {
    sku: line.sku,
    name: line.product.name,
    quantity: line.quantity,
    price_cents: line.product.price_cents,
    tax_cents: percent_of(line.subtotal(), rate.percent_for(line.product.tax_class)),
  }
}

fn shipment_for(load: Load, rate: TaxRate) -> Shipment {
  service = load.source.chosen else panic("each load of a complete plan has a method")
  price_cents = load.cost_by(service)
  Shipment {
    warehouse: load.source.warehouse,
    kind: load.source.kind,
    items: load.items,
    method: service.method,
    days: service.days,
    price_cents,
    tax_cents: percent_of(price_cents, rate.standard_percent),
  }
}
