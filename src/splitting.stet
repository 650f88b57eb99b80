// Splits goods among the warehouses that can send them.
import ./catalog { Code, Items, Quantity, units_of }
import ./zones { Service, ShippedKind, shipment_id }

// A warehouse, as the sender of one kind of goods to one zone. Each makes at most one shipment.
pub data Source {
  warehouse: Code,
  kind: ShippedKind,
  stock: Items,  // What it has of the cart's goods of that kind, up to what the cart wants.
  services: List<Service>,
  chosen: Service?,  // The one that the shopper picked, if it's still offered.
}

pub data Load { source: Source, items: Items }
pub data Split { loads: List<Load>, missing: Items }

pub fn Load.id(self) -> Text { shipment_id(@source.warehouse, @source.kind) }

// What it costs to send this load by a service, before tax.
pub fn Load.cost_by(self, service: Service) -> Int {
  service.base_cents + service.per_unit_cents * @items.values().sum()
}

// Takes from the source that can send the most, and then from the best of the rest. That makes few
// shipments, though not always the fewest.
pub fn split(wanted: Items, sources: [Source]) -> Split {
  // Each unit is in exactly one load, or else reported as missing.
  claim every sku: Code {
    result.loads.sum(load => units_of(load.items, sku)) + units_of(result.missing, sku)
      == units_of(wanted, sku)
  }

  // Nothing is missing that the sources have between them.
  claim every sku: Code {
    units_of(result.missing, sku) == shortfall(wanted, sources, sku)
  }

  // No load has more than its source holds.
  claim every load in result.loads {
    every sku: Code {
      units_of(load.items, sku) <= units_of(load.source.stock, sku)
    }
  }

  // Each load has something, and is from one of the sources. No source is used twice.
  claim every load in result.loads { not load.items.is_empty() and is_among(load.source, sources) }
  claim if are_apart(sources) { are_from_apart(result.loads) }

  // No other source is brought in while the chosen ones have everything between them.
  claim if chosen_suffice(wanted, sources) {
    result.missing.is_empty() and every load in result.loads { load.source.chosen is not none }
  }

  var unused = worth_using(wanted, sources), loads = List<Load>(), missing = copy wanted
  while unused.find_min_by(source => rank(source, missing)) is some(best) {
    invariant every sku: Code {
      shortfall(missing, unused, sku) == shortfall(wanted, sources, sku)
    }

    invariant every source in unused { is_among(source, sources) }
    invariant every load in loads { not load.items.is_empty() and is_among(load.source, sources) }
    invariant if are_apart(sources) {
      are_apart(unused) and are_from_apart(loads) and every load in loads {
        every source in unused { load.source.differs_from(source) }
      }
    }

    source = unused.remove(best)
    items = common_part(missing, source.stock)
    missing = without(missing, items)
    if not items.is_empty() { loads.push(Load { source, items }) }
  }

  prove every sku: Code { chosen_stock(sources, sku) <= total_stock(sources, sku) }
  prove if chosen_suffice(wanted, sources) {
    every sku, _ in missing { units_of(missing, sku) == 0 }
  }

  Split { loads, missing }
}

pub spec fn is_among(source: Source, sources: [Source]) -> Bool {
  any other in sources { identical(other, source) }
}

pub spec fn Source.offers(self, service: Service) -> Bool {
  @warehouse == service.warehouse and @kind == service.kind
}

pub spec fn Source.differs_from(self, other: Source) -> Bool {
  @warehouse != other.warehouse or @kind != other.kind
}

pub spec fn are_apart(sources: [Source]) -> Bool {
  every j in 0..sources.size {
    every i in 0..j { sources[i].differs_from(sources[j]) }
  }
}

pub spec fn are_from_apart(loads: [Load]) -> Bool {
  every j in 0..loads.size {
    every i in 0..j { loads[i].source.differs_from(loads[j].source) }
  }
}

spec fn shortfall(wanted: Items, sources: [Source], sku: Code) -> Int {
  max(0, units_of(wanted, sku) - total_stock(sources, sku))
}

// The lowest goes first. A tie goes to a source that the shopper has chosen a delivery for, and
// then to the earlier one.
fn rank(source: Source, missing: Items) -> (Int, Bool) {
  var units = 0
  for sku, in_stock in source.stock { units += min(in_stock, units_of(missing, sku)) }
  (-units, source.chosen is none)
}

// Another source would reopen the delivery step, so it's only worth using if it has something that
// the chosen ones are short of.
fn worth_using(wanted: Items, sources: [Source]) -> List<Source> {
  claim every sku: Code {
    shortfall(wanted, result, sku) == shortfall(wanted, sources, sku)
  }

  claim every source in result { is_among(source, sources) }
  claim if are_apart(sources) { are_apart(result) }

  claim if chosen_suffice(wanted, sources) {
    every source in result { source.chosen is not none }
  }

  var short = copy wanted
  for at, source in sources {
    invariant every sku: Code {
      units_of(short, sku) == max(0, units_of(wanted, sku) - chosen_stock(sources[..at], sku))
    }

    if source.chosen is not none { short = without(short, source.stock) }
  }

  prove if chosen_suffice(wanted, sources) {
    every sku: Code { units_of(short, sku) == 0 }
  }

  var useful = List<Source>()
  for at, source in sources {
    invariant every sku: Code {
      chosen_stock(sources[..at], sku)
        <= total_stock(useful, sku)
        <= total_stock(sources[..at], sku)
    }

    invariant every sku: Code {
      if short.has(sku) { total_stock(useful, sku) == total_stock(sources[..at], sku) }
    }

    invariant every kept in useful { is_among(kept, sources[..at]) }
    invariant if are_apart(sources) { are_apart(useful) }
    invariant if chosen_suffice(wanted, sources) {
      every kept in useful { kept.chosen is not none }
    }

    if source.chosen is not none or not common_part(short, source.stock).is_empty() {
      useful.push(source)
    }
  }

  useful
}

spec fn total_stock(sources: [Source], sku: Code) -> Int {
  sources.sum(source => units_of(source.stock, sku))
}

pub spec fn chosen_suffice(wanted: Items, sources: [Source]) -> Bool {
  every sku: Code { units_of(wanted, sku) <= chosen_stock(sources, sku) }
}

pub spec fn chosen_stock(sources: [Source], sku: Code) -> Int {
  sources.sum(source => if source.chosen is none { 0 } else { units_of(source.stock, sku) })
}

fn common_part(items: Items, others: Items) -> Items {
  claim every sku: Code {
    units_of(result, sku) == min(units_of(items, sku), units_of(others, sku))
  }

  claim every sku, _ in result { units_of(items, sku) > 0 }

  var common: Items = Map()
  for sku, quantity in items {
    if others.get(sku) is some(other) { common[sku] = min(quantity, other) }
  }

  common
}

fn without(items: Items, taken: Items) -> Items {
  claim every sku: Code {
    units_of(result, sku) == max(0, units_of(items, sku) - units_of(taken, sku))
  }

  var left: Items = Map()
  for sku, quantity in items {
    if Quantity.of(quantity - units_of(taken, sku)) is some(rest) { left[sku] = rest }
  }

  left
}
