// Splits goods among the warehouses that can send them.
import ./catalog { Code, Items, Quantity, units_of }
import ./quote { Shipment }
import ./zones { Service, ShippedKind, shipment_id }

// A warehouse, as the sender of one kind of goods to one zone. Each makes at most one shipment.
pub data Source {
  warehouse: Code,
  kind: ShippedKind,
  stock: Items,  // What it has of the cart's goods of that kind, up to what the cart wants.
  services: List<Service>,
  chosen: Service?,  // The one that the shopper picked, if it's still offered.
}

pub data Load { source: Source, items: Items }
pub data Split { loads: List<Load>, missing: Items }

pub fn Load.id(self) -> Text { shipment_id(@source.warehouse, @source.kind) }

// What it costs to send this load by a service, before tax.
pub fn Load.cost_by(self, service: Service) -> Int {
  service.base_cents + service.per_unit_cents * @items.values().sum()
}

// Keeps the shipments that she has agreed to, if they can all still be sent. Otherwise it takes
// from the source that can send the most, and then from the best of the rest. That makes few
// shipments, though not always the fewest.
pub fn split(wanted: Items, sources: [Source], agreed: [Shipment]) -> Split {
  // Each unit is in exactly one load, or else reported as missing.
  claim every sku: Code {
    result.loads.sum(load => units_of(load.items, sku)) + units_of(result.missing, sku)
      == units_of(wanted, sku)
  }

  // Nothing is missing that the sources have between them.
  claim every sku: Code {
    units_of(result.missing, sku) == shortfall(wanted, sources, sku)
  }

  // No load has more than its source holds.
  claim every load in result.loads {
    every sku: Code {
      units_of(load.items, sku) <= units_of(load.source.stock, sku)
    }
  }

  // Each load has something, and is from one of the sources. No source is used twice.
  claim every load in result.loads { not load.items.is_empty() and is_among(load.source, sources) }
  claim if are_apart(sources) { are_from_apart(result.loads) }

  // No other source is brought in while the chosen ones have everything between them.
  claim if chosen_suffice(wanted, sources) {
    result.missing.is_empty() and every load in result.loads { load.source.chosen is not none }
  }

  claim if are_apart(sources) and can_repeat(agreed, wanted, sources) {
    repeats(result.loads, agreed)
  }

  if agreed_loads(wanted, sources, agreed) is some(kept) {
    return Split { loads: kept, missing: Map() }
  }

  var unused = worth_using(wanted, sources), loads = List<Load>(), missing = copy wanted
  while unused.find_min_by(source => rank(source, missing)) is some(best) {
    invariant every sku: Code {
      shortfall(missing, unused, sku) == shortfall(wanted, sources, sku)
    }

    // Each load comes from a source that was given, which is then no longer among the unused.
    invariant every source in unused { is_among(source, sources) }
    invariant every load in loads { not load.items.is_empty() and is_among(load.source, sources) }
    invariant if are_apart(sources) {
      are_apart(unused) and are_from_apart(loads) and every load in loads {
        every source in unused { load.source.differs_from(source) }
      }
    }

    source = unused.remove(best)
    items = common_part(missing, source.stock)
    missing = without(missing, items)
    if not items.is_empty() { loads.push(Load { source, items }) }
  }

  prove every sku: Code { chosen_stock(sources, sku) <= total_stock(sources, sku) }
  prove if chosen_suffice(wanted, sources) {
    every sku, _ in missing { units_of(missing, sku) == 0 }
  }

  Split { loads, missing }
}

// Returns none unless these shipments have just what's wanted, and each one's source is still
// chosen and still has its items.
fn agreed_loads(wanted: Items, sources: [Source], agreed: [Shipment]) -> List<Load>? {
  claim if are_apart(sources) and can_repeat(agreed, wanted, sources) { result is not none }
  claim if result is some(loads) { repeats(loads, agreed) }
  claim if result is some(loads) and are_apart(sources) { are_from_apart(loads) }
  claim if result is some(loads) {
    every load in loads {
      is_among(load.source, sources) and load.source.can_send(load.items)
    }
  }

  claim if result is some(loads) {
    every sku: Code {
      loads.sum(load => units_of(load.items, sku))
        == units_of(wanted, sku)
        <= total_stock(sources, sku)
    }
  }

  var unused: List<Source> = copy sources, loads = List<Load>(), missing = copy wanted
  for at, shipment in agreed {
    invariant loads.size == at and every i in 0..at { loads[i].is_for(agreed[i]) }
    invariant every sku: Code {
      loads.sum(load => units_of(load.items, sku)) + units_of(missing, sku) == units_of(wanted, sku)
    }

    invariant every sku: Code {
      units_of(wanted, sku) - units_of(missing, sku) == units_in(agreed[..at], sku)
    }

    invariant every sku: Code {
      units_of(wanted, sku) - units_of(missing, sku) + total_stock(unused, sku)
        <= total_stock(sources, sku)
    }

    invariant every source in unused { is_among(source, sources) }
    invariant every load in loads {
      is_among(load.source, sources) and load.source.can_send(load.items)
    }

    invariant if are_apart(sources) {
      are_apart(unused) and are_from_apart(loads) and every load in loads {
        every source in unused { load.source.differs_from(source) }
      }
    }

    invariant if are_apart(sources) and can_repeat(agreed, wanted, sources) {
      every j in at..agreed.size {
        any source in unused {
          source.is_for(agreed[j]) and source.can_send(agreed[j].items)
        }
      }
    }

    source = unused.remove(try unused.find_where(each => each.is_for(shipment)))
    if not (source.can_send(shipment.items) and is_within(shipment.items, missing)) { return none }
    missing = without(missing, shipment.items)
    loads.push(Load { source, items: shipment.items })
  }

  prove if can_repeat(agreed, wanted, sources) {
    every sku, _ in missing { units_of(missing, sku) == 0 }
  }

  if missing.is_empty() { loads } else { none }
}

pub fn Source.is_for(self, shipment: Shipment) -> Bool {
  @warehouse == shipment.warehouse and @kind == shipment.kind
}

pub fn Source.can_send(self, items: Items) -> Bool {
  @chosen is not none and not items.is_empty() and is_within(items, @stock)
}

pub spec fn Load.is_for(self, shipment: Shipment) -> Bool {
  @source.warehouse == shipment.warehouse
    and @source.kind == shipment.kind
    and identical(@items, shipment.items)
}

pub spec fn repeats(loads: [Load], agreed: [Shipment]) -> Bool {
  loads.size == agreed.size and every i in 0..agreed.size { loads[i].is_for(agreed[i]) }
}

pub spec fn can_repeat(agreed: [Shipment], wanted: Items, sources: [Source]) -> Bool {
  opaque
  (every sku: Code { units_in(agreed, sku) == units_of(wanted, sku) })
    and (every j in 0..agreed.size {
      every i in 0..j {
        agreed[i].warehouse != agreed[j].warehouse or agreed[i].kind != agreed[j].kind
      }
    })
    and every shipment in agreed {
      any source in sources { source.is_for(shipment) and source.can_send(shipment.items) }
    }
}

pub spec fn units_in(shipments: [Shipment], sku: Code) -> Int {
  shipments.sum(shipment => units_of(shipment.items, sku))
}

pub spec fn is_among(source: Source, sources: [Source]) -> Bool {
  any other in sources { identical(other, source) }
}

pub spec fn Source.offers(self, service: Service) -> Bool {
  @warehouse == service.warehouse and @kind == service.kind
}

pub spec fn Source.differs_from(self, other: Source) -> Bool {
  @warehouse != other.warehouse or @kind != other.kind
}

pub spec fn are_apart(sources: [Source]) -> Bool {
  every j in 0..sources.size {
    every i in 0..j { sources[i].differs_from(sources[j]) }
  }
}

pub spec fn are_from_apart(loads: [Load]) -> Bool {
  every j in 0..loads.size {
    every i in 0..j { loads[i].source.differs_from(loads[j].source) }
  }
}

spec fn shortfall(wanted: Items, sources: [Source], sku: Code) -> Int {
  max(0, units_of(wanted, sku) - total_stock(sources, sku))
}

// The lowest goes first. A tie goes to a source that the shopper has chosen a delivery for, and
// then to the earlier one.
fn rank(source: Source, missing: Items) -> (Int, Bool) {
  var units = 0
  for sku, in_stock in source.stock { units += min(in_stock, units_of(missing, sku)) }
  (-units, source.chosen is none)
}

// Another source would reopen the delivery step, so it's only worth using if it has something that
// the chosen ones are short of.
fn worth_using(wanted: Items, sources: [Source]) -> List<Source> {
  claim every sku: Code {
    shortfall(wanted, result, sku) == shortfall(wanted, sources, sku)
  }

  claim every source in result { is_among(source, sources) }
  claim if are_apart(sources) { are_apart(result) }

  claim if chosen_suffice(wanted, sources) {
    every source in result { source.chosen is not none }
  }

  var short = copy wanted
  for at, source in sources {
    invariant every sku: Code {
      units_of(short, sku) == max(0, units_of(wanted, sku) - chosen_stock(sources[..at], sku))
    }

    if source.chosen is not none { short = without(short, source.stock) }
  }

  prove if chosen_suffice(wanted, sources) {
    every sku: Code { units_of(short, sku) == 0 }
  }

  var useful = List<Source>()
  for at, source in sources {
    invariant every sku: Code {
      chosen_stock(sources[..at], sku)
        <= total_stock(useful, sku)
        <= total_stock(sources[..at], sku)
    }

    invariant every sku: Code {
      if short.has(sku) { total_stock(useful, sku) == total_stock(sources[..at], sku) }
    }

    invariant every kept in useful { is_among(kept, sources[..at]) }
    invariant if are_apart(sources) { are_apart(useful) }
    invariant if chosen_suffice(wanted, sources) {
      every kept in useful { kept.chosen is not none }
    }

    if source.chosen is not none or not common_part(short, source.stock).is_empty() {
      useful.push(source)
    }
  }

  useful
}

spec fn total_stock(sources: [Source], sku: Code) -> Int {
  sources.sum(source => units_of(source.stock, sku))
}

pub spec fn chosen_suffice(wanted: Items, sources: [Source]) -> Bool {
  every sku: Code { units_of(wanted, sku) <= chosen_stock(sources, sku) }
}

pub spec fn chosen_stock(sources: [Source], sku: Code) -> Int {
  sources.sum(source => if source.chosen is none { 0 } else { units_of(source.stock, sku) })
}

fn is_within(items: Items, others: Items) -> Bool {
  claim result == every sku: Code { units_of(items, sku) <= units_of(others, sku) }

  items.all((sku, quantity) => quantity <= units_of(others, sku))
}

fn common_part(items: Items, others: Items) -> Items {
  claim every sku: Code {
    units_of(result, sku) == min(units_of(items, sku), units_of(others, sku))
  }

  claim every sku, _ in result { units_of(items, sku) > 0 }

  var common: Items = Map()
  for sku, quantity in items {
    if others.get(sku) is some(other) { common[sku] = min(quantity, other) }
  }

  common
}

fn without(items: Items, taken: Items) -> Items {
  claim every sku: Code {
    units_of(result, sku) == max(0, units_of(items, sku) - units_of(taken, sku))
  }

  var left: Items = Map()
  for sku, quantity in items {
    if Quantity.of(quantity - units_of(taken, sku)) is some(rest) { left[sku] = rest }
  }

  left
}
