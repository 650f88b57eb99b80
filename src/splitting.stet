// Splits goods among the warehouses that can send them.
import ./catalog { Code, Items, units_of }
import ./checkout { Holds }
import ./items { common_part, is_within, minus_or_zero, topped_up }
import ./promises { is_all_held, units_held }
import ./quote { Shipment, units_shipped }
import ./zones { Service, ShippedKind, shipment_id }

// A warehouse, as the sender of one kind of goods to one zone. Each makes at most one shipment.
pub data Source {
  warehouse: Code,
  kind: ShippedKind,
  stock: Items,  // What it has of the cart's goods of that kind, up to what the cart wants.
  services: List<Service>,
  chosen: Service?,  // The one that the shopper picked, if it's still offered.
}

// What one source would send. `quote.Shipment` says what becomes of it.
pub data Load { source: Source, items: Items }

pub data Split { loads: List<Load>, missing: Items }

fn Source.id(self) -> Text { shipment_id(@warehouse, @kind) }
pub fn Load.id(self) -> Text { @source.id() }

// What it costs to send this load by a service, before tax.
pub fn Load.cost_by(self, service: Service) -> Int {
  service.base_cents + service.per_unit_cents * @items.values().sum()
}

// Keeps the `agreed` shipments, which are her pinned ones, if they can all still be sent. Otherwise
// her held goods stay where they are, and the rest are split around them.
pub fn split(wanted: Items, sources: [Source], agreed: [Shipment], holds: Holds) -> Split {
  // Each unit is in exactly one load, or else reported as missing.
  claim every sku: Code {
    units_loaded(result.loads, sku) + units_of(result.missing, sku) == units_of(wanted, sku)
  }

  // Nothing is missing that the sources have between them.
  claim every sku: Code {
    units_of(result.missing, sku) == shortfall(wanted, sources, sku)
  }

  // No load has more than its source holds.
  claim every load in result.loads {
    every sku: Code {
      units_of(load.items, sku) <= units_of(load.source.stock, sku)
    }
  }

  // Each load has something, and is from one of the sources. No source is used twice.
  claim every load in result.loads { not load.items.is_empty() and is_among(load.source, sources) }
  claim if are_apart(sources) { are_from_apart(result.loads) }

  // No other source is brought in while the chosen ones have everything between them.
  claim if chosen_suffice(wanted, sources) {
    result.missing.is_empty() and every load in result.loads { load.source.chosen is not none }
  }

  claim if are_apart(sources) and can_repeat(agreed, wanted, sources) {
    repeats(result.loads, agreed)
  }

  claim result.keeps_holds(sources, holds)
    or (repeats(result.loads, agreed)
      and result.missing.is_empty()
      and every load in result.loads { load.source.chosen is not none })

  if agreed_loads(wanted, sources, agreed) is some(kept) {
    return Split { loads: kept, missing: Map() }
  }

  useful = worth_using(wanted, sources)
  held = held_part(wanted, useful, holds)
  whole = filled(held)
  prove every sku: Code { chosen_stock(sources, sku) <= total_stock(sources, sku) }
  prove if chosen_suffice(wanted, sources) {
    every sku, _ in whole.missing { units_of(whole.missing, sku) == 0 }
  }

  prove every source in useful { whole.keeps_hold(source, holds) }
  whole
}

// Gives each source a load, which has just the goods that stay held there, and so may be empty.
fn held_part(wanted: Items, sources: [Source], holds: Holds) -> Split {
  claim result.loads.size == sources.size
  claim every i, load in result.loads { identical(load.source, sources[i]) and load.fits() }
  claim every sku: Code {
    units_loaded(result.loads, sku) + units_of(result.missing, sku) == units_of(wanted, sku)
  }

  claim every sku: Code {
    units_loaded(result.loads, sku) + spare_stock(result.loads, sku) == total_stock(sources, sku)
  }

  claim every source in sources { result.keeps_hold(source, holds) }

  var loads = sources.map(source => Load { source, items: Map() }), missing = copy wanted
  by_id = List.filled_by(sources.size, at => at).sorted_by(at => sources[at].id())
  for done, at in by_id {
    invariant loads.size == sources.size
    invariant every i, load in loads { identical(load.source, sources[i]) and load.fits() }
    invariant every j in done..by_id.size { loads[by_id[j]].items.is_empty() }
    invariant every sku: Code {
      units_loaded(loads, sku) + units_of(missing, sku) == units_of(wanted, sku)
    }

    invariant every load in loads {
      every sku: Code { units_of(load.items, sku) <= load.source.holding(holds, sku) }
    }

    // A load is short of what it holds only if the cart had run out by its turn.
    invariant every i in 0..done {
      every sku: Code {
        if units_of(loads[by_id[i]].items, sku) < sources[by_id[i]].holding(holds, sku) {
          not missing.has(sku)
            and every j in i + 1..by_id.size { not loads[by_id[j]].items.has(sku) }
        }
      }
    }

    source = sources[at]
    if source.chosen is not none and holds.get(source.id()) is some(held) {
      items = common_part(common_part(missing, source.stock), held)
      missing = minus_or_zero(missing, items)
      loads[at].items = items
    }
  }

  Split { loads, missing }
}

// Adds what's missing to the load whose source can send the most of it, and then to the best of the
// rest. That makes few shipments, though not always the fewest. Loads that stay empty are dropped.
fn filled(start: Split) -> Split {
  proved require every load in start.loads { load.fits() }
  claim every sku: Code {
    units_loaded(result.loads, sku) + units_of(result.missing, sku)
      == units_loaded(start.loads, sku) + units_of(start.missing, sku)
  }

  claim every sku: Code {
    units_of(result.missing, sku)
      == max(0, units_of(start.missing, sku) - spare_stock(start.loads, sku))
  }

  claim every load in result.loads {
    not load.items.is_empty()
      and load.fits()
      and any first in start.loads { load.grows_from(first, start.missing) }
  }

  claim every first in start.loads {
    first.items.is_empty() or any load in result.loads { load.grows_from(first, start.missing) }
  }

  claim if are_from_apart(start.loads) { are_from_apart(result.loads) }

  var unused = copy start.loads, loads = List<Load>(), missing = copy start.missing
  while unused.find_min_by(load => rank(load, missing)) is some(best) {
    invariant every sku: Code {
      units_loaded(loads, sku) + units_loaded(unused, sku) + units_of(missing, sku)
        == units_loaded(start.loads, sku) + units_of(start.missing, sku)
    }

    invariant every sku: Code {
      max(0, units_of(missing, sku) - spare_stock(unused, sku))
        == max(0, units_of(start.missing, sku) - spare_stock(start.loads, sku))
    }

    invariant every sku: Code { units_of(missing, sku) <= units_of(start.missing, sku) }

    // Each load comes from one that was given, which is then no longer among the unused.
    invariant every load in unused {
      any first in start.loads { identical(load, first) }
    }

    // Topping a load up takes nothing out of it, which is why held goods stay.
    invariant every load in loads {
      not load.items.is_empty()
        and load.fits()
        and any first in start.loads { load.grows_from(first, start.missing) }
    }

    invariant every first in start.loads {
      first.items.is_empty()
        or (any load in unused { identical(load, first) })
        or any load in loads { load.grows_from(first, start.missing) }
    }

    invariant if are_from_apart(start.loads) {
      are_from_apart(unused) and are_from_apart(loads) and every load in loads {
        every other in unused { load.source.differs_from(other.source) }
      }
    }

    spec first = unused[best]
    Load { source, items: held } = unused.remove(best)
    load = Load { items: topped_up(held, missing, source.stock), source }
    prove load.grows_from(first, start.missing)
    prove every sku, _ in held { units_of(load.items, sku) > 0 }
    prove held.is_empty() or not load.items.is_empty()
    missing = minus_or_zero(missing, minus_or_zero(load.items, held))
    if not load.items.is_empty() { loads.push(load) }
  }

  Split { loads, missing }
}

// How many units of a product are held at this source, and can be sent from it.
pub spec fn Source.holding(self, holds: Holds, sku: Code) -> Int {
  if @chosen is none {
    0
  } else {
    min(units_held(holds, shipment_id(@warehouse, @kind), sku), units_of(@stock, sku))
  }
}

pub spec fn Split.keeps_holds(self, sources: [Source], holds: Holds) -> Bool {
  opaque
  every source in sources { @keeps_hold(source, holds) }
}

pub spec fn Split.keeps_hold(self, source: Source, holds: Holds) -> Bool {
  every sku: Code {
    units = source.holding(holds, sku)
    units == 0
      or (any load in @loads {
        identical(load.source, source) and units_of(load.items, sku) >= units
      })
      or is_all_held(sku, shipment_id(source.warehouse, source.kind), @loads, @missing, holds)
  }
}

spec fn Load.fits(self) -> Bool {
  every sku: Code { units_of(@items, sku) <= units_of(@source.stock, sku) }
}

// It has all of the first one's goods, and no others but some of the extra ones.
spec fn Load.grows_from(self, first: Load, extra: Items) -> Bool {
  identical(@source, first.source) and every sku: Code {
    0 <= units_of(@items, sku) - units_of(first.items, sku) <= units_of(extra, sku)
  }
}

pub spec fn units_loaded(loads: [Load], sku: Code) -> Int {
  loads.sum(load => units_of(load.items, sku))
}

spec fn spare_stock(loads: [Load], sku: Code) -> Int {
  loads.sum(load => max(0, units_of(load.source.stock, sku) - units_of(load.items, sku)))
}

// Returns none unless these shipments have just what's wanted, and each one's source is still
// chosen and still has its items.
fn agreed_loads(wanted: Items, sources: [Source], agreed: [Shipment]) -> List<Load>? {
  claim if are_apart(sources) and can_repeat(agreed, wanted, sources) { result is not none }
  claim if result is some(loads) { repeats(loads, agreed) }
  claim if result is some(loads) and are_apart(sources) { are_from_apart(loads) }
  claim if result is some(loads) {
    every load in loads {
      is_among(load.source, sources) and load.source.can_send(load.items)
    }
  }

  claim if result is some(loads) {
    every sku: Code {
      units_loaded(loads, sku) == units_of(wanted, sku) <= total_stock(sources, sku)
    }
  }

  var unused: List<Source> = copy sources, loads = List<Load>(), missing = copy wanted
  for at, shipment in agreed {
    invariant loads.size == at and every i in 0..at { loads[i].is_for(agreed[i]) }
    invariant every sku: Code {
      units_loaded(loads, sku) + units_of(missing, sku) == units_of(wanted, sku)
    }

    invariant every sku: Code {
      units_of(wanted, sku) - units_of(missing, sku) == units_shipped(agreed[..at], sku)
    }

    invariant every sku: Code {
      units_of(wanted, sku) - units_of(missing, sku) + total_stock(unused, sku)
        <= total_stock(sources, sku)
    }

    invariant every source in unused { is_among(source, sources) }
    invariant every load in loads {
      is_among(load.source, sources) and load.source.can_send(load.items)
    }

    invariant if are_apart(sources) {
      are_apart(unused) and are_from_apart(loads) and every load in loads {
        every source in unused { load.source.differs_from(source) }
      }
    }

    invariant if are_apart(sources) and can_repeat(agreed, wanted, sources) {
      every j in at..agreed.size {
        any source in unused {
          source.is_for(agreed[j]) and source.can_send(agreed[j].items)
        }
      }
    }

    source = unused.remove(try unused.find_where(each => each.is_for(shipment)))
    if not (source.can_send(shipment.items) and is_within(shipment.items, missing)) { return none }
    missing = minus_or_zero(missing, shipment.items)
    loads.push(Load { source, items: shipment.items })
  }

  prove if can_repeat(agreed, wanted, sources) {
    every sku, _ in missing { units_of(missing, sku) == 0 }
  }

  if missing.is_empty() { loads } else { none }
}

pub fn Source.is_for(self, shipment: Shipment) -> Bool {
  @warehouse == shipment.warehouse and @kind == shipment.kind
}

pub fn Source.can_send(self, items: Items) -> Bool {
  @chosen is not none and not items.is_empty() and is_within(items, @stock)
}

pub spec fn Load.is_for(self, shipment: Shipment) -> Bool {
  @source.warehouse == shipment.warehouse
    and @source.kind == shipment.kind
    and identical(@items, shipment.items)
}

pub spec fn repeats(loads: [Load], agreed: [Shipment]) -> Bool {
  loads.size == agreed.size and every i in 0..agreed.size { loads[i].is_for(agreed[i]) }
}

pub spec fn can_repeat(agreed: [Shipment], wanted: Items, sources: [Source]) -> Bool {
  opaque
  (every sku: Code { units_shipped(agreed, sku) == units_of(wanted, sku) })
    and (every j in 0..agreed.size {
      every i in 0..j {
        agreed[i].warehouse != agreed[j].warehouse or agreed[i].kind != agreed[j].kind
      }
    })
    and every shipment in agreed {
      any source in sources { source.is_for(shipment) and source.can_send(shipment.items) }
    }
}

pub spec fn is_among(source: Source, sources: [Source]) -> Bool {
  any other in sources { identical(other, source) }
}

pub spec fn Source.offers(self, service: Service) -> Bool {
  @warehouse == service.warehouse and @kind == service.kind
}

pub spec fn Source.differs_from(self, other: Source) -> Bool {
  @warehouse != other.warehouse or @kind != other.kind
}

pub spec fn are_apart(sources: [Source]) -> Bool {
  every j in 0..sources.size {
    every i in 0..j { sources[i].differs_from(sources[j]) }
  }
}

pub spec fn are_from_apart(loads: [Load]) -> Bool {
  every j in 0..loads.size {
    every i in 0..j { loads[i].source.differs_from(loads[j].source) }
  }
}

spec fn shortfall(wanted: Items, sources: [Source], sku: Code) -> Int {
  max(0, units_of(wanted, sku) - total_stock(sources, sku))
}

// The lowest goes first. A tie goes to a source that the shopper has chosen a delivery for, and
// then to the earlier one.
fn rank(load: Load, missing: Items) -> (Int, Bool) {
  var units = 0
  for sku, in_stock in load.source.stock {
    if missing.get(sku) is some(wanted) {
      units += min(in_stock - units_of(load.items, sku), wanted)
    }
  }

  (-units, load.source.chosen is none)
}

// Another source would reopen the delivery step, so it's only worth using if it has something that
// the chosen ones are short of.
fn worth_using(wanted: Items, sources: [Source]) -> List<Source> {
  claim every sku: Code {
    shortfall(wanted, result, sku) == shortfall(wanted, sources, sku)
  }

  claim every source in result { is_among(source, sources) }
  claim every source in sources { source.chosen is none or is_among(source, result) }
  claim if are_apart(sources) { are_apart(result) }

  claim if chosen_suffice(wanted, sources) {
    every source in result { source.chosen is not none }
  }

  var short = copy wanted
  for at, source in sources {
    invariant every sku: Code {
      units_of(short, sku) == max(0, units_of(wanted, sku) - chosen_stock(sources[..at], sku))
    }

    if source.chosen is not none { short = minus_or_zero(short, source.stock) }
  }

  prove if chosen_suffice(wanted, sources) {
    every sku: Code { units_of(short, sku) == 0 }
  }

  var useful = List<Source>()
  for at, source in sources {
    invariant every sku: Code {
      chosen_stock(sources[..at], sku)
        <= total_stock(useful, sku)
        <= total_stock(sources[..at], sku)
    }

    invariant every sku: Code {
      if short.has(sku) { total_stock(useful, sku) == total_stock(sources[..at], sku) }
    }

    invariant every kept in useful { is_among(kept, sources[..at]) }
    invariant every given in sources[..at] { given.chosen is none or is_among(given, useful) }
    invariant if are_apart(sources) { are_apart(useful) }
    invariant if chosen_suffice(wanted, sources) {
      every kept in useful { kept.chosen is not none }
    }

    if source.chosen is not none or not common_part(short, source.stock).is_empty() {
      useful.push(source)
    }
  }

  useful
}

spec fn total_stock(sources: [Source], sku: Code) -> Int {
  sources.sum(source => units_of(source.stock, sku))
}

pub spec fn chosen_suffice(wanted: Items, sources: [Source]) -> Bool {
  every sku: Code { units_of(wanted, sku) <= chosen_stock(sources, sku) }
}

pub spec fn chosen_stock(sources: [Source], sku: Code) -> Int {
  sources.sum(source => if source.chosen is none { 0 } else { units_of(source.stock, sku) })
}
