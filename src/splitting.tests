fn items_of(mugs: Int, pots: Int) -> Items {
  var items: Items = Map()
  if mugs > 0 { items["mug"] = mugs }
  if pots > 0 { items["pot"] = pots }
  items
}

fn source_of(warehouse: Code, mugs: Int, pots: Int, is_chosen: Bool = false) -> Source {
  post = Service { warehouse, kind: :parcel, method: "post", days: 3, base_cents: 400 }
  chosen: Service? = if is_chosen { post } else { none }
  Source { warehouse, kind: :parcel, stock: items_of(mugs, pots), services: [post], chosen }
}

// Each load's warehouse, mugs and pots.
fn loads_for(mugs: Int, pots: Int, sources: [Source]) -> List<Text> {
  split(items_of(mugs, pots), sources, [], Map()).loads.map(load => {
    "{load.source.warehouse} {units_of(load.items, "mug")} {units_of(load.items, "pot")}"
  })
}

test "one warehouse that has everything beats an earlier one that has some" {
  expect loads_for(2, 1, [source_of("north", 2, 0), source_of("south", 2, 1)]) == ["south 2 1"]
}

test "a line is divided when no warehouse has all of it" {
  sources = [source_of("north", 2, 0), source_of("south", 3, 0)]
  expect loads_for(5, 0, sources) == ["south 3 0", "north 2 0"]
  expect split(items_of(7, 1), sources, [], Map()).missing == items_of(2, 1)
}

test "a tie goes to the chosen warehouse, and then to the first" {
  (north, east) = (source_of("north", 1, 0), source_of("east", 1, 0))
  expect loads_for(1, 0, [north, east]) == ["north 1 0"]
  expect loads_for(1, 0, [north, source_of("east", 1, 0, is_chosen: true)]) == ["east 1 0"]
}

test "chosen warehouses are kept while they can fill the cart" {
  sources = [
    source_of("north", 1, 1),
    source_of("east", 1, 0, is_chosen: true),
    source_of("west", 0, 1, is_chosen: true),
  ]
  expect loads_for(1, 1, sources) == ["east 1 0", "west 0 1"]
}

type Few = Int where 0 <= it <= 4

test "no source is used twice, for nothing, or unchosen when the chosen would do" (
  mugs: Few,
  pots: Few,
  stocks: List<(Few, Few, Bool)>,
) {
  sources =
    List.filled_by(stocks.size, i => source_of("w{i}", stocks[i].0, stocks[i].1, stocks[i].2))
  loads = split(items_of(mugs, pots), sources, [], Map()).loads
  expect Set.of(loads.map(load => load.source.warehouse)).size == loads.size
  expect loads.all(load => not load.items.is_empty())

  chosen = stocks.filter(stock => stock.2)
  if chosen.sum(stock => stock.0) >= mugs and chosen.sum(stock => stock.1) >= pots {
    expect loads.all(load => load.source.chosen is not none)
  }
}

// Ids sort as text, so "w10.parcel" comes before "w2.parcel", whichever the zone lists first.
test "a lower quantity leaves held units in the order of the shipments' ids" {
  sources = [source_of("w2", 3, 0, is_chosen: true), source_of("w10", 3, 0, is_chosen: true)]
  holds: Holds = Map.of_pairs([("w2.parcel", items_of(3, 0)), ("w10.parcel", items_of(2, 0))])
  loads = split(items_of(3, 0), sources, [], holds).loads
  expect loads.map(load => "{load.id()} {units_of(load.items, "mug")}").sorted()
    == ["w10.parcel 2", "w2.parcel 1"]
}

data Depot { mugs: Few, pots: Few, held_mugs: Few, is_chosen: Bool }
type Depots = List<Depot> where it.size <= 10

fn Split.units_from(self, warehouse: Str, sku: Code) -> Int {
  @loads.filter(load => load.source.warehouse == warehouse).sum(load => units_of(load.items, sku))
}

test "units that aren't held are split as if they and the remaining stock were all there is" (
  mugs: Few,
  more_mugs: Few,
  pots: Few,
  depots: Depots,
) {
  var sources = List<Source>(), spare = List<Source>(), holds: Holds = Map()
  var kept = List<Int>(), left = mugs + more_mugs
  for i, depot in depots {
    units = if depot.is_chosen { min(left, min(depot.held_mugs, depot.mugs)) } else { 0 }
    kept.push(units)
    left -= units
    holds["w{i}.parcel"] = items_of(depot.held_mugs, 0)
    sources.push(source_of("w{i}", depot.mugs, depot.pots, depot.is_chosen))
    spare.push(source_of("w{i}", depot.mugs - units, depot.pots, depot.is_chosen))
  }

  whole = split(items_of(mugs + more_mugs, pots), sources, [], holds)
  rest = split(items_of(left, pots), spare, [], Map())
  for i, units in kept {
    expect whole.units_from("w{i}", "mug") == units + rest.units_from("w{i}", "mug")
    expect whole.units_from("w{i}", "pot") == rest.units_from("w{i}", "pot")
  }
}
