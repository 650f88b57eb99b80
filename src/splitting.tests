fn items_of(mugs: Int, pots: Int) -> Items {
  var items: Items = Map()
  if mugs > 0 { items["mug"] = mugs }
  if pots > 0 { items["pot"] = pots }
  items
}

fn source_of(warehouse: Code, mugs: Int, pots: Int, is_chosen: Bool = false) -> Source {
  post = Service { warehouse, kind: :parcel, method: "post", days: 3, base_cents: 400 }
  chosen: Service? = if is_chosen { post } else { none }
  Source { warehouse, kind: :parcel, stock: items_of(mugs, pots), services: [post], chosen }
}

// Each load's warehouse, mugs and pots.
fn loads_for(mugs: Int, pots: Int, sources: [Source]) -> List<Text> {
  split(items_of(mugs, pots), sources, []).loads.map(load => {
    "{load.source.warehouse} {units_of(load.items, "mug")} {units_of(load.items, "pot")}"
  })
}

test "one warehouse that has everything beats an earlier one that has some" {
  expect loads_for(2, 1, [source_of("north", 2, 0), source_of("south", 2, 1)]) == ["south 2 1"]
}

test "a line is divided when no warehouse has all of it" {
  sources = [source_of("north", 2, 0), source_of("south", 3, 0)]
  expect loads_for(5, 0, sources) == ["south 3 0", "north 2 0"]
  expect split(items_of(7, 1), sources, []).missing == items_of(2, 1)
}

test "a tie goes to the chosen warehouse, and then to the first" {
  (north, east) = (source_of("north", 1, 0), source_of("east", 1, 0))
  expect loads_for(1, 0, [north, east]) == ["north 1 0"]
  expect loads_for(1, 0, [north, source_of("east", 1, 0, is_chosen: true)]) == ["east 1 0"]
}

test "chosen warehouses are kept while they can fill the cart" {
  sources = [
    source_of("north", 1, 1),
    source_of("east", 1, 0, is_chosen: true),
    source_of("west", 0, 1, is_chosen: true),
  ]
  expect loads_for(1, 1, sources) == ["east 1 0", "west 0 1"]
}

type Few = Int where 0 <= it <= 4

test "no source is used twice, for nothing, or unchosen when the chosen would do" (
  mugs: Few,
  pots: Few,
  stocks: List<(Few, Few, Bool)>,
) {
  sources =
    List.filled_by(stocks.size, i => source_of("w{i}", stocks[i].0, stocks[i].1, stocks[i].2))
  loads = split(items_of(mugs, pots), sources, []).loads
  expect Set.of(loads.map(load => load.source.warehouse)).size == loads.size
  expect loads.all(load => not load.items.is_empty())

  chosen = stocks.filter(stock => stock.2)
  if chosen.sum(stock => stock.0) >= mugs and chosen.sum(stock => stock.1) >= pots {
    expect loads.all(load => load.source.chosen is not none)
  }
}
