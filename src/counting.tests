// The manager counts what's on a shelf, which includes the units that are waiting to be sent.
import server/scenarios { TestClient }
import ./scenes {
  add, cancel, conflict_in, count_shelf, dispatch_mugs, in_taxed_pottery, pay, pick, sign_up,
  stock_of,
}

with scenarios

fn order_mugs(shopper: TestClient, mugs: Int) -> Text {
  _ = add(shopper, "mug", mugs)
  _ = pick(shopper, "north.parcel", "express")
  pay(shopper)
}

// The stock after a count that's accepted.
fn mugs_after_count(manager: TestClient, warehouse: Str, on_shelf: Int) -> Int {
  expect count_shelf(manager, "mug", warehouse, on_shelf).status() == 204
  stock_of(manager, "mug", warehouse)
}

test "mugs that are waiting on the shelf aren't sold again" {
  in_taxed_pottery((manager, ann) => {
    path = order_mugs(ann, 3)
    expect mugs_after_count(manager, "north", 3) == 0
    expect add(sign_up("bea"), "mug", 1).text_at("cart.0.problem") == "out_of_stock"
    expect mugs_after_count(manager, "north", 5) == 2
    expect conflict_in(count_shelf(manager, "mug", "north", 2)) == "too_few_on_shelf"
    expect stock_of(manager, "mug", "north") == 2
    expect mugs_after_count(manager, "south", 4) == 4

    expect cancel(ann, path, `{"shipment":"north.parcel","items":{"mug":1}}`).status() == 200
    expect mugs_after_count(manager, "north", 5) == 3
    expect dispatch_mugs(manager, path, 2).status() == 200
    expect mugs_after_count(manager, "north", 3) == 3
  })
}
