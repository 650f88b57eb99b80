// The manager counts what's on a shelf, which includes the units that are waiting to be sent.
import server/scenarios { TestClient, kill, start }
import ./scenes {
  add, cancel, conflict_in, count_shelf, dispatch_mugs, enter, in_taxed_pottery, move_to, mugs,
  order_mugs, place_small_order, sign_up, stock_of,
}

with scenarios

// The stock after a count that's accepted.
fn mugs_after_count(manager: TestClient, warehouse: Str, on_shelf: Int) -> Int {
  expect count_shelf(manager, "mug", warehouse, on_shelf).status() == 204
  stock_of(manager, "mug", warehouse)
}

test "mugs that are waiting on the shelf aren't sold again" {
  in_taxed_pottery((manager, ann) => {
    path = order_mugs(ann, 3)
    expect mugs_after_count(manager, "north", 3) == 0
    expect add(sign_up("bea"), "mug", 1).text_at("cart.0.problem") == "out_of_stock"
    expect mugs_after_count(manager, "north", 5) == 2
    expect conflict_in(count_shelf(manager, "mug", "north", 2)) == "too_few_on_shelf"
    expect stock_of(manager, "mug", "north") == 2
    expect mugs_after_count(manager, "south", 4) == 4

    expect cancel(ann, path, mugs(1)).status() == 200
    expect mugs_after_count(manager, "north", 5) == 3
    expect dispatch_mugs(manager, path, 2).status() == 200
    expect mugs_after_count(manager, "north", 3) == 3
  })
}

test "a count leaves out just that product's waiting units, in everyone's orders" {
  in_taxed_pottery((manager, ann) => {
    enter(manager, "stock/mug/north", `{"units":9}`)
    enter(manager, "stock/pot/north", `{"units":0}`)
    _ = place_small_order(ann)
    _ = order_mugs(ann, 1)
    bea = sign_up("bea")
    _ = move_to(bea, "GB", "N1 9GU")
    _ = order_mugs(bea, 2)
    expect bea.delete("/me").status() == 204
    if each(false, true) {
      kill()
      start([])
    }

    expect mugs_after_count(manager, "north", 1_000_000_000) == 1_000_000_000 - 6
    expect count_shelf(manager, "pot", "north", 0).status() == 204

    // `units` is still what's free to sell.
    enter(manager, "stock/mug/north", `{"units":2}`)
    expect stock_of(manager, "mug", "north") == 2
  })
}

test "a count has just one of its two fields, within the same limits" {
  in_taxed_pottery((manager, ann) => {
    for body in [
      `{"units":1,"on_shelf":1}`,
      `{}`,
      `{"units":null,"on_shelf":1}`,
      `{"units":1,"on_shelf":null}`,
      `{"on_shelf":-1}`,
      `{"on_shelf":1000000001}`,
    ] {
      expect manager.put("/manage/stock/mug/north", body).status() == 400
    }

    expect manager.post("/manage/stock/mug/north/receipts", `{"on_shelf":1}`).status() == 400
    expect count_shelf(manager, "cup", "north", 1).status() == 404
    expect conflict_in(count_shelf(manager, "book", "north", 1)) == "is_download"
    expect count_shelf(ann, "mug", "north", 1).status() == 403
    expect stock_of(manager, "mug", "north") == 3
  })
}

test "a count or a receipt is refused for its units before it's refused for a download" {
  in_taxed_pottery((manager, ann) => {
    _ = order_mugs(ann, 3)
    receipts = "/manage/stock/mug/north/receipts"
    expect manager.post(receipts, `{"units":2}`).body == `{"units":2}`
    expect conflict_in(manager.post(receipts, `{"units":999999999}`)) == "too_much_stock"

    enter(manager, "products/mug", `{"name":"Mug","kind":"download","price_cents":1000}`)
    expect conflict_in(count_shelf(manager, "mug", "north", 2)) == "too_few_on_shelf"
    expect conflict_in(manager.post(receipts, `{"units":999999999}`)) == "too_much_stock"
    expect conflict_in(count_shelf(manager, "mug", "north", 3)) == "is_download"
    expect conflict_in(manager.post(receipts, `{"units":1}`)) == "is_download"
    expect stock_of(manager, "mug", "north") == 2
  })
}
