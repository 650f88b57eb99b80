// The manager takes back goods that were sent, and refunds downloads.
import server/scenarios
import ./scenes {
  add, conflict_in, dispatch_mugs, enter, in_taxed_pottery, last_refund, mugs, pay,
  place_large_order, stock_of, take_back,
}

with scenarios

const one_book = `{"items":{"book":1}}`

test "each return is refunded and restocked, and the shipment looks as before" {
  in_taxed_pottery((manager, ann) => {
    path = place_large_order(ann)
    sent = dispatch_mugs(manager, path, 3)
    expect sent.json_at("refunds") == "[]"
    for units, refund in [(999, 166), (1000, 167), (1001, 167)] {
      expect last_refund(take_back(manager, path, mugs(1))) == refund
      expect stock_of(manager, "mug", "north") == units + 1
    }

    order = ann.get(path)
    expect order.text_at("refunds.0.reason") == "return" and order.is_time_near("refunds.0.at", 0s)
    expect order.json_at("refunds.0.items") == `{"mug":1}`
    for part in ["shipments", "quote", "charge"] {
      expect order.json_at(part) == sent.json_at(part)
    }

    expect conflict_in(take_back(manager, path, mugs(1))) == "too_many_units"
  })
}

test "a download is refunded once, and moves no stock" {
  in_taxed_pottery((manager, ann) => {
    path = place_large_order(ann)
    enter(manager, "products/book", `{"name":"Book","kind":"parcel","price_cents":1}`)
    stock = manager.get("/manage/stock")
    keyed = manager.with_header("idempotency-key", "book")
    for _ in 0..2 {
      expect last_refund(take_back(keyed, path, one_book)) == (1000, 167)
    }

    expect conflict_in(take_back(manager, path, one_book)) == "too_many_units"
    expect manager.get("/manage/stock").body == stock.body
  })
}

test "a free download has a refund of nothing" {
  in_taxed_pottery((manager, ann) => {
    enter(manager, "products/book", `{"name":"Book","kind":"download","price_cents":0}`)
    _ = add(ann, "book", 1)
    expect last_refund(take_back(manager, pay(ann), one_book)) == (0, 0)
  })
}

test "goods go back to their warehouse even if the product has become a download" {
  in_taxed_pottery((manager, ann) => {
    path = place_large_order(ann)
    _ = dispatch_mugs(manager, path, 3)
    enter(manager, "products/mug", `{"name":"Mug","kind":"download","price_cents":1}`)
    expect last_refund(take_back(manager, path, mugs(1))) == (999, 166)
    expect stock_of(manager, "mug", "north") == 1
  })
}

test "a return that's refused changes nothing" {
  in_taxed_pottery((manager, ann) => {
    path = place_large_order(ann)
    sent = dispatch_mugs(manager, path, 3)
    enter(manager, "stock/mug/north", `{"units":1000000000}`)
    for (body, code) in [
      (`{"shipment":"west.parcel","items":{"mug":9}}`, "no_such_shipment"),
      (`{"shipment":"south.parcel","items":{"pot":9}}`, "not_sent"),
      (mugs(4), "too_many_units"),
      (`{"shipment":"north.parcel","items":{"mug":1,"book":1}}`, "too_many_units"),
      (`{"items":{"mug":1}}`, "too_many_units"),
      (mugs(1), "too_much_stock"),
    ] {
      expect conflict_in(take_back(manager, path, body)) == code
    }

    for body in [
      `{"shipment":"north.parcel"}`,
      `{"shipment":"north.parcel","items":{}}`,
      mugs(0),
      `{"shipment":null,"items":{"book":1}}`,
      `{"items":{"book":1},"restock":null}`,
    ] {
      expect take_back(manager, path, body).status() == 400
    }

    expect take_back(ann, path, one_book).status() == 403
    expect take_back(manager, "/orders/unknown", one_book).status() == 404
    expect ann.get(path).body == sent.body

    written_off = `{"shipment":"north.parcel","items":{"mug":1},"restock":false}`
    expect last_refund(take_back(manager, path, written_off)) == (999, 166)
    expect stock_of(manager, "mug", "north") == 1_000_000_000
  })
}
