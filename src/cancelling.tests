// A shopper or the manager cancels what hasn't been sent.
import server/scenarios { TestClient, wait }
import ./scenes {
  add, answer, cancel, conflict_in, dispatch_mugs, enter, in_taxed_pottery, last_refund, move_to,
  mugs, pay, pick, place_large_order, place_small_order, sign_up, steps_in, stock_of, take_back,
  uses_of_coupon, waiting_at,
}

with scenarios

const north = `{"shipment":"north.parcel"}`

test "she cancels a mug, and then the rest of its shipment with its delivery" {
  in_taxed_pottery((manager, ann) => {
    path = place_large_order(ann)
    placed = ann.get(path)
    expect last_refund(cancel(ann, path, mugs(1))) == (999, 166)
    expect stock_of(manager, "mug", "north") == 1
    expect waiting_at(manager, "north").json_at("items.0.items") == `{"mug":2}`
    expect conflict_in(dispatch_mugs(manager, path, 3)) == "shipment_changed"
    expect conflict_in(cancel(ann, path, mugs(3))) == "too_many_units"

    order = cancel(ann, path, each(copy north, mugs(2)))
    expect last_refund(order) == (3081, 514) and order.text_at("refunds.1.reason") == "cancellation"
    expect order.json_at("shipments.0")
      == `{"id":"north.parcel","status":"cancelled","items":{},"tracking":null,"sent_at":null}`
    expect stock_of(manager, "mug", "north") == 3
    expect waiting_at(manager, "north").int_at("items.size") == 0
    for part in ["quote", "charge"] { expect order.json_at(part) == placed.json_at(part) }

    expect conflict_in(dispatch_mugs(manager, path, 2)) == "not_waiting"
    expect conflict_in(take_back(manager, path, mugs(1))) == "not_sent"
  })
}

test "refunds go by the order as it was placed, and count cancelled and returned units together" {
  in_taxed_pottery((manager, ann) => {
    path = place_large_order(ann)
    enter(manager, "products/mug", `{"name":"Mug","kind":"parcel","price_cents":5000}`)
    enter(manager, "tax-rates/GB", `{"rates":[{"standard_percent":0}]}`)
    expect last_refund(cancel(ann, path, mugs(1))).0 == 999
    expect dispatch_mugs(manager, path, 2).status() == 200
    expect conflict_in(cancel(ann, path, north)) == "not_waiting"

    written_off = `{"shipment":"north.parcel","items":{"mug":1},"restock":false}`
    expect last_refund(take_back(manager, path, mugs(1))).0 == 1000
    expect last_refund(take_back(manager, path, written_off)).0 == 1001
    expect stock_of(manager, "mug", "north") == 2
    expect conflict_in(take_back(manager, path, mugs(1))) == "too_many_units"
    pot = `{"shipment":"south.parcel","items":{"pot":1}}`
    expect conflict_in(take_back(manager, path, pot)) == "not_sent"
  })
}

test "with all else refunded, she has paid for just the delivery that was made" {
  in_taxed_pottery((manager, ann) => {
    path = place_large_order(ann)
    _ = dispatch_mugs(manager, path, 3)
    order = cancel(ann, path)
    expect last_refund(order) == (2480, 413) and order.json_at("refunds.0.items") == `{"pot":1}`
    expect conflict_in(cancel(ann, path)) == "not_waiting"
    expect last_refund(take_back(manager, path, mugs(3))).0 == 3000
    expect last_refund(take_back(manager, path, `{"items":{"book":1}}`)).0 == 1000
    expect uses_of_coupon(manager) == 1
  })
}

test "only its shopper or the manager cancels an order, and only the manager writes stock off" {
  in_taxed_pottery((manager, ann) => {
    path = place_small_order(ann)
    for other in [sign_up("bea"), manager] { expect cancel(other, path).status() == 404 }
    expect cancel(ann, "/manage{path}").status() == 403
    expect cancel(ann, path, `{"restock":false}`).status() == 400

    keyed = ann.with_header("idempotency-key", "one-mug")
    first = cancel(keyed, path, mugs(1))
    expect cancel(keyed, path, mugs(1)).body == first.body and ann.get(path).body == first.body
    expect first.int_at("refunds.size") == 1 and last_refund(first).0 == 960

    expect ann.delete("/me").status() == 204
    wait(1m)
    written_off = `{"shipment":"south.parcel","restock":false}`
    expect last_refund(cancel(manager, "/manage{path}", written_off)).0 == 2400
    expect stock_of(manager, "pot", "south") == 9
  })
}

test "a cancellation that's refused changes nothing" {
  in_taxed_pottery((manager, ann) => {
    own_path = place_large_order(ann)
    enter(manager, "stock/pot/south", `{"units":1000000000}`)
    (client, path) = each((ann, own_path), (manager, "/manage{own_path}"))
    placed = client.get(path)
    for (body, code) in [
      (`{"shipment":"north.bulky"}`, "no_such_shipment"),
      (`{"shipment":"north.parcel","items":{"mug":1,"book":1}}`, "too_many_units"),
      (`{"shipment":"south.parcel","items":{"pot":2}}`, "too_many_units"),
      ("\{}", "too_much_stock"),
    ] {
      expect conflict_in(cancel(client, path, body)) == code
    }

    for body in [
      `{"items":{"mug":1}}`,
      `{"shipment":"north.parcel","items":{}}`,
      `{"shipment":"north.parcel","items":null}`,
      `{"shipment":null}`,
      "",
    ] {
      expect cancel(client, path, body).status() == 400
    }

    expect cancel(client, "{path}0").status() == 404
    expect client.get(path).body == placed.body and stock_of(manager, "mug", "north") == 0
  })
}

test "after 100 refunds, a shopper can cancel only whole shipments" {
  in_taxed_pottery((manager, ann) => {
    enter(manager, "stock/mug/north", `{"units":103}`)
    _ = add(ann, "mug", 103)
    _ = pick(ann, "north.parcel", "express")
    path = pay(ann)
    expect cancel(manager, "/manage{path}", mugs(1)).status() == 200
    for _ in 0..99 { expect cancel(ann, path, mugs(1)).status() == 200 }
    expect conflict_in(cancel(ann, path, mugs(1))) == "too_many_refunds"
    expect conflict_in(cancel(ann, path, mugs(4))) == "too_many_units"

    expect cancel(manager, "/manage{path}", mugs(1)).int_at("refunds.size") == 101
    expect last_refund(cancel(ann, path, each(north, "\{}"))) == (3480, 580)
  })
}

test "cancelling a whole order refunds its charge, and frees its stock and its coupon" {
  in_taxed_pottery((manager, ann) => {
    (path, bea) = (place_small_order(ann), sign_up("bea"))
    _ = add(bea, "mug", 1)
    before = answer(bea, "coupon", `{"code":"hello"}`)
    expect before.text_at("steps.0.status") == "open"
      and before.text_at("coupon_problem") == "used_up"
    anns_checkout = add(ann, "pot", 2)

    order = cancel(ann, path)
    expect order.int_at("refunds.size") == 1 and last_refund(order) == (6360, 1060)
    expect order.json_at("refunds.0.items") == `{"mug":3,"pot":1}`
    expect stock_of(manager, "mug", "north") == 3 and stock_of(manager, "pot", "south") == 10
    expect uses_of_coupon(manager) == 0

    after = bea.get("/checkout")
    expect after.text_at("steps.0.status") == "done" and after.json_at("coupon_problem") == "null"
    expect ann.get("/checkout").body == anns_checkout.body
  })
}

test "a coupon that was deleted gets no use back, even if it's entered again" {
  in_taxed_pottery((manager, ann) => {
    (path, bea) = (place_small_order(ann), sign_up("bea"))
    expect manager.delete("/manage/coupons/hello").status() == 204
    if each(true, false) {
      expect last_refund(cancel(ann, path)).0 == 6360
      expect manager.get("/manage/coupons").int_at("items.size") == 0
      return
    }

    enter(manager, "coupons/hello", `{"discount":{"cents":1000},"max_uses":1}`)
    _ = add(bea, "pot", 1)
    _ = move_to(bea, "GB", "N1 9GU")
    _ = pick(bea, "south.parcel", "post")
    _ = answer(bea, "coupon", `{"code":"hello"}`)
    beas_path = pay(bea)
    expect last_refund(cancel(ann, path)).0 == 6360 and uses_of_coupon(manager) == 1
    expect last_refund(cancel(bea, beas_path)).0 == 1680 and uses_of_coupon(manager) == 0
  })
}

test "a coupon that was edited gets its use back with the last unit, even if that's written off" {
  in_taxed_pottery((manager, ann) => {
    path = place_small_order(ann)
    enter(manager, "coupons/hello", `{"discount":{"cents":5},"max_uses":0}`)
    expect cancel(ann, path, north).status() == 200 and uses_of_coupon(manager) == 1
    expect cancel(manager, "/manage{path}", `{"restock":false}`).status() == 200
    expect uses_of_coupon(manager) == 0
  })
}

test "an order with a download keeps its use, since that can only be returned" {
  in_taxed_pottery((manager, ann) => {
    path = place_large_order(ann)
    expect last_refund(take_back(manager, path, `{"items":{"book":1}}`)).0 == 1000
    expect last_refund(cancel(ann, path)).0 == 6560 and uses_of_coupon(manager) == 1
  })
}
