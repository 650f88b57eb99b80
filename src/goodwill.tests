// The manager gives money back as an apology, and the shopper keeps her goods.
import server/scenarios { anonymous, kill, start, wait }
import ./scenes {
  add, cancel, conflict_in, dispatch, dispatch_mugs, enter, give_goodwill, in_taxed_pottery,
  last_refund, last_refund_in_full, mugs, pay, place_large_order, place_small_order, stock_of,
  take_back, uses_of_coupon, waiting_at,
}

with scenarios

test "goodwill adds a refund with no items or tax, and changes nothing else" {
  in_taxed_pottery((manager, ann) => {
    path = place_large_order(ann)
    (sent, checkout) = (dispatch_mugs(manager, path, 3), add(ann, "pot", 2))
    wait(1h)
    order = give_goodwill(manager, path, 500)
    expect order.int_at("refunds.size") == 1 and last_refund(order) == (500, 0)
    expect order.text_at("refunds.0.reason") == "goodwill"
    expect order.json_at("refunds.0.items") == "\{}" and order.is_time_near("refunds.0.at", 0s)
    for part in ["quote", "charge", "shipments"] {
      expect order.json_at(part) == sent.json_at(part)
    }

    if each(false, true) {
      kill()
      start([])
    }

    expect stock_of(manager, "mug", "north") == 0 and stock_of(manager, "pot", "south") == 9
    expect uses_of_coupon(manager) == 1
    expect ann.get(path).body == order.body and ann.get("/checkout").body == checkout.body
  })
}

test "an order may get several before anything is sent, and is still sent" {
  in_taxed_pottery((manager, ann) => {
    path = place_large_order(ann)
    _ = give_goodwill(manager, path, 300)
    order = give_goodwill(manager, path, 200)
    expect order.int_at("refunds.size") == 2
    expect order.int_at("refunds.0.cents") == 300 and last_refund(order) == (200, 0)
    expect waiting_at(manager, "south").json_at("items.0.items") == `{"pot":1}`

    sent = dispatch(manager, path, "south.parcel", `{"pot":1}`)
    expect sent.text_at("shipments.1.status") == "sent"
  })
}

test "a return after goodwill is refunded as usual" {
  in_taxed_pottery((manager, ann) => {
    path = place_large_order(ann)
    _ = dispatch_mugs(manager, path, 3)
    _ = give_goodwill(manager, path, 500)
    order = take_back(manager, path, mugs(1))
    expect order.int_at("refunds.size") == 2 and last_refund(order) == (999, 166)
    expect order.text_at("refunds.0.reason") == "goodwill"
    expect order.text_at("refunds.1.reason") == "return"
    expect stock_of(manager, "mug", "north") == 1
  })
}

test "goodwill leaves an earlier refund, and the mugs that are still to send" {
  in_taxed_pottery((manager, ann) => {
    path = place_large_order(ann)
    cancelled = cancel(ann, path, mugs(1))
    expect last_refund(cancelled).0 == 999
    order = give_goodwill(manager, path, 250)
    expect order.json_at("refunds.0") == cancelled.json_at("refunds.0")
    expect last_refund(order) == (250, 0)
    expect waiting_at(manager, "north").json_at("items.0.items") == `{"mug":2}`
  })
}

test "goodwill that's refused changes nothing" {
  in_taxed_pottery((manager, ann) => {
    path = place_large_order(ann)
    placed = ann.get(path)
    for body in [
      `{"cents":0}`,
      `{"cents":-1}`,
      `{"cents":1.5}`,
      `{"cents":null}`,
      `{"cents":"500"}`,
      `{}`,
      "",
    ] {
      expect manager.post("/manage{path}/goodwill", body).status() == 400
    }

    expect give_goodwill(manager, "/orders/unknown", 500).status() == 404
    expect give_goodwill(ann, path, 500).status() == 403
    expect give_goodwill(anonymous(), path, 500).status() == 401
    expect ann.get(path).body == placed.body and placed.int_at("refunds.size") == 0
  })
}

test "goodwill that's repeated is given once, even after she has left" {
  in_taxed_pottery((manager, ann) => {
    path = place_large_order(ann)
    expect ann.delete("/me").status() == 204
    wait(1m)
    keyed = manager.with_header("idempotency-key", "sorry")
    first = give_goodwill(keyed, path, 500)
    expect give_goodwill(keyed, path, 500).body == first.body
    expect manager.get("/manage{path}").body == first.body
    expect first.int_at("refunds.size") == 1 and last_refund(first) == (500, 0)
  })
}

test "goodwill is at most what's left of the charge" {
  in_taxed_pottery((manager, ann) => {
    path = place_large_order(ann)
    _ = cancel(ann, path, mugs(1))
    before = give_goodwill(manager, path, 500)
    left = 7560 - 999 - 500
    for cents in [left + 1, Int.max_value()] {
      expect conflict_in(give_goodwill(manager, path, cents)) == "too_much_refunded"
    }

    expect ann.get(path).body == before.body
    expect last_refund(give_goodwill(manager, path, left)) == (left, 0)
    expect conflict_in(give_goodwill(manager, path, 1)) == "too_much_refunded"
  })
}

test "a free order has nothing to give back" {
  in_taxed_pottery((manager, ann) => {
    enter(manager, "products/book", `{"name":"Book","kind":"download","price_cents":0}`)
    _ = add(ann, "book", 1)
    expect conflict_in(give_goodwill(manager, pay(ann), 1)) == "too_much_refunded"
  })
}

test "cancelling everything after goodwill refunds the rest of the charge" {
  in_taxed_pottery((manager, ann) => {
    path = place_small_order(ann)
    _ = give_goodwill(manager, path, 500)
    if each(true, false) {
      expect last_refund(cancel(ann, path)) == (6360 - 500, 1060)
    } else {
      expect last_refund(cancel(ann, path, `{"shipment":"north.parcel"}`)) == (3960, 660)
      expect last_refund(cancel(manager, "/manage{path}")) == (2400 - 500, 400)
    }

    expect stock_of(manager, "mug", "north") == 3 and stock_of(manager, "pot", "south") == 10
    expect uses_of_coupon(manager) == 0
  })
}

test "a cancellation that goodwill cuts short keeps all of its tax, and says what was withheld" {
  in_taxed_pottery((manager, ann) => {
    path = place_small_order(ann)
    expect last_refund_in_full(give_goodwill(manager, path, 3000)) == (3000, 0, 0)
    expect last_refund_in_full(cancel(ann, path, `{"shipment":"north.parcel"}`)) == (3360, 660, 600)
    expect last_refund_in_full(cancel(ann, path, `{"shipment":"south.parcel"}`)) == (0, 400, 2400)
  })
}

test "cancelling everything at once refunds all of the tax, whatever goodwill was given" {
  in_taxed_pottery((manager, ann) => {
    path = place_small_order(ann)
    (goodwill, cents) = each((0, 6360), (3000, 3360), (6000, 360), (6360, 0))
    if goodwill > 0 { _ = give_goodwill(manager, path, goodwill) }
    expect last_refund_in_full(cancel(ann, path)) == (cents, 1060, goodwill)
  })
}

test "a return gets no more than is left of the charge, and its goods still come back" {
  in_taxed_pottery((manager, ann) => {
    path = place_large_order(ann)
    _ = dispatch_mugs(manager, path, 3)
    left = each(999, 998, 100, 0)
    _ = give_goodwill(manager, path, 7560 - left)
    expect last_refund_in_full(take_back(manager, path, mugs(1))) == (left, 166, 999 - left)
    expect last_refund_in_full(take_back(manager, path, mugs(1))) == (0, 167, 1000)
    expect stock_of(manager, "mug", "north") == 2
  })
}

test "goodwill counts toward the 100 refunds after which she cancels only whole shipments" {
  in_taxed_pottery((manager, ann) => {
    path = place_large_order(ann)
    for _ in 0..99 { expect give_goodwill(manager, path, 1).status() == 200 }
    expect last_refund(cancel(ann, path, mugs(1))) == (999, 166)
    expect conflict_in(cancel(ann, path, mugs(1))) == "too_many_refunds"
    expect give_goodwill(manager, path, 1).int_at("refunds.size") == 101
    expect last_refund(cancel(ann, path, `{"shipment":"north.parcel"}`)) == (3081, 514)
  })
}
