// Requests that arrive together, and crashes in the middle of an order or a refund. `simulate` runs
// each of these in many orders, and with `only: []` it adds no faults.
import tasks
import server/scenarios { TestClient }
import ./scenes {
  add, answer, cancel, confirm, conflict_in, count_shelf, dispatch_mugs, enter, get_ready,
  give_card, give_goodwill, in_taxed_pottery, last_refund, mugs, open_shop, place_small_order,
  sign_up, stock_of, take_back, uses_of_coupon, with_server,
}

with scenarios

fn order_together(shoppers: [TestClient]) -> List<Int> {
  simulate(only: [], () => {
    tasks.map_index(shoppers.size, i => Int(shoppers[i].post("/orders", "").status()))
  }).sorted()
}

test "a double click places one order" {
  with_server(() => {
    (_, ann) = (open_shop(), sign_up("ann"))
    _ = get_ready(ann)
    expect order_together([ann, ann]) == [201, 409]
    expect ann.get("/orders").int_at("items.size") == 1
  })
}

test "the last unit, or a coupon's last use, goes to one of two shoppers" {
  with_server(() => {
    (manager, shoppers) = (open_shop(), [sign_up("ann"), sign_up("bo")])
    (path, body) = each(
      ("stock/wine/north", `{"units":1}`),
      ("coupons/tenner", `{"discount":{"cents":1000},"minimum_cents":0,"max_uses":1}`),
    )
    enter(manager, path, body)
    for shopper in shoppers {
      _ = answer(shopper, "coupon", `{"code":"tenner"}`)
      _ = get_ready(shopper)
    }

    expect order_together(shoppers) == [201, 409]
    expect manager.get("/manage/orders").int_at("items.size") == 1
  })
}

test "an order that races a new price and a cart edit is charged as confirmed, or not at all" {
  with_server(() => {
    (manager, ann) = (open_shop(), sign_up("ann"))
    _ = get_ready(ann)
    (order, _, _) = simulate(
      only: [],
      () => tasks.all(
        () => ann.post("/orders", ""),
        () => manager.put(
          "/manage/products/wine",
          `{"name":"Wine","kind":"parcel","price_cents":9}`,
        ),
        () => add(ann, "ebook", 1),
      ),
    )

    orders = ann.get("/orders")
    if order.status() == 201 {
      expect orders.int_at("items.0.charge.cents") == 2879
    } else {
      expect order.status() == 409 and orders.int_at("items.size") == 0
    }

    expect ann.get("/checkout").text_at("cart.0.sku") == "ebook"
  })
}

test "a decline never marks the good card that replaces it" {
  with_server(() => {
    (_, ann) = (open_shop(), sign_up("ann"))
    _ = add(ann, "ebook", 1)
    _ = give_card(ann, "test_declined")
    _ = confirm(ann)
    _ = simulate(only: [], () => tasks.all(() => ann.post("/orders", ""), () => give_card(ann)))
    expect add(ann, "ebook", 1).text_at("steps.1.status") == "done"
  })
}

test "whatever fails, an order that's tried again is charged once and takes its stock once" {
  with_server(() => {
    (manager, ann) = (open_shop(), sign_up("ann"))
    _ = get_ready(ann)
    keyed = ann.with_header("idempotency-key", "first-order")
    first = simulate(() => keyed.post("/orders", ""))
    if first.end is :status(201) {
      expect ann.get("/orders/{first.text_at("id")}").status() == 200
    }

    expect keyed.post("/orders", "").status() == 201
    orders = ann.get("/orders")
    expect orders.int_at("items.size") == 1 and orders.int_at("items.0.charge.cents") == 2879
    expect stock_of(manager, "wine", "north") == 5
  })
}

test "two edits of a coupon that arrive together each keep the other's limit" {
  with_server(() => {
    manager = open_shop()
    limits = [`"minimum_cents":7}`, `"max_uses":3}`]
    _ = simulate(only: [], () => tasks.map_index(limits.size, i => {
      enter(manager, "coupons/tenner", `{"discount":{"cents":1000},` + limits[i])
    }))

    expect manager.get("/manage/coupons").contains(`"minimum_cents":7,"max_uses":3}`)
  })
}

test "after a count that races orders and a cancellation, stock and waiting units are that count" {
  with_server(() => {
    (manager, ann, bo, cy) = (open_shop(), sign_up("ann"), sign_up("bo"), sign_up("cy"))
    for shopper in [ann, bo, cy] { _ = get_ready(shopper) }
    path = "/orders/{cy.post("/orders", "").text_at("id")}"
    on_shelf = each(1, 2, 4)
    (counted, anns, bos, cancelled) = simulate(
      only: [],
      () => tasks.all(
        () => count_shelf(manager, "wine", "north", on_shelf),
        () => ann.post("/orders", ""),
        () => bo.post("/orders", ""),
        () => cancel(cy, path),
      ),
    )

    // Each order is for one bottle, and the shelf had 6.
    waiting = Int(anns.status() == 201) + Int(bos.status() == 201)
    expect cancelled.status() == 200
    if counted.status() == 204 {
      expect stock_of(manager, "wine", "north") + waiting == on_shelf
    } else {
      expect conflict_in(counted) == "too_few_on_shelf" and on_shelf < 3
      expect waiting == 2 and stock_of(manager, "wine", "north") == 4
    }
  })
}

test "a mug that's cancelled as it's being sent is either cancelled or sent" {
  in_taxed_pottery((manager, ann) => {
    path = place_small_order(ann)
    (sent, cancelled) = simulate(
      only: [],
      () => tasks.all(() => dispatch_mugs(manager, path, 3), () => cancel(ann, path, mugs(1))),
    )

    if sent.status() == 200 {
      expect conflict_in(cancelled) == "not_waiting" and ann.get(path).body == sent.body
      expect sent.int_at("refunds.size") == 0 and stock_of(manager, "mug", "north") == 0
    } else {
      expect conflict_in(sent) == "shipment_changed" and ann.get(path).body == cancelled.body
      expect last_refund(cancelled).0 == 960 and stock_of(manager, "mug", "north") == 1
    }
  })
}

test "an order that she and the manager both cancel comes back once" {
  in_taxed_pottery((manager, ann) => {
    path = place_small_order(ann)
    (hers, managers) = simulate(
      only: [],
      () => tasks.all(() => cancel(ann, path), () => cancel(manager, "/manage{path}")),
    )

    expect [hers.status(), managers.status()].sorted() == [200, 409]
    expect ann.get(path).int_at("refunds.size") == 1 and last_refund(ann.get(path)).0 == 6360
    expect stock_of(manager, "mug", "north") == 3 and stock_of(manager, "pot", "south") == 10
    expect uses_of_coupon(manager) == 0
  })
}

test "two returns that arrive together can't take back the same mug" {
  in_taxed_pottery((manager, ann) => {
    path = place_small_order(ann)
    _ = dispatch_mugs(manager, path, 3)
    statuses = simulate(only: [], () => tasks.map_index(2, _ => {
      take_back(manager, path, mugs(2)).status()
    }))

    expect statuses.sorted() == [200, 409] and stock_of(manager, "mug", "north") == 2
    expect ann.get(path).int_at("refunds.size") == 1 and last_refund(ann.get(path)).0 == 1920
  })
}

test "whatever fails, a cancellation that's tried again is refunded once and restocked once" {
  in_taxed_pottery((manager, ann) => {
    path = place_small_order(ann)
    keyed = ann.with_header("idempotency-key", "one-mug")
    first = simulate(() => cancel(keyed, path, mugs(1)))
    if first.end is :status(200) { expect ann.get(path).body == first.body }

    expect last_refund(cancel(keyed, path, mugs(1))).0 == 960
    expect ann.get(path).int_at("refunds.size") == 1 and stock_of(manager, "mug", "north") == 1
  })
}

test "two goodwill refunds that arrive together can't pass the charge between them" {
  in_taxed_pottery((manager, ann) => {
    path = place_small_order(ann)
    statuses =
      simulate(only: [], () => tasks.map_index(2, _ => give_goodwill(manager, path, 4000).status()))
    expect statuses.sorted() == [200, 409]
    expect ann.get(path).int_at("refunds.size") == 1 and last_refund(ann.get(path)) == (4000, 0)
  })
}

test "goodwill that's given as she cancels everything leaves her with just the charge" {
  in_taxed_pottery((manager, ann) => {
    path = place_small_order(ann)
    (given, cancelled) = simulate(
      only: [],
      () => tasks.all(() => give_goodwill(manager, path, 500), () => cancel(ann, path)),
    )

    expect ann.get(path).body == cancelled.body
    if given.status() == 200 {
      expect cancelled.int_at("refunds.0.cents") == 500 and last_refund(cancelled).0 == 5860
    } else {
      expect conflict_in(given) == "too_much_refunded"
      expect cancelled.int_at("refunds.size") == 1 and last_refund(cancelled).0 == 6360
    }
  })
}

test "whatever fails, goodwill that's tried again is given once" {
  in_taxed_pottery((manager, ann) => {
    path = place_small_order(ann)
    keyed = manager.with_header("idempotency-key", "sorry")
    first = simulate(() => give_goodwill(keyed, path, 500))
    if first.end is :status(200) { expect ann.get(path).body == first.body }

    expect last_refund(give_goodwill(keyed, path, 500)) == (500, 0)
    expect ann.get(path).int_at("refunds.size") == 1
  })
}
