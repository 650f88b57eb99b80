// Requests that arrive together, and crashes in the middle of an order. `simulate` runs each of
// these in many orders, and with `only: []` it adds no faults.
import tasks
import server/scenarios { TestClient }
import ./scenes {
  add, answer, confirm, enter, get_ready, give_card, open_shop, sign_up, with_server,
}

with scenarios

fn order_together(shoppers: [TestClient]) -> List<Int> {
  simulate(only: [], () => {
    tasks.map_index(shoppers.size, i => Int(shoppers[i].post("/orders", "").status()))
  }).sorted()
}

test "a double click places one order" {
  with_server(() => {
    (_, ann) = (open_shop(), sign_up("ann"))
    _ = get_ready(ann)
    expect order_together([ann, ann]) == [201, 409]
    expect ann.get("/orders").int_at("items.size") == 1
  })
}

test "the last unit, or a coupon's last use, goes to one of two shoppers" {
  with_server(() => {
    (manager, shoppers) = (open_shop(), [sign_up("ann"), sign_up("bo")])
    (path, body) = each(
      ("stock/wine/north", `{"units":1}`),
      ("coupons/tenner", `{"discount":{"cents":1000},"minimum_cents":0,"max_uses":1}`),
    )
    enter(manager, path, body)
    for shopper in shoppers {
      _ = answer(shopper, "coupon", `{"code":"tenner"}`)
      _ = get_ready(shopper)
    }

    expect order_together(shoppers) == [201, 409]
    expect manager.get("/manage/orders").int_at("items.size") == 1
  })
}

test "an order that races a new price and a cart edit is charged as confirmed, or not at all" {
  with_server(() => {
    (manager, ann) = (open_shop(), sign_up("ann"))
    _ = get_ready(ann)
    (order, _, _) = simulate(
      only: [],
      () => tasks.all(
        () => ann.post("/orders", ""),
        () => manager.put(
          "/manage/products/wine",
          `{"name":"Wine","kind":"parcel","price_cents":9}`,
        ),
        () => add(ann, "ebook", 1),
      ),
    )

    orders = ann.get("/orders")
    if order.status() == 201 {
      expect orders.int_at("items.0.charge.cents") == 2879
    } else {
      expect order.status() == 409 and orders.int_at("items.size") == 0
    }

    expect ann.get("/checkout").text_at("cart.0.sku") == "ebook"
  })
}

test "a decline never marks the good card that replaces it" {
  with_server(() => {
    (_, ann) = (open_shop(), sign_up("ann"))
    _ = add(ann, "ebook", 1)
    _ = give_card(ann, "test_declined")
    _ = confirm(ann)
    _ = simulate(only: [], () => tasks.all(() => ann.post("/orders", ""), () => give_card(ann)))
    expect add(ann, "ebook", 1).text_at("steps.1.status") == "done"
  })
}

test "whatever fails, an order that's tried again is charged once and takes its stock once" {
  with_server(() => {
    (manager, ann) = (open_shop(), sign_up("ann"))
    _ = get_ready(ann)
    keyed = ann.with_header("idempotency-key", "first-order")
    first = simulate(() => keyed.post("/orders", ""))
    if first.end is :status(201) {
      expect ann.get("/orders/{first.text_at("id")}").status() == 200
    }

    expect keyed.post("/orders", "").status() == 201
    orders = ann.get("/orders")
    expect orders.int_at("items.size") == 1 and orders.int_at("items.0.charge.cents") == 2879
    expect manager.get("/manage/stock").contains(`"sku":"wine","warehouse":"north","units":5`)
  })
}

test "two edits of a coupon that arrive together each keep the other's limit" {
  with_server(() => {
    manager = open_shop()
    limits = [`"minimum_cents":7}`, `"max_uses":3}`]
    _ = simulate(only: [], () => tasks.map_index(limits.size, i => {
      enter(manager, "coupons/tenner", `{"discount":{"cents":1000},` + limits[i])
    }))

    expect manager.get("/manage/coupons").contains(`"minimum_cents":7,"max_uses":3}`)
  })
}
