import server/scenarios { Reply, TestClient, wait }
import ./scenes {
  add, answer, confirm, enter, get_ready, give_card, in_pottery, in_taxed_pottery, move_to,
  open_shop, pick, place_large_order, sign_up, steps_in, stock_of, with_server,
}

with scenarios

fn place_for(shopper: TestClient) -> Reply { shopper.post("/orders", "") }

test "an order is charged as confirmed, takes its stock, and leaves her answers for next time" {
  with_server(() => {
    (manager, ann) = (open_shop(), sign_up("ann"))
    confirmed = get_ready(ann)
    order = place_for(ann)
    expect order.status() == 201 and order.json_at("quote") == confirmed.json_at("quote")
    expect order.int_at("charge.cents") == 2879
    expect stock_of(manager, "wine", "north") == 5

    expect place_for(ann).text_at("message") == "The cart step isn't done."
    expect steps_in(add(ann, "wine", 1))
      == "cart address delivery:unanswered age payment confirmation:waiting"
  })
}

test "a price that moves after she confirms, either way, isn't charged until she confirms again" {
  with_server(() => {
    (manager, ann) = (open_shop(), sign_up("ann"))
    _ = get_ready(ann)
    (price, total) = each(("2000", 2880), ("1000", 1680))
    enter(manager, "products/wine", `{"name":"Wine","kind":"parcel","price_cents":` + price + "}")
    expect place_for(ann).text_at("message") == "The confirmation step isn't done."

    _ = confirm(ann)
    expect place_for(ann).int_at("charge.cents") == total
  })
}

test "a confirmed order is still refused while an earlier step is open" {
  with_server(() => {
    (_, ann) = (open_shop(), sign_up("ann"))
    _ = get_ready(ann)
    _ = answer(ann, "age", `{"birth_date":"2015-01-01"}`)
    expect place_for(ann).text_at("message") == "The age step isn't done."
  })
}

test "a declined card reopens only the payment step" {
  with_server(() => {
    (manager, ann) = (open_shop(), sign_up("ann"))
    _ = get_ready(ann)
    _ = give_card(ann, "test_declined")
    expect place_for(ann).status() == 402
    expect steps_in(ann.get("/checkout"))
      == "cart address delivery age payment:card_declined confirmation"
    expect stock_of(manager, "wine", "north") == 6

    _ = give_card(ann)
    expect place_for(ann).int_at("charge.cents") == 2879
  })
}

test "a declined order's key works with a new card, and then repeats its reply" {
  in_taxed_pottery((_, ann) => {
    _ = add(ann, "book", 1)
    _ = give_card(ann, "test_declined", postcode: "N1 9GU")
    _ = answer(ann, "confirmation", `{"total_cents":1200}`)
    keyed = ann.with_header("idempotency-key", "book")
    expect place_for(keyed).status() == 402

    _ = give_card(ann, postcode: "N1 9GU")
    (order, repeat) = (place_for(keyed), place_for(keyed))
    expect order.status() == 201 and order.int_at("charge.cents") == 1200
    expect repeat.status() == 201 and repeat.body == order.body
    expect ann.get("/orders").int_at("items.size") == 1
  })
}

test "a free order needs no card, and has no charge" {
  with_server(() => {
    (_, ann) = (open_shop(), sign_up("ann"))
    _ = add(ann, "sample", 1)
    _ = confirm(ann)
    order = place_for(ann)
    expect order.json_at("charge") == "null" and order.json_at("taxed_at") == "null"
  })
}

test "an order shows where it was taxed, as she wrote it, and that isn't part of what she confirms" {
  in_pottery((manager, ann) => {
    enter(manager, "products/book", `{"name":"Book","kind":"download","price_cents":1000}`)
    enter(manager, "tax-rates/FR", `{"rates":[{"standard_percent":20}]}`)
    _ = add(ann, "book", 1)
    _ = give_card(ann, country: "FR", postcode: "75001")
    _ = answer(ann, "confirmation", `{"total_cents":1200}`)
    expect steps_in(give_card(ann, country: "FR", postcode: "75002")) == "cart payment confirmation"

    order = place_for(ann)
    paris = `{"country":"FR","postcode":"75002"}`
    expect order.json_at("taxed_at") == paris

    for postcode in ["N1 9GU", "n1-9gu"] {
      _ = add(ann, "mug", 1)
      _ = move_to(ann, "GB", postcode)
      _ = pick(ann, "north.parcel", "express")
      _ = confirm(ann)
      expect place_for(ann).json_at("taxed_at") == `{"country":"GB","postcode":"` + postcode + `"}`
    }

    expect ann.get("/orders/{order.text_at("id")}").json_at("taxed_at") == paris
    expect ann.get("/orders").json_at("items.2.taxed_at") == paris
    expect manager.get("/manage/orders").json_at("items.2.taxed_at") == paris
  })
}

test "a shopper reads her own orders and the manager reads all, newest first, as they were placed" {
  with_server(() => {
    (manager, ann, bo) = (open_shop(), sign_up("ann"), sign_up("bo"))
    placed = [ann, bo, ann].map(shopper => {
      _ = get_ready(shopper)
      place_for(shopper)
    })

    ids = placed.map(order => order.text_at("id"))
    enter(manager, "products/wine", `{"name":"Vinegar","kind":"parcel","price_cents":1}`)

    expect ann.get("/orders/{ids[0]}").body == placed[0].body
    expect bo.get("/orders/{ids[0]}").status() == 404
    expect ids_in(ann.get("/orders")) == [ids[2], ids[0]]
    expect ids_in(manager.get("/manage/orders")) == ids.reversed()

    expect bo.delete("/me").status() == 204
    wait(1m)
    expect ids_in(manager.get("/manage/orders")) == ids.reversed()
  })
}

fn ids_in(page: Reply) -> List<Text> {
  List.filled_by(page.int_at("items.size"), i => page.text_at("items.{i}.id"))
}

test "a new order's shipments are waiting, and the manager can open it" {
  in_taxed_pottery((manager, ann) => {
    path = place_large_order(ann)
    order = ann.get(path)
    expect order.int_at("shipments.size") == 2
    expect order.json_at("shipments.0")
      == `{"id":"north.parcel","status":"waiting","items":{"mug":3},"tracking":null,"sent_at":null}`
    expect order.json_at("shipments.1")
      == `{"id":"south.parcel","status":"waiting","items":{"pot":1},"tracking":null,"sent_at":null}`

    expect manager.get("/manage{path}").body == order.body
    expect manager.get("/manage/orders/unknown").status() == 404
    expect ann.get("/manage{path}").status() == 403
  })
}
