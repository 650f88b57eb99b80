import server/scenarios { Reply, day, move_clock }
import ./scenes {
  add, answer, conflict_in, enter, give_card, log_in, move_to, open_shop, pick, sign_up, steps_in,
  with_server,
}

with scenarios

test "a cart is filled, changed and emptied" {
  with_server(() => {
    (_, ann) = (open_shop(), sign_up("ann"))
    expect steps_in(ann.get("/checkout")) == "cart:cart_is_empty"

    _ = add(ann, "mug", 1)
    _ = add(ann, "ebook", 1)
    cart = add(ann, "mug", 3)
    expect cart.int_at("cart.size") == 2 and cart.int_at("cart.1.quantity") == 3

    _ = ann.delete("/checkout/cart/mug")
    expect steps_in(ann.delete("/checkout/cart/ebook")) == "cart:cart_is_empty"
    expect ann.put("/checkout/cart/nothing", `{"quantity":1}`).status() == 404
    expect ann.put("/checkout/cart/mug", `{"quantity":0}`).status() == 400
  })
}

test "a cart of 100 products takes no other until she removes a line" {
  with_server(() => {
    (manager, ann) = (log_in("manager"), sign_up("ann"))
    for i in 0..=100 {
      enter(manager, "products/book{i}", `{"name":"Book","kind":"download","price_cents":1000}`)
    }

    for i in 0..100 { _ = add(ann, "book{i}", 1) }
    expect conflict_in(ann.put("/checkout/cart/book100", `{"quantity":1}`)) == "cart_is_full"
    expect add(ann, "book0", 2).int_at("cart.0.quantity") == 2
    expect ann.delete("/checkout/cart/book0").int_at("cart.size") == 99
    expect add(ann, "book100", 1).int_at("cart.size") == 100
  })
}

test "a line says when its product runs out or goes off sale" {
  with_server(() => {
    (manager, ann) = (open_shop(), sign_up("ann"))
    expect add(ann, "mug", 5).text_at("steps.0.status") == "done"
    expect add(ann, "mug", 6).text_at("cart.0.problem") == "out_of_stock"

    enter(
      manager,
      "products/mug",
      `{"name":"Mug","kind":"parcel","price_cents":1,"is_for_sale":false}`,
    )
    seen = ann.get("/checkout")
    expect seen.text_at("cart.0.problem") == "not_for_sale" and seen.text_at("next_step") == "cart"
  })
}

test "an address is asked for only if something ships, and has to be in a zone" {
  with_server(() => {
    (_, ann) = (open_shop(), sign_up("ann"))
    expect not steps_in(add(ann, "ebook", 1)).contains("address")
    expect add(ann, "mug", 1).text_at("next_step") == "address"
    expect move_to(ann, "FR", "75001").text_at("steps.1.reason") == "no_delivery_there"
    expect move_to(ann, "GB", "N1 9GU").text_at("steps.1.status") == "done"
  })
}

// Each shipment's id and contents.
fn shipments_in(checkout: Reply) -> List<Text> {
  List.filled_by(checkout.int_at("shipments.size"), i => {
    "{checkout.text_at("shipments.{i}.id")} {checkout.json_at("shipments.{i}.items")}"
  })
}

test "a cart is split by warehouse and kind, among the warehouses that reach the address" {
  with_server(() => {
    (_, ann) = (open_shop(), sign_up("ann"))
    for (sku, quantity) in [("mug", 4), ("sofa", 1), ("ebook", 1)] { _ = add(ann, sku, quantity) }
    expect shipments_in(move_to(ann, "GB", "N1 9GU"))
      == [`north.parcel {"mug":3}`, `south.bulky {"sofa":1}`, `south.parcel {"mug":1}`]

    highlands = move_to(ann, "GB", "iv1 1aa")
    expect shipments_in(highlands) == [`north.parcel {"mug":3}`]
    expect highlands.text_at("next_step") == "cart"
    for i in 1..=2 {
      expect highlands.text_at("cart.{i}.problem") == "cannot_reach_address"
    }
  })
}

test "a delivery method survives each edit that leaves it on offer" {
  with_server(() => {
    (_, ann) = (open_shop(), sign_up("ann"))
    expect add(ann, "wine", 1).text_at("steps.2.status") == "waiting"
    expect move_to(ann, "GB", "N1 9GU").int_at("shipments.0.options.1.price_cents") == 900
    expect pick(ann, "north.parcel", "express").text_at("steps.2.status") == "done"
    expect add(ann, "mug", 2).text_at("steps.2.status") == "done"
    expect move_to(ann, "GB", "M1 1AE").text_at("steps.2.status") == "done"

    // Only the new shipment needs a method.
    with_sofa = add(ann, "sofa", 1)
    expect with_sofa.text_at("steps.2.reason") == "unanswered"
    expect with_sofa.text_at("shipments.0.method") == "express"
    expect ann.delete("/checkout/cart/sofa").text_at("steps.2.status") == "done"

    // A spoiled pick comes back with the address that it suited.
    expect move_to(ann, "GB", "IV1 1AA").text_at("steps.2.reason") == "method_not_offered"
    expect move_to(ann, "GB", "N1 9GU").text_at("shipments.0.method") == "express"
  })
}

test "a shipment stays with the warehouse that she picked for, until she clears her picks" {
  with_server(() => {
    (manager, ann) = (open_shop(), sign_up("ann"))
    enter(manager, "stock/mug/north", `{"units":0}`)
    _ = add(ann, "mug", 2)
    expect move_to(ann, "GB", "N1 9GU").int_at("shipments.0.options.0.price_cents") == 400
    _ = pick(ann, "south.parcel", "post")

    enter(manager, "stock/mug/north", `{"units":9}`)
    expect shipments_in(ann.get("/checkout")) == [`south.parcel {"mug":2}`]
    expect shipments_in(ann.delete("/checkout/delivery")) == [`north.parcel {"mug":2}`]
  })
}

test "one request can pick for several shipments" {
  with_server(() => {
    (_, ann) = (open_shop(), sign_up("ann"))
    _ = add(ann, "mug", 4)
    _ = move_to(ann, "GB", "N1 9GU")
    picked = answer(ann, "delivery", `{"methods":{"north.parcel":"express","south.parcel":"post"}}`)
    expect [0, 1].map(i => picked.text_at("quote.shipments.{i}.method")) == ["express", "post"]
  })
}

test "a request with a pick that isn't on offer saves none of its picks" {
  with_server(() => {
    (_, ann) = (open_shop(), sign_up("ann"))
    _ = add(ann, "mug", 4)
    _ = move_to(ann, "GB", "N1 9GU")
    (bad_pick, code) = each(
      (`"south.parcel":"express"`, "method_not_offered"),
      (`"south.bulky":"van"`, "no_such_shipment"),
    )
    body = `{"methods":{"north.parcel":"post",` + bad_pick + "}}"
    expect ann.put("/checkout/delivery", body).text_at("error") == code
    expect not ann.get("/checkout").json_at("shipments.0").contains(`],"method"`)
  })
}

test "the age step follows the strictest product and the calendar" {
  with_server(() => {
    (manager, ann) = (open_shop(), sign_up("ann"))
    expect add(ann, "wine", 1).text_at("steps.3.reason") == "unanswered"
    expect answer(ann, "age", `{"birth_date":"2009-03-02"}`).text_at("steps.3.reason")
      == "too_young"
    move_clock(day)
    expect ann.get("/checkout").text_at("steps.3.status") == "done"

    enter(
      manager,
      "products/film",
      `{"name":"Film","kind":"download","price_cents":1,"minimum_age":21}`,
    )
    expect add(ann, "film", 1).text_at("steps.3.reason") == "too_young"
    expect ann.delete("/checkout/cart/film").text_at("steps.3.status") == "done"
  })
}

test "payment is asked for only if there's something to pay" {
  with_server(() => {
    (manager, ann) = (open_shop(), sign_up("ann"))
    expect not steps_in(add(ann, "sample", 1)).contains("payment")
    expect add(ann, "ebook", 1).text_at("next_step") == "payment"

    enter(manager, "coupons/gift", `{"discount":{"percent":100}}`)
    expect not steps_in(answer(ann, "coupon", `{"code":"gift"}`)).contains("payment")
  })
}

test "downloads alone are taxed at the billing address, and with goods at the delivery address" {
  with_server(() => {
    (_, ann) = (open_shop(), sign_up("ann"))
    _ = add(ann, "ebook", 1)
    _ = move_to(ann, "GB", "N1 9GU")
    expect give_card(ann, country: "GB").int_at("quote.tax_cents") == 25
    expect give_card(ann, country: "HK").int_at("quote.tax_cents") == 0

    _ = add(ann, "mug", 1)
    expect pick(ann, "north.parcel", "post").int_at("quote.lines.0.tax_cents") == 25
  })
}
