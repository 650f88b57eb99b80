// Tests of the whole server. The first two find every route by themselves.
import server/access_test { Customer }
import server/request_search
import server/scenarios { anonymous, day, wait }
import server/two_worlds
import ./scenes {
  add, answer, cancel, confirm, count_shelf, dispatch, get_ready, give_card, give_goodwill, log_in,
  move_to, open_shop, sign_up, take_back, waiting_at, with_server,
}

with scenarios

fn set_up_customer(name: Str) -> Customer {
  (manager, shopper, spare) = (open_shop(), sign_up(name), log_in(name))
  _ = answer(shopper, "coupon", `{"code":"tenner"}`)
  _ = get_ready(shopper)
  sent = "/orders/{shopper.post("/orders", "").text_at("id")}"
  expect dispatch(manager, sent, "north.parcel", `{"wine":1}`).status() == 200
  one_bottle = `{"shipment":"north.parcel","items":{"wine":1},"restock":true}`
  expect take_back(manager, sent, one_bottle).status() == 200

  _ = get_ready(shopper)
  for sku in ["mug", "wine"] { _ = add(shopper, sku, 3) }
  _ = confirm(shopper)
  waiting = "/orders/{shopper.post("/orders", "").text_at("id")}"
  one_of_each = `{"shipment":"north.parcel","items":{"mug":1,"wine":1}`
  expect cancel(manager, "/manage{waiting}", one_of_each + `,"restock":false}`).status() == 200
  expect cancel(shopper, waiting, one_of_each + "}").status() == 200
  expect give_goodwill(manager, waiting, 500).status() == 200
  expect waiting_at(manager, "north").status() == 200
  expect count_shelf(manager, "wine", "north", 6).status() == 204
  _ = get_ready(shopper)

  // The tests vary requests that have worked, so this gives them one with two picks.
  _ = add(shopper, "sofa", 1)
  _ = answer(shopper, "delivery", `{"methods":{"north.parcel":"post","south.bulky":"van"}}`)
  _ = shopper.delete("/checkout/cart/sofa")
  Customer {
    people: [shopper],
    staff: [manager],
    staff_only: ["/manage/*"],
    leavers: [(spare, spare.new_request("POST", "/logout", ""))],
  }
}

test "each route keeps shoppers apart" {
  set_time_limit(5m)
  access_test.run(with_server, set_up_customer, [:shared("GET /products")])
}

test "no sequence of requests breaks a rule" (seed: request_search.Seed) {
  set_time_limit(5m)
  request_search.run(with_server, seed, set_up_customer)
}

test "no other shopper can tell what's in Ann's cart" {
  set_time_limit(5m)
  two_worlds.run(with_server, worlds => {
    (ann, bo) = (set_up_customer("ann").people[0], set_up_customer("bo").people[0])
    _ = worlds.secretly(owner: ann, outsiders: [bo, anonymous()], () => add(ann, "sofa", 1))
  })
}

test "no other shopper can tell where Ann lives, how old she is or how she pays" {
  set_time_limit(5m)
  two_worlds.run(with_server, worlds => {
    (ann, bo) = (set_up_customer("ann").people[0], set_up_customer("bo").people[0])
    _ = worlds.secretly(owner: ann, outsiders: [bo, anonymous()], () => {
      _ = move_to(ann, "GB", "IV1 1AA")
      _ = answer(ann, "age", `{"birth_date":"2015-01-01"}`)
      _ = answer(ann, "coupon", `{"code":"tenner"}`)
      give_card(ann, "test_declined")
    })
  })
}

// It's a download, since anyone can find out how much stock is left.
test "no other shopper can tell that Ann has placed an order" {
  set_time_limit(5m)
  two_worlds.run(with_server, worlds => {
    (ann, bo) = (set_up_customer("ann").people[0], set_up_customer("bo").people[0])
    _ = ann.delete("/checkout/cart/wine")
    _ = add(ann, "ebook", 1)
    _ = confirm(ann)
    order = worlds.secretly(owner: ann, outsiders: [bo, anonymous()], () => ann.post("/orders", ""))
    expect bo.get("/orders/{order.text_at("id")}").status() == 404
    worlds.also_get(["/orders?limit=1"])
  })
}

test "an old session needs the password to delete the account" {
  with_server(() => {
    ann = sign_up("ann")
    wait(day)
    expect ann.delete("/me").status() == 403
    expect ann.call("DELETE", "/me", `{"password":"ann password"}`).status() == 204
  })
}
