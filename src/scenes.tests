// Helpers for the tests that run the real server on a simulated network, disk and clock.
import json { Json }
import server/scenarios { Reply, TestClient, anonymous, as_user, start }
import ./main

pub fn with_server(scene: fn()) { with_files([], scene) }

pub fn with_files(files: [(Str, [u8])], scene: fn()) {
  settings = ["MANAGER_NAME=manager", "MANAGER_PASSWORD=manager password"]
  scenarios.run(main.main, settings: settings, files: files, scene)
}

// Starts the shop again, with this as the manager's name.
pub fn start_as(name: Str) {
  start(["MANAGER_NAME={name}", "MANAGER_PASSWORD={name} password"])
}

pub fn sign_up(name: Str) -> TestClient {
  as_user(name).with_login(anonymous().post("/join", "name={name}&password={name}+password", :form))
}

pub fn log_in(name: Str) -> TestClient {
  as_user(name)
    .with_login(anonymous().post("/login", "name={name}&password={name}+password", :form))
}

pub fn enter(manager: TestClient, path: Str, body: Str) {
  expect manager.put("/manage/{path}", body).status() == 204
}

// North has mugs and wine, and south has mugs and sofas. Both deliver in Britain, but only north's
// post goes to the Highlands.
const entries: List<(Text, Text)> = [
  ("products/mug", `{"name":"Mug","kind":"parcel","price_cents":1000}`),
  ("products/wine", `{"name":"Wine","kind":"parcel","price_cents":1999,"minimum_age":18}`),
  ("products/sofa", `{"name":"Sofa","kind":"bulky","price_cents":50000}`),
  ("products/ebook", `{"name":"E-book","kind":"download","price_cents":500,"tax_class":"reduced"}`),
  ("products/sample", `{"name":"Sample","kind":"download","price_cents":0}`),
  ("tax-rates/GB", `{"rates":[{"standard_percent":20,"reduced_percent":5}]}`),
  ("coupons/tenner", `{"discount":{"cents":1000},"minimum_cents":2000}`),
  ("stock/mug/north", `{"units":3}`),
  ("stock/mug/south", `{"units":2}`),
  ("stock/wine/north", `{"units":6}`),
  ("stock/sofa/south", `{"units":1}`),
  (
    "zones/britain",
    """
      \{"areas":[\{"country":"GB"}],"services":[
        \{"warehouse":"north","kind":"parcel","method":"post","days":3,"base_cents":400},
        \{"warehouse":"north","kind":"parcel","method":"express","days":1,"base_cents":900},
        \{"warehouse":"south","kind":"parcel","method":"post","days":3,"base_cents":300,"per_unit_cents":50},
        \{"warehouse":"south","kind":"bulky","method":"van","days":7,"base_cents":2500}]}
      """,
  ),
  (
    "zones/highlands",
    """
      \{"areas":[\{"country":"GB","postcode_prefix":"IV"}],"services":[
        \{"warehouse":"north","kind":"parcel","method":"post","days":5,"base_cents":700}]}
      """,
  ),
]

// Enters all of that, and returns the manager.
pub fn open_shop() -> TestClient {
  manager = log_in("manager")
  for (path, body) in entries { enter(manager, path, body) }
  manager
}

// A shop with no tax. North has 3 mugs and sends by express. South has 3 mugs and 10 pots, and
// sends by post.
const pottery_entries: List<(Text, Text)> = [
  ("products/mug", `{"name":"Mug","kind":"parcel","price_cents":1000}`),
  ("products/pot", `{"name":"Pot","kind":"parcel","price_cents":2000}`),
  ("stock/mug/north", `{"units":3}`),
  ("stock/mug/south", `{"units":3}`),
  ("stock/pot/south", `{"units":10}`),
  (
    "zones/britain",
    """
      \{"areas":[\{"country":"GB"}],"services":[
        \{"warehouse":"north","kind":"parcel","method":"express","days":1,"base_cents":900},
        \{"warehouse":"south","kind":"parcel","method":"post","days":5,"base_cents":400}]}
      """,
  ),
]

// Plays a scene in that shop, for its manager and Ann, who has given a London address.
pub fn in_pottery(scene: fn(TestClient, TestClient)) {
  with_server(() => {
    (manager, ann) = (log_in("manager"), sign_up("ann"))
    for (path, body) in pottery_entries { enter(manager, path, body) }
    _ = move_to(ann, "GB", "N1 9GU")
    scene(manager, ann)
  })
}

// The same, but south has no mugs, and there's a book to download, a tax of 20% and a coupon that
// can be used once.
pub fn in_taxed_pottery(scene: fn(TestClient, TestClient)) {
  in_pottery((manager, ann) => {
    enter(manager, "stock/mug/south", `{"units":0}`)
    enter(manager, "products/book", `{"name":"Book","kind":"download","price_cents":1000}`)
    enter(manager, "tax-rates/GB", `{"rates":[{"standard_percent":20}]}`)
    enter(manager, "coupons/hello", `{"discount":{"cents":1000},"max_uses":1}`)
    scene(manager, ann)
  })
}

// Orders 3 mugs and a pot in that shop, with its coupon. Returns the order's path.
pub fn place_small_order(shopper: TestClient) -> Text { order_pottery(shopper, 6360) }

// The same with the book.
pub fn place_large_order(shopper: TestClient) -> Text {
  _ = add(shopper, "book", 1)
  order_pottery(shopper, 7560)
}

fn order_pottery(shopper: TestClient, total_cents: Int) -> Text {
  _ = add(shopper, "mug", 3)
  _ = add(shopper, "pot", 1)
  _ = answer(shopper, "delivery", `{"methods":{"north.parcel":"express","south.parcel":"post"}}`)
  _ = answer(shopper, "coupon", `{"code":"hello"}`)
  path = pay(shopper)
  expect shopper.get(path).int_at("charge.cents") == total_cents
  path
}

// Orders just mugs in that shop, from north.
pub fn order_mugs(shopper: TestClient, units: Int) -> Text {
  _ = add(shopper, "mug", units)
  _ = pick(shopper, "north.parcel", "express")
  pay(shopper)
}

// Takes her through the last steps, and returns the order's path.
pub fn pay(shopper: TestClient) -> Text {
  _ = give_card(shopper)
  _ = confirm(shopper)
  "/orders/{shopper.post("/orders", "").text_at("id")}"
}

// Sends one of an order's shipments. `items` is JSON, so that a test can get it wrong.
pub fn dispatch(
  manager: TestClient,
  path: Str,
  shipment: Str,
  items: Str,
  tracking: Str = "RM1",
) -> Reply {
  body = "\{\"shipment\":\"{shipment}\",\"items\":{items},\"tracking\":\"{tracking}\"}"
  manager.post("/manage{path}/dispatches", body)
}

// Sends north's parcel, as if it had this many mugs.
pub fn dispatch_mugs(manager: TestClient, path: Str, units: Int) -> Reply {
  dispatch(manager, path, "north.parcel", json.object().put("mug", units).finish())
}

// The body that cancels or returns this many mugs of north's parcel.
pub fn mugs(units: Int) -> Text { `{"shipment":"north.parcel","items":{"mug":` + "{units}}}" }

pub fn waiting_at(manager: TestClient, warehouse: Str, query: Str = "") -> Reply {
  manager.get("/manage/warehouses/{warehouse}/shipments{query}")
}

pub fn cancel(shopper: TestClient, path: Str, body: Str = "\{}") -> Reply {
  shopper.post("{path}/cancellations", body)
}

pub fn take_back(manager: TestClient, path: Str, body: Str) -> Reply {
  manager.post("/manage{path}/returns", body)
}

pub fn give_goodwill(manager: TestClient, path: Str, cents: Int) -> Reply {
  manager.post("/manage{path}/goodwill", json.object().put("cents", cents).finish())
}

// The cents and the tax of an order's latest refund.
pub fn last_refund(order: Reply) -> (Int, Int) {
  expect order.status() == 200
  at = order.int_at("refunds.size") - 1
  (order.int_at("refunds.{at}.cents"), order.int_at("refunds.{at}.tax_cents"))
}

// The same, and how much it was cut short by.
pub fn last_refund_in_full(order: Reply) -> (Int, Int, Int) {
  (cents, tax_cents) = last_refund(order)
  (cents, tax_cents, order.int_at("refunds.{order.int_at("refunds.size") - 1}.withheld_cents"))
}

data Stocked is Json { sku: Text, warehouse: Text, units: Int }

pub fn stock_of(manager: TestClient, sku: Str, warehouse: Str) -> Int {
  rows = json.decode<List<Stocked>>(manager.get("/manage/stock").json_at("items"))
  rows.first_where(row => row.sku == sku and row.warehouse == warehouse)?.units
    else panic("that stock isn't listed")
}

pub fn count_shelf(manager: TestClient, sku: Str, warehouse: Str, on_shelf: Int) -> Reply {
  manager.put("/manage/stock/{sku}/{warehouse}", json.object().put("on_shelf", on_shelf).finish())
}

pub fn uses_of_coupon(manager: TestClient) -> Int {
  manager.get("/manage/coupons").int_at("items.0.uses")
}

// The code of a 409.
pub fn conflict_in(reply: Reply) -> Text {
  expect reply.status() == 409
  reply.text_at("error")
}

// Gives one of the checkout's answers, and returns the checkout.
pub fn answer(shopper: TestClient, path: Str, body: Str) -> Reply {
  reply = shopper.put("/checkout/{path}", body)
  expect reply.status() == 200
  reply
}

pub fn add(shopper: TestClient, sku: Str, quantity: Int) -> Reply {
  answer(shopper, "cart/{sku}", json.object().put("quantity", quantity).finish())
}

pub fn move_to(shopper: TestClient, country: Str, postcode: Str) -> Reply {
  address = json.object().put("name", shopper.name).put("street", "1 High St").put("city", "Town")
  answer(shopper, "address", address.put("postcode", postcode).put("country", country).finish())
}

pub fn pick(shopper: TestClient, shipment: Str, method: Str) -> Reply {
  answer(
    shopper,
    "delivery",
    json.object().object("methods", json.object().put(shipment, method)).finish(),
  )
}

// Sends a card, which may be refused.
pub fn offer_card(shopper: TestClient, card: Str, country: Str, postcode: Str) -> Reply {
  billing = json.object().put("country", country).put("postcode", postcode)
  shopper.put(
    "/checkout/payment",
    json.object().put("card", card).object("billing", billing).finish(),
  )
}

pub fn give_card(
  shopper: TestClient,
  card: Str = "test_approved",
  country: Str = "GB",
  postcode: Str = "",
) -> Reply {
  reply = offer_card(shopper, card, country, postcode)
  expect reply.status() == 200
  reply
}

// Confirms the total that she's shown now.
pub fn confirm(shopper: TestClient) -> Reply {
  total = shopper.get("/checkout").int_at("quote.total_cents")
  answer(shopper, "confirmation", json.object().put("total_cents", total).finish())
}

// Takes her through every step for a bottle of wine, which comes to 2,879 cents.
pub fn get_ready(shopper: TestClient) -> Reply {
  _ = add(shopper, "wine", 1)
  _ = move_to(shopper, "GB", "N1 9GU")
  _ = pick(shopper, "north.parcel", "post")
  _ = answer(shopper, "age", `{"birth_date":"1990-05-17"}`)
  _ = give_card(shopper)
  confirm(shopper)
}

// A checkout's steps on one line. One that isn't done has its reason or its status after a colon.
pub fn steps_in(checkout: Reply) -> Text {
  List
    .filled_by(checkout.int_at("steps.size"), i => {
      step = checkout.text_at("steps.{i}.step")
      match checkout.text_at("steps.{i}.status") {
        "done" => step
        "open" => "{step}:{checkout.text_at("steps.{i}.reason")}"
        status => "{step}:{status}"
      }
    })
    .join(" ")
}
