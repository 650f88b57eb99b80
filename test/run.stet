// Runs the largest order that the limits allow through the built server: 100 lines of 999 units at
// the highest price, with each line divided among 100 warehouses. Then it kills the server, to see
// that the order is really on the disk. Lastly it sends, takes back or cancels all of that order,
// and gives back the rest of its charge as goodwill.
//
// It starts in an empty folder, with the program's path in PROGRAM and its address in URL.
import exec
import json { Json }
import settings
import tasks
import web

const size = 100
const highest_price = 100_000_000

// The goods less a 10% coupon, and deliveries at the highest price each and for each unit, all
// doubled by a tax of 100%.
const expected_total =
  2 * (size * 999 * highest_price / 10 * 9 + (size + size * 999) * highest_price)

fn start() -> exec.Child {
  program = settings.program("PROGRAM") else panic("PROGRAM isn't set")
  options = exec.Start {
    output: :pipe,
    overrides: exec.any_environment(),
    settings: [
      exec.EnvVar { name: "MANAGER_NAME", value: "manager" },
      exec.EnvVar { name: "MANAGER_PASSWORD", value: "a long password" },
    ],
  }

  :started(server) = exec.start(program, options) else panic("the server didn't start")
  if Exec.stream(server, :output)?.next() is none { panic("the server didn't start") }
  server
}

data Login is Json { name: Text, password: Text = "a long password" }
data Session is Json { token: Text }

fn signed_in(url: Url, path: Url, name: Str) -> web.Client {
  guest = web.Client { site: web.site(url) }
  token = guest.post_json<Session>(path, json.encode(Login { name })).token
  web.Client { site: web.site(url), auth: web.bearer_from_secret(copy token, url) }
}

fn put(client: web.Client, path: Url, body: Str) {
  _ = client.request(path, web.Request { method: "PUT", body: :json(body) })
}

// The longest code, for a product or a warehouse.
fn code(number: Int) -> Text { number.zero_pad(40) }

// These are in France, since a British postcode is too short for the longest prefix.
data Area is Json { country: Text = "FR", postcode_prefix: Text }
data Rate is Json { postcode_prefix: Text, standard_percent: Int = 100 }

data Service is Json {
  warehouse: Text,
  kind: Text = "parcel",
  method: Text = code(0),
  days: Int = 365,
  base_cents: Int = highest_price,
  per_unit_cents: Int = highest_price,
}

fn fill_shop(manager: web.Client) {
  product = json.object()
    .put("name", "é".repeat(120))
    .put("kind", "parcel")
    .put("price_cents", highest_price)
    .finish()
  for sku in 0..size {
    put(manager, "/manage/products/{code(sku)}", product)
    _ = tasks.map_index(size, warehouse => {
      put(manager, "/manage/stock/{code(sku)}/{code(warehouse)}", `{"units":10}`)
    })
  }

  areas = List.filled_by(1000, i => Area { postcode_prefix: i.zero_pad(16) })
  services = List.filled_by(size, i => Service { warehouse: code(i) })
  put(
    manager,
    "/manage/zones/all",
    json.object().put("areas", areas).put("services", services).finish(),
  )

  rates = areas.map(area => Rate { postcode_prefix: area.postcode_prefix })
  put(manager, "/manage/tax-rates/FR", json.object().put("rates", rates).finish())

  coupon = json.object().object("discount", json.object().put("percent", 10))
  put(
    manager,
    "/manage/coupons/tenth",
    coupon.put("only_skus", List.filled_by(1000, code)).finish(),
  )
}

fn check_out(shopper: web.Client) {
  for sku in 0..size {
    put(shopper, "/checkout/cart/{code(sku)}", `{"quantity":999}`)
  }

  put(
    shopper,
    "/checkout/address",
    `{"name":"Ann","street":"1 High St","city":"Town","postcode":"0000000000000999","country":"FR"}`,
  )

  methods = Map.of_pairs(List.filled_by(size, i => ("{code(i)}.parcel", code(0))))
  put(shopper, "/checkout/delivery", json.object().put("methods", methods).finish())
  put(shopper, "/checkout/coupon", `{"code":"tenth"}`)
  put(
    shopper,
    "/checkout/payment",
    `{"card":"test_approved","billing":{"country":"GB","postcode":""}}`,
  )

  started = Clock.monotonic()
  _ = shopper.get("/checkout")
  Console.print("the largest checkout took {Clock.monotonic() - started} to read")
  put(shopper, "/checkout/confirmation", json.object().put("total_cents", expected_total).finish())
  _ = shopper.post("/orders", :empty)
}

data Charge is Json { cents: Int }
data Shipment is Json { id: Text, items: Map<Text, Int> }
data Refund is Json { cents: Int }

data Order is Json { id: Text, charge: Charge, shipments: List<Shipment>, refunds: List<Refund> }

data Orders is Json { items: List<Order> }
data Stocked is Json { units: Int }
data Stock is Json { items: List<Stocked> }

fn post_timed(client: web.Client, path: Url, body: Str, name: Str) -> Order {
  started = Clock.monotonic()
  order = client.post_json<Order>(path, body)
  Console.print("the largest {name} took {Clock.monotonic() - started}")
  order
}

// The first shipment's shelf is counted. It's then sent and returned, and she cancels the other 99.
fn refund_all(manager: web.Client, shopper: web.Client, order: Order) {
  Shipment { id, items } = order.shipments[0]
  if not manager.get_json<json.RawJson>("/manage/warehouses/{code(0)}/shipments")
      .text()
      .contains(id) {
    panic("the shipment isn't in its warehouse's list")
  }

  shelf: Url = "/manage/stock/{code(0)}/{code(0)}"
  put(manager, shelf, `{"on_shelf":1000000000}`)
  free = manager.get_json<Stock>("/manage/stock").items[0].units
  if free != 1_000_000_000 - items[code(0)] { panic("the count didn't leave out what's waiting") }
  put(manager, shelf, `{"units":0}`)

  packed = json.object().put("shipment", id).put("items", items).put("tracking", "é".repeat(120))
  _ = post_timed(manager, "/manage/orders/{order.id}/dispatches", packed.finish(), "dispatch")
  returned = json.object().put("shipment", id).put("items", items).finish()
  _ = post_timed(manager, "/manage/orders/{order.id}/returns", returned, "return")
  refunds = post_timed(shopper, "/orders/{order.id}/cancellations", "\{}", "cancellation").refunds

  delivery = 2 * (1 + items.values().sum()) * highest_price
  if refunds.sum(refund => refund.cents) != expected_total - delivery {
    panic("the refunds aren't the charge less the delivery that was made")
  }

  rest = json.object().put("cents", delivery).finish()
  settled = post_timed(manager, "/manage/orders/{order.id}/goodwill", rest, "goodwill refund")
  if settled.refunds.sum(refund => refund.cents) != expected_total {
    panic("the refunds aren't the charge")
  }
}

fn main() {
  url = settings.url("URL") else panic("URL isn't set")
  var server = start()
  manager = signed_in(url, "/login", "manager")
  fill_shop(manager)
  shopper = signed_in(url, "/join", "ann")
  check_out(shopper)

  _ = exec.stop(server, :kill, 0s)
  server = start()
  orders = shopper.get_json<Orders>("/orders").items
  charged = orders.map(order => order.charge.cents)
  if charged != [expected_total] { panic("the order is lost, or its charge is wrong") }
  refund_all(manager, shopper, orders[0])
  if exec.stop(server, :term, 10s) is not :exited(0) { panic("the server didn't stop cleanly") }
}
