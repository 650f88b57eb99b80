// Sends, cancels, returns and apologizes for generated orders through the real routes, and counts
// the shelves meanwhile. After each move it compares the order, the stock, the warehouses' lists
// and the coupon with a model that follows every unit, and uses none of the code. The model takes
// the order's quote as given.
import json { Json }
import server/scenarios { Reply, TestClient }
import ./scenes {
  add, answer, conflict_in, count_shelf, enter, give_goodwill, move_to, open_shop, pay, sign_up,
  stock_of, uses_of_coupon, waiting_at, with_server,
}

with scenarios

type Good = ebook | mug | sofa | wine

// In the order of their ids.
table Sender   | id: Str        | warehouse: Str | method: Str {
  north_parcel | "north.parcel" | "north"        | "post"
  south_bulky  | "south.bulky"  | "south"        | "van"
  south_parcel | "south.parcel" | "south"        | "post"
}

const stocked: List<(Good, Text)> = [
  (:mug, "north"),
  (:wine, "north"),
  (:mug, "south"),
  (:sofa, "south"),
]

type Few = Int where 0 <= it <= 3
type Some = Int where 1 <= it <= 3
type Amount = Int where 0 <= it <= 3000

// The mugs are 2 more than this, and come from both warehouses if they're over 3.
data Cart { ebooks: Few, mugs: Few, sofas: Few, wines: Few, price: Amount, discount: Amount }

type Canceller = shopper | manager(restocks: Bool)

type Move =
  | send(Sender, is_packed_right: Bool)
  | cancel_all(Canceller)
  | cancel_shipment(Canceller, Sender)
  | cancel_units(Canceller, Sender, Good, Some)
  | take_back(Sender?, Good, Some, restocks: Bool)
  | give(Amount)
  | give_all_but(Amount)
  | count(shelf: Few, on_shelf: Few)  // The shelf is a position in `stocked`.

// What the replies have.
data Line { sku: Text, quantity: Int, price_cents: Int, discount_cents: Int, tax_cents: Int }
data Quoted { warehouse: Text, kind: Text, items: Map<Text, Int>, price_cents: Int, tax_cents: Int }
data Quote is Json { lines: List<Line>, shipments: List<Quoted>, coupon: Text?, total_cents: Int }
data Shipment is Json { id: Text, status: Text, items: Map<Text, Int> }
data Slip is Json { shipment: Text, items: Map<Text, Int> }

data Refund is Json {
  reason: Text,
  items: Map<Text, Int>,
  cents: Int,
  tax_cents: Int,
  withheld_cents: Int,
}

type Fate = waiting | sent | cancelled | returned

// A download has no sender, and starts as sent.
data Unit { sku: Text, sender: Sender?, fate: Fate, is_restocked: Bool = false }

type Model {
  manager: TestClient,
  ann: TestClient,
  path: Text,
  quote: Quote,
  units: List<Unit>,
  refunds: List<Refund> = [],
  // To each shelf, as far as counts have shown.
  supplied: List<Int> = List.filled(stocked.size, 3),
}

fn Quoted.sender(self) -> Sender {
  Sender.all.first_where(sender => sender.id == "{@warehouse}.{@kind}") else panic("a sender")
}

fn place(cart: Cart) -> Model {
  (manager, ann) = (open_shop(), sign_up("ann"))
  for (good, warehouse) in stocked {
    enter(manager, "stock/{good.name}/{warehouse}", `{"units":3}`)
  }

  enter(manager, "products/mug", `{"name":"Mug","kind":"parcel","price_cents":` + "{cart.price}}")
  enter(manager, "coupons/odd", `{"discount":{"cents":` + "{cart.discount}}}")
  for (sku, units) in [("ebook", cart.ebooks), ("sofa", cart.sofas), ("wine", cart.wines)] {
    if units > 0 { _ = add(ann, sku, units) }
  }

  _ = add(ann, "mug", cart.mugs + 2)
  _ = answer(ann, "coupon", `{"code":"odd"}`)
  _ = answer(ann, "age", `{"birth_date":"1990-05-17"}`)
  shown = move_to(ann, "GB", "N1 9GU")
  senders = Sender.all.filter(sender => shown.contains(sender.id))
  methods = Map.of(senders, sender => (copy sender.id, copy sender.method))
  _ = answer(ann, "delivery", json.object().put("methods", methods).finish())

  path = pay(ann)
  quote = json.decode<Quote>(ann.get(path).json_at("quote"))
  var units = List.filled(cart.ebooks, Unit { sku: "ebook", sender: none, fate: :sent })
  for shipment in quote.shipments {
    for sku, count in shipment.items {
      units.grow_by(count, Unit { sku, sender: shipment.sender(), fate: :waiting })
    }
  }

  Model { manager, ann, path, quote, units }
}

// The positions of the units that pass a test.
fn Model.those(self, test_unit: fn(Unit) -> Bool) -> List<Int> {
  List.filled_by(@units.size, i => i).filter(i => test_unit(@units[i]))
}

fn Model.tally(self, positions: [Int]) -> Map<Text, Int> {
  var items = Map<Text, Int>()
  for i in positions { items.increment(@units[i].sku) }
  items
}

fn Model.items_in(self, sender: Sender) -> Map<Text, Int> {
  @tally(@those(unit => unit.sender == sender and unit.fate is not :cancelled))
}

fn Model.status_of(self, sender: Sender) -> Str {
  fates = @units.filter(unit => unit.sender == sender).map(unit => unit.fate)
  if fates.has(:waiting) { return "waiting" }
  if fates.all(fate => fate is :cancelled) { "cancelled" } else { "sent" }
}

// Why this shipment can't be acted on, if it has to have this status.
fn Model.refusal(self, sender: Sender, status: Str) -> Text? {
  if not @units.any(unit => unit.sender == sender) { return "no_such_shipment" }
  if @status_of(sender) == status { none } else { "not_{status}" }
}

fn Model.play(edit self, move: Move) {
  match move {
    :send(sender, is_packed_right) => {
      var items = @items_in(sender)
      if items.is_empty() or not is_packed_right { items.increment("mug") }
      body = json.object().put("shipment", sender.id).put("items", items).put("tracking", "T")
      reply = @manager.post("/manage{@path}/dispatches", body.finish())
      if @refusal(sender, "waiting") is some(code) {
        expect conflict_in(reply) == code
      } else if not is_packed_right {
        expect conflict_in(reply) == "shipment_changed"
      } else {
        expect reply.status() == 200
        for i in @those(unit => unit.sender == sender and unit.fate is :waiting) {
          @units[i].fate = :sent
        }
      }
    }
    :cancel_all(by) => {
      chosen = @those(unit => unit.fate is :waiting)
      @cancel(by, json.object(), chosen, if chosen.is_empty() { "not_waiting" } else { none })
    }
    :cancel_shipment(by, sender) => {
      chosen = @those(unit => unit.sender == sender and unit.fate is :waiting)
      @cancel(by, json.object().put("shipment", sender.id), chosen, @refusal(sender, "waiting"))
    }
    :cancel_units(by, sender, good, count) => {
      (chosen, shortage) = @choose(sender, good, count, :waiting)
      body = body_for(sender, good, count)
      @cancel(by, body, chosen, @refusal(sender, "waiting") else shortage)
    }
    :take_back(sender, good, count, restocks) => {
      (chosen, shortage) = @choose(sender, good, count, :sent)
      refusal = if sender is some(from) { @refusal(from, "sent") else shortage } else { shortage }
      body = body_for(sender, good, count).put("restock", restocks)
      reply = @manager.post("/manage{@path}/returns", body.finish())
      @refund(reply, refusal, chosen, :returned, restocks)
    }
    :give(cents) => @give(cents)
    :give_all_but(cents) => @give(@unrefunded() - cents)
    :count(shelf, on_shelf) => @count(shelf, on_shelf)
  }

  @compare()
}

fn Model.units_from(self, shelf: Int) -> List<Unit> {
  (good, warehouse) = stocked[shelf]
  @units.filter(unit => unit.sku == good.name and unit.sender?.warehouse == warehouse)
}

// A unit is off its shelf once it's sent or written off, until it's restocked.
fn Model.count(edit self, shelf: Int, on_shelf: Int) {
  ((good, warehouse), units) = (stocked[shelf], @units_from(shelf))
  reply = count_shelf(@manager, good.name, warehouse, on_shelf)
  waiting = units.count(unit => unit.fate is :waiting)
  if on_shelf < waiting {
    expect conflict_in(reply) == "too_few_on_shelf"
    return
  }

  expect reply.status() == 204 and stock_of(@manager, good.name, warehouse) + waiting == on_shelf
  @supplied[shelf] =
    on_shelf + units.count(unit => unit.fate is not :waiting and not unit.is_restocked)
}

fn Model.unrefunded(self) -> Int { @quote.total_cents - @refunds.sum(refund => refund.cents) }

fn Model.give(edit self, cents: Int) {
  reply = give_goodwill(@manager, @path, cents)
  if cents < 1 {
    expect reply.status() == 400
  } else if cents > @unrefunded() {
    expect conflict_in(reply) == "too_much_refunded"
  } else {
    expect reply.status() == 200 and reply.body == @ann.get(@path).body
    @refunds.push(Refund {
      reason: "goodwill",
      items: Map(),
      cents,
      tax_cents: 0,
      withheld_cents: 0,
    })
  }
}

fn body_for(sender: Sender?, good: Good, count: Int) -> json.Writer {
  body = json.object().object("items", json.object().put(good.name, count))
  if sender is some(from) { body.put("shipment", from.id) } else { body }
}

fn Model.choose(self, sender: Sender?, good: Good, count: Int, fate: Fate) -> (List<Int>, Text?) {
  found = @those(unit => unit.sender == sender and unit.sku == good.name and unit.fate == fate)
  if found.size < count { ([], "too_many_units") } else { (copy found[..count], none) }
}

fn Model.cancel(edit self, by: Canceller, take body: json.Writer, chosen: [Int], refusal: Text?) {
  reply = match by {
    :shopper => @ann.post("{@path}/cancellations", body.finish())
    :manager(restocks) =>
      @manager.post("/manage{@path}/cancellations", body.put("restock", restocks).finish())
  }

  @refund(reply, refusal, chosen, :cancelled, by is not :manager(false))
}

fn Model.refund(
  edit self,
  reply: Reply,
  refusal: Text?,
  chosen: [Int],
  fate: Fate,
  restocks: Bool,
) {
  if refusal is some(code) {
    expect conflict_in(reply) == code
    return
  }

  expect reply.status() == 200 and reply.body == @ann.get(@path).body
  (old_cents, old_tax) = @worth_of_refunded()
  for i in chosen { (@units[i].fate, @units[i].is_restocked) = (fate, restocks) }
  (new_cents, new_tax) = @worth_of_refunded()
  cents = min(new_cents - old_cents, @unrefunded())
  @refunds.push(Refund {
    reason: if fate is :cancelled { "cancellation" } else { "return" },
    items: @tally(chosen),
    cents,
    tax_cents: new_tax - old_tax,
    withheld_cents: new_cents - old_cents - cents,
  })
}

// What she paid for all that's been cancelled or returned, and how much of that was tax.
fn Model.worth_of_refunded(self) -> (Int, Int) {
  var net = 0, tax = 0
  for line in @quote.lines {
    k = @units.count(unit => unit.sku == line.sku and unit.fate is :cancelled | :returned)
    net += (line.price_cents * line.quantity - line.discount_cents) * k / line.quantity
    tax += line.tax_cents * k / line.quantity
  }

  for shipment in @quote.shipments.filter(each => @status_of(each.sender()) == "cancelled") {
    net += shipment.price_cents
    tax += shipment.tax_cents
  }

  (net + tax, tax)
}

fn Model.compare(self) {
  order = @ann.get(@path)
  shipments = @quote.shipments.map(each => {
    sender = each.sender()
    Shipment { id: sender.id, status: @status_of(sender), items: @items_in(sender) }
  })

  expect json.decode<List<Shipment>>(order.json_at("shipments")) == shipments
  expect json.decode<List<Refund>>(order.json_at("refunds")) == @refunds
  expect json.decode<Quote>(order.json_at("quote")) == @quote

  for warehouse in ["north", "south"] {
    waiting = shipments.filter(each => each.status == "waiting" and each.id.starts_with(warehouse))
    expect json.decode<List<Slip>>(waiting_at(@manager, warehouse).json_at("items"))
      == waiting.map(each => Slip { shipment: each.id, items: each.items })
  }

  for shelf, (good, warehouse) in stocked {
    gone = @units_from(shelf).count(unit => not unit.is_restocked)
    expect stock_of(@manager, good.name, warehouse) == @supplied[shelf] - gone
  }

  is_all_cancelled = @units.all(unit => unit.fate is :cancelled)
  expect uses_of_coupon(@manager) == Int(@quote.coupon is not none and not is_all_cancelled)

  (refunded, charged) = (@refunds.sum(refund => refund.cents), order.int_at("charge.cents"))
  expect if is_all_cancelled { refunded == charged } else { refunded <= charged }
}

type Moves = List<Move> where it.size <= 10

// Drawn moves are often refused, so it ends by counting each shelf, and refunding whatever is left,
// a unit at a time.
test "an order agrees with the model after every move" (cart: Cart, moves: Moves) {
  set_time_limit(5m)
  with_server(() => {
    var model = place(cart)
    for move in moves { model.play(move) }
    for shelf in 0..stocked.size { model.play(:count(shelf, 3)) }
    for unit in copy model.units {
      good = Good.from_name(unit.sku) else panic("a good")
      if unit.fate is :sent { model.play(:take_back(unit.sender, good, 1, true)) }
      if unit.fate is :waiting and unit.sender is some(sender) {
        model.play(:cancel_units(:shopper, sender, good, 1))
      }
    }

    expect model.units.all(unit => unit.fate is :cancelled | :returned)
  })
}

type Pieces = List<(Amount, Sender, Good, Some)> where it.size <= 4

test "cancelling all of an order refunds just its tax, after any goodwill and in any pieces" (
  cart: Cart,
  pieces: Pieces,
  left: Amount,
) {
  set_time_limit(5m)
  with_server(() => {
    var model = place(Cart { ..cart, ebooks: 0 })
    for (cents, sender, good, count) in pieces {
      model.play(:give(cents))
      model.play(:cancel_units(:shopper, sender, good, count))
    }

    model.play(:give_all_but(left))
    for sender in Sender.all { model.play(:cancel_shipment(:shopper, sender)) }
    order = model.ann.get(model.path)
    expect json.decode<List<Refund>>(order.json_at("refunds")).sum(refund => refund.tax_cents)
      == order.int_at("quote.tax_cents")
  })
}

test "a line in two shipments is refunded as one" {
  with_server(() => {
    var model = place(Cart { ebooks: 0, mugs: 3, sofas: 1, wines: 1, price: 333, discount: 1001 })
    model.play(:cancel_units(:shopper, :south_parcel, :mug, 1))
    if each(true, false) {
      model.play(:send(:north_parcel, true))
      model.play(:take_back(:north_parcel, :mug, 2, true))
    }

    model.play(:cancel_all(:shopper))
  })
}
