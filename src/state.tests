// These tests break each rule in `State.rules` on purpose. The routes never do, so nothing else
// would notice if a rule were weakened or removed.
import time { Date }
import ./catalog { Items, Product }
import ./checkout { Payment }
import ./coupons { Coupon }
import ./fulfillment { Dispatch }
import ./money { Cents }
import ./places { Address, Area, Place }
import ./quote { PricedLine, Shipment }
import ./refunds { Refund }
import ./zones { Zone }

const mug = Product { name: "Mug", kind: :parcel, price_cents: 1000 }

fn quote_for_mug(total_cents: Cents) -> Quote {
  var items: Items = Map()
  items["mug"] = 1
  Quote {
    address: none,
    lines: [
      PricedLine {
        sku: "mug",
        name: "Mug",
        quantity: 1,
        price_cents: total_cents,
        discount_cents: 0,
        tax_cents: 0,
      },
    ],
    shipments: [
      Shipment {
        warehouse: "north",
        kind: :parcel,
        items,
        method: "post",
        days: 1,
        price_cents: 0,
        tax_cents: 0,
      },
    ],
    downloads: Map(),
    coupon: none,
    subtotal_cents: total_cents,
    discount_cents: 0,
    delivery_cents: 0,
    tax_cents: 0,
    total_cents,
  }
}

// Ann has confirmed 1,000 cents for a mug. One coupon has a use left, and the other has none.
fn first_state() -> State {
  var state = State {}
  state.shop.products.put("mug", mug)
  state.shop.stock.put(("mug", "north"), 5)
  state.shop.coupons.put("once", Coupon { discount: :cents(1), max_uses: 1 })
  state.shop.coupons.put("spent", Coupon { discount: :cents(1), max_uses: 1 })
  state.shop.coupon_uses.put("spent", 1)

  var checkout = Checkout()
  expect checkout.confirm(quote_for_mug(1000), 1000)
  state.checkouts.put("ann", Private("ann", checkout))
  state
}

// Returns whether the rules let this user make this edit to `first_state`.
fn is_allowed(user_id: Str, make_edit: fn(edit State)) -> Bool {
  is_allowed_from(first_state(), user_id, make_edit)
}

fn is_allowed_from(before: State, user_id: Str, make_edit: fn(edit State)) -> Bool {
  role = if user_id == "manager" { manager_role } else { 0 }
  var after = copy before, tx = saved_state.fake_tx(user_id, Moment.epoch(), role)
  make_edit(edit after)
  saved_state.run_rules(before, after, edit tx)
  tx.broken_rule is none
}

test "only the manager changes the shop" {
  user_id = each("manager", "ann")
  is_manager = user_id == "manager"
  expect is_allowed(user_id, state => state.shop.products.put("cup", mug)) == is_manager

  zone = Zone { areas: [Area { country: "GB" }], services: [] }
  expect is_allowed(user_id, state => state.shop.zones.put("uk", zone)) == is_manager
  expect is_allowed(user_id, state => state.shop.tax_rates.put("GB", [])) == is_manager

  coupon = Coupon { discount: :percent(100) }
  expect is_allowed(user_id, state => state.shop.coupons.put("free", coupon)) == is_manager
}

test "a product is never removed" {
  expect not is_allowed("manager", state => state.shop.products.remove("mug"))
}

test "a shopper changes only her own checkout" {
  anns = Private("ann", Checkout())
  expect is_allowed("ann", state => state.checkouts.put("ann", anns))
  expect not is_allowed("bo", state => state.checkouts.put("ann", anns))
  expect not is_allowed("bo", state => state.checkouts.put("bo", anns))
}

table Answer | is_kept_by_order: Bool {
  cart       | false
  address    | true
  birth_date | true
  payment    | true
  coupon     | false
  confirmed  | false
  deliveries | false
}

fn give(edit checkout: Checkout, answer: Answer) {
  match answer {
    :cart => checkout.cart = Map.of_pairs([("mug", 1), ("pot", 1)])
    :address => checkout.address = Address {
      name: "Ann",
      street: "1",
      city: "Town",
      postcode: "",
      country: "GB",
    }
    :deliveries => checkout.pick(
      Map.of_pairs([("north.parcel", "post"), ("south.bulky", "van")]),
      Map.of_pairs([("north.parcel", mugs(1))]),
    )
    :birth_date => checkout.birth_date = Date.of(1990, 5, 17)
    :payment => checkout.payment = Payment {
      card: :test_approved,
      billing: Place { country: "GB", postcode: "" },
    }
    :coupon => checkout.coupon = "once"
    :confirmed => expect checkout.confirm(quote_for_mug(1000), 1000)
  }
}

// A checkout with every answer but these.
fn lacking(left_out: [Answer]) -> Checkout {
  var checkout = Checkout()
  for answer in Answer.all.filter(answer => not left_out.has(answer)) {
    give(edit checkout, answer)
  }

  checkout
}

fn state_with(checkout: Checkout) -> State {
  var state = first_state()
  state.checkouts.put("ann", Private("ann", checkout))
  state
}

fn may_edit(was: Checkout, edited: Checkout) -> Bool {
  is_allowed_from(
    state_with(was),
    "ann",
    state => state.checkouts.put("ann", Private("ann", edited)),
  )
}

test "giving one answer erases no other" {
  (given, erased) = (each(Answer.all), each(Answer.all))
  expect may_edit(lacking([given]), lacking([]))
  expect may_edit(lacking([given]), lacking([erased])) == (given == erased)
}

test "an edit to one line or one pick leaves the others" {
  var edited = lacking([])
  edited.remove_line("mug")
  expect may_edit(lacking([]), edited)
  expect not may_edit(lacking([]), lacking([:cart]))

  edited = lacking([])
  _ = edited.deliveries.swap_remove("south.bulky")
  expect not may_edit(lacking([]), edited)
  edited.deliveries = Map()
  edited.holds = Map()
  expect may_edit(lacking([]), edited)
}

test "her first pick, and no other edit, unpins her shipments until she confirms" {
  (unpicked, picked) = (lacking([:deliveries]), lacking([]))
  var reconfirmed = copy picked
  give(edit reconfirmed, :confirmed)
  expect may_edit(unpicked, picked) and not may_edit(unpicked, reconfirmed)
  expect may_edit(picked, reconfirmed) and not may_edit(reconfirmed, picked)

  reconfirmed.remove_line("mug")
  expect not may_edit(picked, reconfirmed)
}

test "an edit to another answer leaves her holds" {
  var edited = lacking([])
  edited.remove_line("mug")
  edited.holds = Map()
  expect not may_edit(lacking([]), edited)
}

test "a country that's entered exists, and one that was saved may stay" {
  (country, exists) = each(("JE", true), ("UK", false))
  expect is_allowed("manager", state => state.shop.tax_rates.put(country, [])) == exists
  zone = Zone { areas: [Area { country: "GB" }, Area { country }], services: [] }
  expect is_allowed("manager", state => state.shop.zones.put("far", zone)) == exists

  var moved = lacking([])
  if each(true, false) {
    moved.address = Address { name: "Ann", street: "1", city: "Town", postcode: "", country }
  } else {
    moved.payment = Payment { card: :test_approved, billing: Place { country, postcode: "" } }
  }

  expect may_edit(lacking([]), moved) == exists
  var edited = copy moved
  edited.remove_line("mug")
  expect may_edit(moved, edited)
}

test "an order leaves her address, date of birth and card" {
  erased = each(Answer.all)
  is_kept = is_allowed_from(state_with(lacking([])), "ann", state => {
    order_mug(edit state, "1", 1000)
    state.checkouts.put("ann", Private("ann", lacking([:confirmed, erased])))
  })

  expect is_kept == not erased.is_kept_by_order
}

test "a removed member's checkout is deleted, and nobody else's is" {
  var state = State {}, tx = saved_state.fake_tx("ann", Moment.epoch())
  for owner in ["ann", "bo"] { state.checkouts.put(owner, Private(owner, Checkout())) }
  state.remove_member(edit tx, "ann")
  expect state.checkouts.all().keys() == ["bo"]
}

// Saves Ann's order, and empties her checkout.
fn save_order(edit state: State, id: Str, quote: Quote) {
  state.orders.put(("ann", id), Private("ann", Order { placed_at: Moment.epoch(), quote }))
  state.fulfillments.put(("ann", id), Private("ann", fulfillment.of_new_order(quote)))
  state.checkouts.put("ann", Private("ann", Checkout()))
}

fn order_mug(edit state: State, id: Str, cents: Cents) {
  save_order(edit state, id, quote_for_mug(cents))
  state.charges.put(("ann", id), Charge { card: :test_approved, cents })
  state.shop.stock.put(("mug", "north"), state.shop.stock_at("mug", "north") - 1)
}

test "a shopper is charged once, for the total that she last confirmed" {
  expect is_allowed("ann", state => order_mug(edit state, "1", 1000))
  expect not is_allowed("ann", state => order_mug(edit state, "1", each(999, 1001)))
  expect not is_allowed("ann", state => for id in ["1", "2"] { order_mug(edit state, id, 1000) })
  expect not is_allowed("ann", state => {
    order_mug(edit state, "1", 1000)
    state.checkouts = first_state().checkouts
  })
}

test "an order is paid for, and neither it nor its charge ever changes" {
  expect not is_allowed("ann", state => {
    order_mug(edit state, "1", 1000)
    state.charges.remove(("ann", "1"))
  })

  var ordered = first_state()
  order_mug(edit ordered, "1", 1000)
  expect not is_allowed_from(ordered, "manager", state => state.orders.remove(("ann", "1")))
  expect not is_allowed_from(ordered, "manager", state => state.charges.remove(("ann", "1")))
}

test "an order is the quote that she last confirmed, even if it's free, and uses that up" {
  var before = first_state(), checkout = Checkout()
  free = Quote { ..quote_for_mug(0), shipments: [] }
  expect checkout.confirm(free, 0)
  before.checkouts.put("ann", Private("ann", checkout))

  expect is_allowed_from(before, "ann", state => save_order(edit state, "1", free))
  expect not is_allowed_from(before, "ann", state => save_order(edit state, "1", Quote {
    ..free,
    downloads: Map.of_pairs([("film", 1)]),
  }))

  expect not is_allowed_from(
    before,
    "ann",
    state => for id in ["1", "2"] { save_order(edit state, id, free) },
  )
  expect not is_allowed_from(before, "ann", state => {
    save_order(edit state, "1", free)
    state.checkouts.put("ann", Private("ann", checkout))
  })
}

test "only the manager or an order moves stock" {
  expect is_allowed("manager", state => state.shop.stock.put(("mug", "north"), 4))
  expect not is_allowed("ann", state => state.shop.stock.put(("mug", "north"), 4))
  expect not is_allowed("ann", state => {
    order_mug(edit state, "1", 1000)
    state.shop.stock.put(("mug", "north"), 5)
  })
}

test "an order takes just the stock that it ships, from the warehouse that sends it" {
  (sku, warehouse) = each(("mug", "south"), ("pot", "north"))
  var before = first_state()
  before.shop.stock.put((sku, warehouse), 5)

  // The total is right in each of these.
  expect not is_allowed_from(before, "ann", state => {
    order_mug(edit state, "1", 1000)
    state.shop.stock.put(("mug", "north"), 5)
    state.shop.stock.put((sku, warehouse), 4)
  })

  expect not is_allowed_from(before, "ann", state => {
    order_mug(edit state, "1", 1000)
    state.shop.stock.put(("cup", "west"), 1)
    state.shop.stock.put((sku, warehouse), 4)
  })
}

test "a manager's own order takes its stock too" {
  before = first_state()
  takes_stock = each(true, false)
  var after = copy before, tx = saved_state.fake_tx("ann", Moment.epoch(), manager_role)
  order_mug(edit after, "1", 1000)
  if not takes_stock { after.shop.stock.put(("mug", "north"), 5) }
  saved_state.run_rules(before, after, edit tx)
  expect (tx.broken_rule is none) == takes_stock
}

test "a coupon's uses are counted, and stay within its limit" {
  expect is_allowed("ann", state => state.shop.coupon_uses.put("once", 1))
  expect not is_allowed("ann", state => state.shop.coupon_uses.put("spent", 2))
  expect not is_allowed("ann", state => state.shop.coupon_uses.remove("spent"))
}

test "an order counts a use of its coupon" {
  var before = first_state(), checkout = Checkout()
  free = Quote { ..quote_for_mug(0), shipments: [], coupon: "once" }
  expect checkout.confirm(free, 0)
  before.checkouts.put("ann", Private("ann", checkout))

  expect not is_allowed_from(before, "ann", state => save_order(edit state, "1", free))
  expect is_allowed_from(before, "ann", state => {
    save_order(edit state, "1", free)
    state.shop.coupon_uses.put("once", 1)
  })
}

test "a shopper has at most 10,000 orders" {
  earlier = each(9_999, 10_000)
  var before = first_state()
  order = Private("ann", Order { placed_at: Moment.epoch(), quote: quote_for_mug(0) })
  for i in 0..earlier { before.orders.put(("ann", "{i}"), order) }
  expect is_allowed_from(before, "ann", state => order_mug(edit state, "new", 1000))
    == (earlier < 10_000)
}

test "all of a new order is waiting to be sent" {
  expect not is_allowed("ann", state => {
    order_mug(edit state, "1", 1000)
    state.fulfillments.remove(("ann", "1"))
  })

  expect not is_allowed("ann", state => {
    order_mug(edit state, "1", 1000)
    sent = fulfillment.of_older_order(quote_for_mug(1000))
    state.fulfillments.put(("ann", "1"), Private("ann", sent))
  })
}

// Ann has ordered the mug, and it's waiting.
fn ordered_state() -> State {
  var state = first_state()
  order_mug(edit state, "1", 1000)
  state
}

fn follow_up(edit state: State, make_edit: fn(edit Fulfillment)) {
  var edited: Fulfillment =
    opened(state.fulfillments.get(("ann", "1")) else panic("she has ordered"))
  make_edit(edit edited)
  state.fulfillments.put(("ann", "1"), Private("ann", edited))
}

fn mugs(units: Int) -> Items {
  if units == 0 { Map() } else { Map.of_pairs([("mug", units)]) }
}

fn send_mugs(edit state: State, units: Int, tracking: Str = "RM1") {
  dispatch = Dispatch { items: mugs(units), tracking, sent_at: Moment.epoch() }
  follow_up(edit state, it => it.shipments[0].dispatch = dispatch)
}

test "only the manager sends a shipment, once, with just its units" {
  var state = ordered_state()
  expect is_allowed_from(state, "manager", after => send_mugs(edit after, 1))
  expect not is_allowed_from(state, "ann", after => send_mugs(edit after, 1))
  expect not is_allowed_from(state, "manager", after => send_mugs(edit after, each(0, 2)))

  send_mugs(edit state, 1)
  expect not is_allowed_from(state, "manager", after => send_mugs(edit after, 1, "RM2"))
  expect not is_allowed_from(state, "manager", after => {
    follow_up(edit after, it => it.shipments[0].dispatch = none)
  })
}

test "an order gains no units, and its shipments stay with their warehouses" {
  expect not is_allowed_from(ordered_state(), "manager", state => {
    follow_up(edit state, it => match each(0..5) {
      0 => it.shipments[0].kept = mugs(2)
      1 => it.downloads = mugs(1)
      2 => it.shipments[0].warehouse = "south"
      3 => it.shipments[0].kind = :bulky
      else => it.shipments.clear()
    })
  })
}

test "a fulfillment is its order's, and is never removed" {
  waiting = fulfillment.of_new_order(quote_for_mug(1000))
  expect not is_allowed_from(ordered_state(), "manager", state => match each(0..3) {
    0 => state.fulfillments.remove(("ann", "1"))
    1 => state.fulfillments.put(("ann", "1"), Private("bo", waiting))
    else => state.fulfillments.put(("ann", "2"), Private("ann", waiting))
  })
}

fn sent_state() -> State {
  var state = ordered_state()
  send_mugs(edit state, 1)
  state
}

fn add_refund(edit state: State, items: Items, cents: Cents) {
  refund = Refund { reason: :returned, items, cents, tax_cents: 0, at: Moment.epoch() }
  follow_up(edit state, it => it.refunds.push(refund))
}

fn refund_mug(edit state: State, cents: Cents = 1000) {
  follow_up(edit state, it => it.shipments[0].kept = Map())
  add_refund(edit state, mugs(1), cents)
}

test "only the manager takes a return, for no more than the charge" {
  expect is_allowed_from(sent_state(), "manager", state => refund_mug(edit state))
  expect not is_allowed_from(sent_state(), "ann", state => refund_mug(edit state))
  expect not is_allowed_from(sent_state(), "manager", state => refund_mug(edit state, 1001))
}

test "a unit is refunded once, as it leaves the order" {
  var state = sent_state()
  expect not is_allowed_from(state, "manager", after => add_refund(edit after, mugs(1), 0))
  expect not is_allowed_from(state, "manager", after => {
    follow_up(edit after, it => it.shipments[0].kept = Map())
    if each(true, false) { add_refund(edit after, mugs(0), 0) }
  })

  refund_mug(edit state, 500)
  expect not is_allowed_from(state, "manager", after => refund_mug(edit after, 500))
  expect not is_allowed_from(state, "manager", after => {
    follow_up(edit after, it => if each(true, false) {
      it.refunds.clear()
    } else {
      it.refunds[0].cents = 1
    })
  })
}

test "stock comes back only as it leaves an order, to its own warehouse" {
  (sku, warehouse, units) = (each("mug", "pot"), each("north", "south"), each(1, 2))
  is_kept = is_allowed_from(sent_state(), "manager", state => {
    refund_mug(edit state)
    state.shop.stock.put((sku, warehouse), state.shop.stock_at(sku, warehouse) + units)
  })

  expect is_kept == (sku == "mug" and warehouse == "north" and units == 1)
}

test "a shopper cancels only her own order, and all of it refunds just the charge" {
  (user_id, cents) = (each("ann", "bo", "manager"), each(999, 1000, 1001))
  is_kept = is_allowed_from(ordered_state(), user_id, state => {
    refund_mug(edit state, cents)
    state.shop.stock.put(("mug", "north"), 5)
  })

  expect is_kept == (user_id != "bo" and cents == 1000)
}

test "a cancellation lets a shopper move no other stock" {
  expect not is_allowed_from(ordered_state(), "ann", state => {
    refund_mug(edit state)
    state.shop.stock.put(each(("mug", "north"), ("mug", "south")), 6)
  })
}

fn add_goodwill(edit state: State, cents: Cents, items: Items = Map()) {
  refund = Refund { reason: :goodwill, items, cents, tax_cents: 0, at: Moment.epoch() }
  follow_up(edit state, it => it.refunds.push(refund))
}

test "only the manager gives goodwill, for no more than the charge" {
  (user_id, cents) = (each("ann", "bo", "manager"), each(1000, 1001))
  expect is_allowed_from(ordered_state(), user_id, state => add_goodwill(edit state, cents))
    == (user_id == "manager" and cents == 1000)
}

test "a shopper may cancel after goodwill, and the two add up to just the charge" {
  var before = ordered_state()
  add_goodwill(edit before, 300)
  cents = each(699, 700, 701, 1000)
  expect is_allowed_from(before, "ann", state => refund_mug(edit state, cents)) == (cents == 700)
}

test "goodwill changes no shipment, no stock, no coupon's uses and no earlier refund" {
  var before = ordered_state()
  add_goodwill(edit before, 300)
  expect is_allowed_from(before, "manager", state => add_goodwill(edit state, 1))
  expect not is_allowed_from(before, "manager", state => {
    add_goodwill(edit state, 1)
    match each(0..4) {
      0 => send_mugs(edit state, 1)
      1 => state.shop.stock.put(("mug", "north"), 5)
      2 => state.shop.coupon_uses.put("once", 1)
      else => follow_up(edit state, it => it.refunds[0].cents = 1)
    }
  })

  expect not is_allowed_from(before, "manager", state => {
    follow_up(edit state, it => it.shipments[0].kept = Map())
    add_goodwill(edit state, 700, mugs(1))
  })
}

test "no unit is both sent and cancelled" {
  expect not is_allowed_from(ordered_state(), "manager", state => {
    refund_mug(edit state)
    send_mugs(edit state, 1)
  })

  var cancelled = ordered_state()
  refund_mug(edit cancelled)
  expect not is_allowed_from(cancelled, "manager", state => send_mugs(edit state, each(0, 1)))
}

test "a change is to at most one order" {
  var before = ordered_state()
  save_order(edit before, "2", quote_for_mug(1000))
  expect not is_allowed_from(before, "manager", state => {
    send_mugs(edit state, 1)
    state.fulfillments.put(
      ("ann", "2"),
      state.fulfillments.get(("ann", "1")) else panic("it's there"),
    )
  })
}

test "a use comes back only with the last unit of an order, and not to a later coupon" {
  (is_cancelled, deletions, uses) = (each(true, false), each(0, 1), each(0, 1))
  var before = first_state()
  save_order(edit before, "1", Quote { ..quote_for_mug(1000), coupon: "once" })
  before.shop.coupon_uses.put("once", 2)
  before.shop.coupon_deletions.put("once", deletions)
  if not is_cancelled { send_mugs(edit before, 1) }
  is_kept = is_allowed_from(before, "manager", state => {
    refund_mug(edit state)
    state.shop.coupon_uses.put("once", uses)
  })

  expect is_kept == (is_cancelled and deletions == 0 and uses == 1)
  expect not is_allowed_from(before, "manager", state => state.shop.coupon_uses.put("once", 1))
  expect not is_allowed_from(before, "manager", state => {
    refund_mug(edit state)
    state.shop.coupon_uses.put("spent", 0)
  })
}

test "deleting a coupon is counted, and only the manager does so" {
  expect not is_allowed("manager", state => state.shop.coupons.remove("once"))
  expect not is_allowed("ann", state => state.shop.coupon_deletions.put("once", 1))
  expect is_allowed("manager", state => {
    state.shop.coupons.remove("once")
    state.shop.coupon_deletions.put("once", 1)
  })

  var deleted = first_state()
  deleted.shop.coupon_deletions.put("once", 1)
  expect not is_allowed_from(
    deleted,
    "manager",
    state => state.shop.coupon_deletions.remove("once"),
  )
}
