// Plays generated shopping trips through the real routes, in the shop of scenes.tests. After each
// move it compares her answers, every step and the prices with a model that uses none of the code.
// The model doesn't choose the split. It checks the one that it's shown, and prices that.
//
// These trips are short, since each runs a server. But unlike the `DirectTrip` of ordering.tests,
// they catch a wrong price, tax or discount, a wrong reason or refusal, a slip in a route or in the
// store's rules, and an answer that's lost in a crash.
import json { Json }
import server/scenarios { Reply, TestClient, kill, start }
import ./scenes {
  add, answer, enter, give_card, move_to, open_shop, sign_up, steps_in, stock_of, with_server,
}

with scenarios

// In the order of their skus.
table Good | kind: Str  | minimum_age: Int | tax_class: Str | tax_percent: Int {
  ebook    | "download" | 0                | "reduced"      | 5
  mug      | "parcel"   | 0                | "standard"     | 20
  sample   | "download" | 0                | "exempt"       | 0
  sofa     | "bulky"    | 0                | "standard"     | 20
  wine     | "parcel"   | 18               | "standard"     | 20
}

table Home  | country: Str | postcode: Str {
  london    | "GB"         | "N1 9GU"
  leeds     | "GB"         | "LS1 1UR"
  highlands | "GB"         | "iv1 1aa"
  nowhere   | "GB"         | "IV1"
  paris     | "FR"         | "75001"
}

// In the order of their ids.
table Sender   | id: Str        | warehouse: Str | kind: Str {
  north_parcel | "north.parcel" | "north"        | "parcel"
  south_bulky  | "south.bulky"  | "south"        | "bulky"
  south_parcel | "south.parcel" | "south"        | "parcel"
}

type Method = post | express | van

// None if it isn't offered.
table delivery_cents(home: Home, sender: Sender, method: Method, units: Int) -> Int? {
  :london or :leeds | :north_parcel | :post    | _ => 400
  :london or :leeds | :north_parcel | :express | _ => 900
  :london or :leeds | :south_parcel | :post    | _ => 300 + 50 * units
  :london or :leeds | :south_bulky  | :van     | _ => 2500
  :highlands        | :north_parcel | :post    | _ => 700
  _                 | _             | _        | _ => none
}

type Few = Int where 0 <= it <= 3
type Amount = Int where 0 <= it <= 3000
data Card { is_good: Bool, is_british: Bool }
data Offer { cents: Amount, only: Good?, max_uses: Few? }

type Move =
  | want(Good, Few)
  | move_to(Home)
  | pick(Sender, Method)
  | forget_picks
  | give_age(is_adult: Bool)
  | give_card(Card)
  | use_coupon(Bool)
  | confirm(is_right_total: Bool)
  | order
  | restock(Good, Sender, Few)
  | reprice(Good, Amount)
  | take_off_sale(Good)
  | offer(Offer)
  | crash

// What the replies have.
data Shipment is Json { id: Text, items: Map<Text, Int>, method: Text? }

data Line is Json {
  sku: Text,
  quantity: Int,
  price_cents: Int,
  discount_cents: Int,
  tax_cents: Int,
}

data Bill {
  home: Home?,
  lines: List<Line>,
  shipments: List<Shipment>,
  deliveries: List<Int>,
  total_cents: Int,
}

type RoutedTrip {
  manager: TestClient,
  ann: TestClient,
  prices: Map<Good, Int> = Map(),
  off_sale: Set<Good> = Set(),
  stock: Map<(Good, Sender), Int> = Map(),
  offer: Offer = Offer { cents: 0, only: none, max_uses: none },
  uses: Int = 0,
  cart: Map<Good, Int> = Map(),
  home: Home? = none,
  picks: Map<Sender, Method> = Map(),
  holds: Map<(Good, Sender), Int> = Map(),
  is_adult: Bool? = none,
  card: Card? = none,
  was_declined: Bool = false,
  has_coupon: Bool = false,
  confirmed: Bill? = none,
  has_cleared_picks: Bool = false,  // Since she last confirmed.
  shipments: List<Shipment> = [],   // As she was last shown them.
}

fn RoutedTrip.play(edit self, move: Move) {
  match move {
    :want(good, 0) => {
      expect @ann.delete("/checkout/cart/{good.name}").status() == 200
      _ = @cart.swap_remove(good)
    }
    :want(good, quantity) => {
      _ = add(@ann, good.name, quantity)
      @cart[good] = quantity
    }
    :move_to(home) => {
      _ = move_to(@ann, home.country, home.postcode)
      @home = home
    }
    :pick(sender, method) => {
      is_valid = @shipments.any(shipment => shipment.id == sender.id) and @offers(sender, method)
      body = json.object().object("methods", json.object().put(sender.id, method.name)).finish()
      expect @ann.put("/checkout/delivery", body).status() == if is_valid { 200 } else { 409 }
      if is_valid {
        @picks[sender] = method
        @hold_picked_goods()
      }
    }
    :forget_picks => {
      expect @ann.delete("/checkout/delivery").status() == 200
      (@picks, @holds, @has_cleared_picks) = (Map(), Map(), true)
    }
    :give_age(is_adult) => {
      _ = answer(@ann, "age", json.object().put("birth_date", birth_date(is_adult)).finish())
      @is_adult = is_adult
    }
    :give_card(card) => {
      _ = give_card(@ann, card.name(), card.country())
      (@card, @was_declined) = (card, false)
    }
    :use_coupon(is_used) => {
      reply = if is_used {
        answer(@ann, "coupon", `{"code":"tenner"}`)
      } else {
        @ann.delete("/checkout/coupon")
      }

      expect reply.status() == 200
      @has_coupon = is_used
    }
    :confirm(is_right_total) => {
      bill = @bill()
      total_cents = (bill?.total_cents else 0) + Int(not is_right_total)
      is_valid = bill is not none and is_right_total
      reply =
        @ann.put("/checkout/confirmation", json.object().put("total_cents", total_cents).finish())
      expect reply.status() == if is_valid { 200 } else { 409 }
      if is_valid { (@confirmed, @has_cleared_picks) = (bill, false) }
    }
    :order => @order()
    :restock(good, sender, units) => if good.kind == sender.kind {
      enter(
        @manager,
        "stock/{good.name}/{sender.warehouse}",
        json.object().put("units", units).finish(),
      )
      @stock[(good, sender)] = units
    }
    :reprice(good, cents) => {
      @prices[good] = cents
      _ = @off_sale.swap_remove(good)
      @enter_product(good)
    }
    :take_off_sale(good) => {
      @off_sale.add(good)
      @enter_product(good)
    }
    :offer(offer) => {
      coupon = json
        .object()
        .object("discount", json.object().put("cents", offer.cents))
        .put("only_skus", offer.only.map(good => List.filled(1, copy good.name)))
        .put("minimum_cents", 0)
        .put("max_uses", offer.max_uses)
      enter(@manager, "coupons/tenner", coupon.finish())
      @offer = offer
    }
    :crash => {
      kill()
      start([])
    }
  }

  @compare(@ann.get("/checkout"))
}

// She turns 18 on the scene's first day, or the day after.
fn birth_date(is_adult: Bool) -> Str {
  if is_adult { "2009-03-01" } else { "2009-03-02" }
}

fn Card.name(self) -> Str {
  if @is_good { "test_approved" } else { "test_declined" }
}

fn Card.country(self) -> Str {
  if @is_british { "GB" } else { "HK" }
}

fn RoutedTrip.enter_product(self, good: Good) {
  product = json.object()
    .put("name", good.name)
    .put("kind", good.kind)
    .put("price_cents", @prices[good])
    .put("tax_class", good.tax_class)
    .put("minimum_age", good.minimum_age)
    .put("is_for_sale", not @off_sale.has(good))
  enter(@manager, "products/{good.name}", product.finish())
}

fn RoutedTrip.order(edit self) {
  reply = @ann.post("/orders", "")
  if @steps().contains(":") {
    expect reply.status() == 409
    return
  }

  bill = @confirmed else panic("the confirmation step is done")
  if bill.total_cents > 0 and @card?.is_good != true {
    expect reply.status() == 402
    @was_declined = true
    return
  }

  expect reply.status() == 201
  saved = @ann.get("/orders/{reply.text_at("id")}")
  expect_quote(saved, bill)
  expect json.decode<GivenPlace?>(saved.json_at("taxed_at")) == match bill.home {
    some(home) => some(GivenPlace { country: home.country, postcode: home.postcode })
    none => @card.map(card => GivenPlace { country: card.country(), postcode: "" })
  }

  if bill.total_cents > 0 {
    expect saved.int_at("charge.cents") == bill.total_cents
  } else {
    expect saved.json_at("charge") == "null"
  }

  for (good, sender), held in copy @stock {
    units = held - @units_sent(good, sender)
    @stock[(good, sender)] = units
    expect stock_of(@manager, good.name, sender.warehouse) == units
  }

  if bill.lines.any(line => line.discount_cents > 0) { @uses += 1 }
  (@cart, @picks, @holds, @has_coupon, @confirmed) = (Map(), Map(), Map(), false, none)
}

fn RoutedTrip.compare(edit self, seen: Reply) {
  @shipments = json.decode<List<Shipment>>(seen.json_at("shipments"))
  @expect_answers(seen)
  @expect_fair_split()
  @expect_kept_goods()
  expect steps_in(seen) == @steps()
  if @bill() is some(bill) {
    expect_quote(seen, bill)
  } else {
    expect seen.json_at("quote") == "null"
  }
}

data Given is Json {
  cart: List<GivenLine>,
  address: GivenPlace?,
  birth_date: Text?,
  payment: GivenPayment?,
  coupon: Text?,
  confirmed_total_cents: Int?,
}

data GivenLine { sku: Text, quantity: Int }
data GivenPlace is Json { country: Text, postcode: Text }
data GivenPayment { card: Text, billing: GivenPlace }

fn RoutedTrip.expect_answers(self, seen: Reply) {
  expect json.decode<Given>(seen.body) == Given {
    cart: @goods().map(good => GivenLine { sku: good.name, quantity: @cart[good] }),
    address: @home.map(home => GivenPlace { country: home.country, postcode: home.postcode }),
    birth_date: @is_adult.map(is_adult => copy birth_date(is_adult)),
    payment: @card.map(card => GivenPayment {
      card: card.name(),
      billing: GivenPlace { country: card.country(), postcode: "" },
    }),
    coupon: if @has_coupon { "tenner" } else { none },
    confirmed_total_cents: @confirmed?.total_cents,
  }
}

fn RoutedTrip.expect_fair_split(self) {
  for shipment in @shipments {
    sender = sender_of(shipment)
    expect @reaches(sender)
      and shipment.method == @valid_pick(sender).map(method => copy method.name)
  }

  for good in Good.all {
    expect Sender.all.all(sender => @units_sent(good, sender) <= @in_stock(good, sender))
    expect Sender.all.sum(sender => @units_sent(good, sender))
      == min(@cart.get(good) else 0, @in_reach(good))
  }

  picked = Sender.all.filter(sender => @valid_pick(sender) is not none)
  if @cart.all(
    (good, quantity) => good.kind == "download"
      or quantity <= picked.sum(sender => @in_stock(good, sender))
  ) {
    expect @shipments.all(shipment => shipment.method is not none)
  }
}

fn RoutedTrip.hold_picked_goods(edit self) {
  @holds = Map()
  for sender in Sender.all.filter(sender => @valid_pick(sender) is not none) {
    for good in Good.all { @holds[(good, sender)] = @units_sent(good, sender) }
  }
}

// Shipments that she has confirmed since she last cleared her picks come first. Failing those, each
// sender in turn keeps what it holds.
fn RoutedTrip.expect_kept_goods(self) {
  if @confirmed is some(bill) and not @has_cleared_picks and @can_send(bill.shipments) {
    expect @shipments.map(each => (each.id, each.items))
      == bill.shipments.map(each => (each.id, each.items))
    return
  }

  for good, quantity in @cart {
    var left = quantity
    for sender in Sender.all.filter(sender => @valid_pick(sender) is not none) {
      kept = min(left, min(@holds.get((good, sender)) else 0, @in_stock(good, sender)))
      expect @units_sent(good, sender) >= kept
      left -= kept
    }
  }
}

fn RoutedTrip.can_send(self, shipments: [Shipment]) -> Bool {
  shipments.all(shipment => @valid_pick(sender_of(shipment)) is not none)
    and Good.all.filter(good => good.kind != "download").all(good => {
      shipments.sum(shipment => shipment.units_of(good)) == (@cart.get(good) else 0)
        and shipments.all(
          shipment => shipment.units_of(good) <= @in_stock(good, sender_of(shipment))
        )
    })
}

fn Shipment.units_of(self, good: Good) -> Int { @items.get(good.name) else 0 }

fn expect_quote(seen: Reply, bill: Bill) {
  expect json.decode<List<Line>>(seen.json_at("quote.lines")) == bill.lines
  expect seen.int_at("quote.shipments.size") == bill.shipments.size
  for i, shipment in bill.shipments {
    expect json.decode<Map<Text, Int>>(seen.json_at("quote.shipments.{i}.items")) == shipment.items
    expect seen.int_at("quote.shipments.{i}.price_cents") == bill.deliveries[i]
  }

  if bill.home is some(home) {
    expect seen.text_at("quote.address.postcode") == home.postcode
  }

  expect seen.int_at("quote.total_cents") == bill.total_cents
}

fn sender_of(shipment: Shipment) -> Sender {
  Sender.all.first_where(sender => sender.id == shipment.id)
    else panic("the shop has no such sender")
}

fn RoutedTrip.goods(self) -> List<Good> { Good.all.filter(good => @cart.has(good)) }
fn RoutedTrip.ships(self) -> Bool { @goods().any(good => good.kind != "download") }
fn RoutedTrip.is_served(self) -> Bool { Sender.all.any(sender => @reaches(sender)) }

fn RoutedTrip.reaches(self, sender: Sender) -> Bool {
  Method.all.any(method => @offers(sender, method))
}

fn RoutedTrip.offers(self, sender: Sender, method: Method) -> Bool {
  @home is some(home) and delivery_cents(home, sender, method, 1) is not none
}

fn RoutedTrip.valid_pick(self, sender: Sender) -> Method? {
  method = try @picks.get(sender)
  if @offers(sender, method) { method } else { none }
}

fn RoutedTrip.in_stock(self, good: Good, sender: Sender) -> Int {
  if @off_sale.has(good) { 0 } else { @stock.get((good, sender)) else 0 }
}

fn RoutedTrip.in_reach(self, good: Good) -> Int {
  Sender.all.filter(sender => @reaches(sender)).sum(sender => @in_stock(good, sender))
}

fn RoutedTrip.units_sent(self, good: Good, sender: Sender) -> Int {
  @shipments.filter(shipment => shipment.id == sender.id).sum(shipment => shipment.units_of(good))
}

fn RoutedTrip.is_available(self, good: Good) -> Bool {
  if good.kind == "download" { return not @off_sale.has(good) }
  @cart[good]
    <= if @is_served() {
      @in_reach(good)
    } else {
      Sender.all.sum(sender => @in_stock(good, sender))
    }
}

// As `steps_in` writes them.
fn RoutedTrip.steps(self) -> Text {
  if @cart.is_empty() { return "cart:cart_is_empty" }
  var steps: List<Text> = [
    if @goods().all(good => @is_available(good)) { "cart" } else { "cart:item_unavailable" },
  ]
  if @ships() {
    steps.push(
      if @home is none {
        "address:unanswered"
      } else if @home is some(:nowhere) {
        "address:bad_postcode"
      } else if @is_served() {
        "address"
      } else {
        "address:no_delivery_there"
      }
    )
    steps.push(match @shipments.first_where(shipment => shipment.method is none) {
      some(shipment) if @picks.has(sender_of(shipment)) => "delivery:method_not_offered"
      some(_) => "delivery:unanswered"
      none => if @shipments.is_empty() { "delivery:waiting" } else { "delivery" }
    })
  }

  if @goods().any(good => good.minimum_age > 0) {
    steps.push(match @is_adult {
      none => "age:unanswered"
      some(is_adult) => if is_adult { "age" } else { "age:too_young" }
    })
  }

  bill = @bill()
  if bill?.total_cents != 0 {
    steps.push(match (@card, bill) {
      (some(_), _) => if @was_declined { "payment:card_declined" } else { "payment" }
      (none, some(_)) => "payment:unanswered"
      (none, none) => "payment:waiting"
    })
  }

  steps.push(match (bill, @confirmed) {
    (none, _) => "confirmation:waiting"
    (_, none) => "confirmation:unanswered"
    _ => if bill == @confirmed { "confirmation" } else { "confirmation:order_changed" }
  })

  steps.join(" ")
}

fn RoutedTrip.bill(self) -> Bill? {
  goods = @goods()
  if goods.is_empty() or not goods.all(good => @is_available(good)) { return none }
  if @ships() and not @is_served() { return none }

  var deliveries = List<Int>()
  for shipment in @shipments {
    sender = sender_of(shipment)
    deliveries.push(
      try delivery_cents(try @home, sender, try @valid_pick(sender), shipment.items.values().sum())
    )
  }

  is_taxed = @ships() or @card?.is_british == true
  discounts = @discounts()
  lines = List.filled_by(goods.size, i => {
    (good, discount_cents) = (goods[i], discounts[i])
    tax_cents = if is_taxed {
      tax_on(@prices[good] * @cart[good] - discount_cents, good.tax_percent)
    } else {
      0
    }

    Line {
      sku: good.name,
      quantity: @cart[good],
      price_cents: @prices[good],
      discount_cents,
      tax_cents,
    }
  })

  total_cents = lines.sum(
    line => line.price_cents * line.quantity - line.discount_cents + line.tax_cents
  ) + deliveries.sum(cents => cents + tax_on(cents, 20))
  Bill {
    home: if @ships() { @home } else { none },
    lines,
    shipments: @shipments,
    deliveries,
    total_cents,
  }
}

fn tax_on(cents: Int, percent: Int) -> Int { (cents * percent + 50) / 100 }

fn RoutedTrip.discounts(self) -> List<Int> {
  applies = @has_coupon and (@offer.max_uses is not some(limit) or @uses < limit)
  covered = @goods().map(good => if applies and (@offer.only else good) == good {
    @prices[good] * @cart[good]
  } else {
    0
  })

  whole = covered.sum()
  if whole == 0 { return covered }

  discount = min(@offer.cents, whole)
  var shares = covered.map(cents => discount * cents / whole)
  by_loss = List.filled_by(covered.size, i => i).sorted_by(i => -(discount * covered[i] % whole))
  odd_cents = discount - shares.sum()
  for i in by_loss[..odd_cents] { shares[i] += 1 }
  shares
}

fn start_trip() -> RoutedTrip {
  var trip = RoutedTrip { manager: open_shop(), ann: sign_up("ann") }
  for good in Good.all {
    trip.play(:reprice(good, if good is :sample { 0 } else { 333 }))
    for sender in Sender.all.filter(sender => sender.kind == good.kind) {
      trip.play(:restock(good, sender, 2))
    }
  }

  trip.play(:offer(Offer { cents: 100, only: none, max_uses: 2 }))
  trip
}

// Answers each step that's open, as a shopper would, and leaves her valid answers alone.
fn RoutedTrip.finish(edit self) {
  if @steps().contains("address:") { @play(:move_to(:london)) }
  for sender in Sender.all {
    is_unpicked = @shipments.any(shipment => shipment.id == sender.id and shipment.method is none)
    if is_unpicked {
      @play(:pick(sender, if sender is :south_bulky { :van } else { :post }))
    }
  }

  if @steps().contains("age:") { @play(:give_age(true)) }
  if @steps().contains("payment:") { @play(:give_card(Card { is_good: true, is_british: true })) }
  @play(:confirm(true))
}

type Moves = List<Move> where it.size <= 6
type Rounds = List<(Good, Moves, Move)> where 1 <= it.size <= 6
type Parcel = Good where it is :mug | :wine
type Changes = List<(Parcel, Sender, Few, Few)> where 1 <= it.size <= 8

// Each round is some moves, a run through the open steps, a late move and an attempt to order.
test "a trip through the routes agrees with the model after every move" (rounds: Rounds) {
  set_time_limit(5m)
  with_server(() => {
    var trip = start_trip()
    for (good, early, late) in rounds {
      trip.play(:want(good, 1))
      for move in early { trip.play(move) }
      trip.finish()
      trip.play(late)
      trip.play(:order)
    }
  })
}

// She starts with mugs in two shipments, and hasn't confirmed, so only her holds keep them there.
test "a checkout with picks agrees with the model as its cart and the stock change" (
  changes: Changes,
) {
  set_time_limit(5m)
  with_server(() => {
    var trip = start_trip()
    for move in [Move.want(:mug, 3), :move_to(:london), :pick(:north_parcel, :express)] {
      trip.play(move)
    }

    trip.play(:pick(:south_parcel, :post))
    for (good, sender, units, quantity) in changes {
      trip.play(:restock(good, sender, units))
      trip.play(:want(good, quantity))
    }
  })
}

type Interludes = List<Move> where it.size <= 3

// She confirms mugs from two warehouses, and a fresh split of them may then be the same or not.
test "after she clears her picks, picking leaves the goods where she was shown them" (
  moves: Interludes,
) {
  set_time_limit(5m)
  with_server(() => {
    var trip = start_trip()
    trip.play(:restock(:mug, :north_parcel, each(1, 2)))
    trip.play(:want(:mug, 3))
    trip.finish()
    trip.play(:restock(:mug, :north_parcel, each(1, 2)))
    trip.play(:forget_picks)
    for move in moves { trip.play(move) }
    trip.finish()
    trip.play(:order)
  })
}

const late_moves: List<Move> = [
  :want(:mug, 1),
  :want(:wine, 0),
  :want(:sofa, 1),
  :want(:sample, 1),
  :move_to(:leeds),
  :move_to(:highlands),
  :move_to(:nowhere),
  :move_to(:paris),
  :pick(:north_parcel, :express),
  :pick(:south_parcel, :express),
  :forget_picks,
  :give_age(false),
  :give_card(Card { is_good: false, is_british: false }),
  :use_coupon(false),
  :confirm(false),
  :restock(:mug, :north_parcel, 3),
  :restock(:wine, :north_parcel, 0),
  :reprice(:wine, 1),
  :take_off_sale(:ebook),
  :offer(Offer { cents: 3000, only: :ebook, max_uses: none }),
  :crash,
]

// Generated trips seldom have every answer in place, so this tries each kind of move on one that
// does.
test "a finished checkout agrees with the model after any one move" {
  set_time_limit(5m)
  with_server(() => {
    var trip = start_trip()
    for move in [Move.want(:mug, 3), :want(:wine, 1), :want(:ebook, 1), :use_coupon(true)] {
      trip.play(move)
    }

    trip.finish()
    expect trip.steps() == "cart address delivery age payment confirmation"

    trip.play(late_moves[each(0..late_moves.size)])
    trip.play(:order)
    trip.finish()
    trip.play(:order)
  })
}
