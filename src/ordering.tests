// Plays generated shopping trips by calling the code directly, and checks each move against the
// spec's words. `DirectTrip` keeps its own record of what she chose, and works out by hand what's
// still valid.
//
// With no server to run, these trips are longer and far more numerous than those of trips.tests. So
// they catch a slip in the steps, the holds or a confirmation that takes a rare run of edits to
// show. Only they have two age limits, or pick for several shipments at once. They work out no
// price, and never see a route.
import time { Date }
import server/saved_state
import ./catalog { Kind, Product }
import ./checkout { Checkout, Deliveries }
import ./checkout_routes { add_picks }
import ./coupons { Coupon }
import ./places { Address, Area, Place }
import ./review { Review, review_of }
import ./tax { TaxRate }
import ./zones { Service, Zone }

table Good | kind: Kind | minimum_age: Int {
  mug      | :parcel    | 0
  wine     | :parcel    | 18
  sofa     | :bulky     | 0
  film     | :download  | 21
  song     | :download  | 0
}

type Depot = north | south

table Home | postcode: Str {
  city     | "N1 9GU"
  island   | "PA20 9AB"
  abroad   | "75001"
}

type Method = slow | fast
type Few = Int where 0 <= it <= 3
type Amount = Int where 0 <= it <= 2000

type Move =
  | want(Good, Few)
  | move_to(Home)
  | pick_all(Method)
  | be_aged(Few)
  | restock(Good, Depot, Few)
  | reprice(Good, Amount)
  | use_coupon(Amount)
  | confirm
  | order

table is_offered(home: Home, depot: Depot, kind: Kind, method: Method) -> Bool {
  :city   | _      | :parcel | _     => true
  :city   | :south | :bulky  | :slow => true
  :island | :north | :parcel | :slow => true
  _       | _      | _       | _     => false
}

fn zone_for(home: Home, area: Area) -> Zone {
  var services = List<Service>()
  for depot in Depot.all {
    for kind in Kind.all {
      for method in Method.all.filter(method => is_offered(home, depot, kind, method)) {
        services.push(Service {
          warehouse: depot.name,
          kind,
          method: method.name,
          days: 2,
          base_cents: 99,
          per_unit_cents: 7,
        })
      }
    }
  }

  Zone { areas: [area], services }
}

fn product_for(good: Good, price_cents: Amount) -> Product {
  Product { name: good.name, kind: good.kind, price_cents, minimum_age: good.minimum_age }
}

type DirectTrip {
  tx: Tx,  // One for the whole trip, since each new fake would give the same ids again.
  state: State = State {},
  cart: Map<Good, Int> = Map(),
  stock: Map<(Good, Depot), Int> = Map(),
  home: Home? = none,
  picks: Map<(Depot, Kind), Method> = Map(),
  age: Int? = none,
  confirmed_cents: Int? = none,
}

fn start_trip() -> DirectTrip {
  var trip = DirectTrip { tx: saved_state.fake_tx("ann", now) }
  trip.state.shop.zones.put("city", zone_for(:city, Area { country: "GB" }))
  trip.state.shop.zones.put("island", zone_for(:island, Area {
    country: "GB",
    postcode_prefix: "PA20",
  }))

  trip.state.shop.tax_rates.put("GB", [TaxRate { standard_percent: 17.5 }])
  for good in Good.all {
    trip.play(:reprice(good, 333))
    for depot in Depot.all { trip.play(:restock(good, depot, 2)) }
  }

  trip
}

const now = Moment.from_ms(1_800_000_000_000)  // January 15, 2027

fn DirectTrip.checkout(self) -> Checkout { access.own_checkout(@state, access.writer_for(@tx)) }

fn DirectTrip.review(self) -> Review { review_of(@state.shop, @checkout(), now) }

fn DirectTrip.play(edit self, move: Move) {
  var checkout = @checkout()
  match move {
    :want(good, 0) => {
      checkout.remove_line(good.name)
      _ = @cart.swap_remove(good)
    }
    :want(good, quantity) => {
      expect checkout.set_quantity(good.name, quantity)
      @cart[good] = quantity
    }
    :move_to(home) => {
      country = if home is :abroad { "FR" } else { "GB" }
      checkout.address = Address {
        name: "Ann",
        street: "1",
        city: "Town",
        postcode: home.postcode,
        country,
      }

      @home = home
    }
    :pick_all(wish) => {
      var methods: Deliveries = Map()
      for load in @review().plan.loads {
        (depot, kind) =
          (Depot.from_name(load.source.warehouse) else panic("a depot"), load.source.kind)
        method: Method = if @can_send(depot, kind, wish) { wish } else { :slow }
        methods[load.id()] = method.name
        @picks[(depot, kind)] = method
      }

      expect add_picks(edit checkout, @state.shop, methods) succeeds
    }
    :be_aged(step) => {
      age = [17, 18, 20, 21][step]
      checkout.birth_date = Date.of(2027 - age, 1, 15)
      @age = age
    }
    :restock(good, depot, units) => {
      @state.shop.stock.put((good.name, depot.name), units)
      @stock[(good, depot)] = units
    }
    :reprice(good, cents) => @state.shop.products.put(good.name, product_for(good, cents))
    :use_coupon(cents) => {
      @state.shop.coupons.put("off", Coupon { discount: :cents(cents) })
      checkout.coupon = "off"
    }
    :confirm => {
      checkout.payment = Payment {
        card: :test_approved,
        billing: Place { country: "GB", postcode: "" },
      }

      if review_of(@state.shop, checkout, now).quote is some(quote) {
        expect checkout.confirm(quote, quote.total_cents)
        @confirmed_cents = quote.total_cents
      }
    }
    :order => return @order()
  }

  access.save_checkout(edit @state, access.writer_for(@tx), checkout)
}

fn DirectTrip.can_send(self, depot: Depot, kind: Kind, method: Method?) -> Bool {
  @home is some(home) and method is some(way) and is_offered(home, depot, kind, way)
}

// Whether the deliveries that she has already picked can carry the whole cart to her.
fn DirectTrip.picks_suffice(self) -> Bool {
  @cart.all((good, quantity) => {
    depots = Depot.all.filter(depot => @can_send(depot, good.kind, @picks.get((depot, good.kind))))
    good.kind is :download or quantity <= depots.sum(depot => @stock[(good, depot)])
  })
}

fn DirectTrip.is_old_enough(self) -> Bool {
  @cart.all((good, _) => good.minimum_age <= (@age else 0))
}

fn DirectTrip.check_steps(self) {
  review = @review()
  ships = @cart.any((good, _) => good.kind is not :download)
  has_limit = @cart.any((good, _) => good.minimum_age > 0)
  expect (review.address is :not_needed) == not ships
  expect (review.delivery is :not_needed) == not ships
  expect (review.age is :not_needed) == not has_limit

  expect (review.address is :done) == (ships and @home is some(:city | :island))
  expect (review.age is :done) == (has_limit and @is_old_enough())
  expect (review.quote is not none) == (not @cart.is_empty() and @picks_suffice())
  if ships and @picks_suffice() { expect review.delivery is :done and review.cart is :done }
}

fn DirectTrip.order(edit self) {
  is_ready = @review().next_step() is none
  (id, order) = place_order(edit @state, edit @tx) catch _ {
    expect not is_ready
    return
  }

  expect is_ready and @is_old_enough()
  expect (@state.charges.get(("ann", id))?.cents else 0) == @confirmed_cents
  expect order.quote.lines.map(line => "{line.sku} {line.quantity}")
    == @cart.map((good, quantity) => "{good.name} {quantity}").sorted()

  for shipment in order.quote.shipments {
    depot = Depot.from_name(shipment.warehouse) else panic("a depot")
    expect @picks[(depot, shipment.kind)].name == shipment.method
    expect @can_send(depot, shipment.kind, Method.from_name(shipment.method))
    for sku, quantity in shipment.items {
      good = Good.from_name(sku) else panic("a good")
      expect good.kind == shipment.kind
      @stock[(good, depot)] -= quantity
    }
  }

  expect @stock.all(((good, depot), units) => @state.shop.stock_at(good.name, depot.name) == units)
  expect order.quote.downloads.size == @cart.count((good, _) => good.kind is :download)
  @cart = Map()
  @picks = Map()
  @confirmed_cents = none
}

// This takes any checkout that she has confirmed, and has the manager count some stock again.
test "a change of stock reopens a confirmation only if a shipment loses its goods" (
  early: List<Move>,
  counts: List<(Good, Depot, Few)>,
) {
  var trip = start_trip()
  for move in [Move.want(:mug, 3), :move_to(:city), :be_aged(3)] { trip.play(move) }
  for move in early { trip.play(move) }
  for move in [Move.pick_all(:fast), :confirm] { trip.play(move) }
  agreed = trip.review().quote else return

  for (good, depot, units) in counts {
    trip.play(:restock(good, depot, units))
    is_in_stock = agreed.shipments.all(shipment => shipment.items.all((sku, quantity) => {
      quantity <= trip.state.shop.stock_at(sku, shipment.warehouse)
    }))

    expect (trip.review().confirmation is :done) == is_in_stock
  }
}

// This takes any checkout that she has picked for, and makes any changes short of picking again or
// confirming.
test "goods that she has picked a delivery for stay there while it can carry them" (
  early: List<Move>,
  late: List<Move>,
) {
  var trip = start_trip()
  for move in [Move.want(:mug, 3), :move_to(:city)] { trip.play(move) }
  for move in early.filter(move => move is not :confirm) { trip.play(move) }
  picked = trip.review().plan.loads
  trip.play(:pick_all(:fast))

  for move in late.filter(move => move is not :confirm | :pick_all(_)) {
    trip.play(move)
    loads = trip.review().plan.loads
    for good, quantity in trip.cart {
      var left = quantity
      for load in picked.filter(load => load.source.kind == good.kind) {
        depot = Depot.from_name(load.source.warehouse) else panic("a depot")
        if not trip.can_send(depot, good.kind, trip.picks[(depot, good.kind)]) { continue }
        kept = min(left, min(units_of(load.items, good.name), trip.stock[(good, depot)]))
        expect loads
            .filter(each => each.id() == load.id())
            .sum(each => units_of(each.items, good.name))
          >= kept
        left -= kept
      }
    }
  }
}

// Each round is some moves, a run through the steps, perhaps a late move and an attempt to order.
test "every trip asks just what it must, keeps valid choices, and is charged as confirmed" (
  rounds: List<(Good, List<Move>, Move?)>,
) {
  var trip = start_trip()
  for (good, early, late) in rounds {
    var moves: List<Move> = [:want(good, 3), :move_to(:city), :be_aged(3)]
    moves.extend(early)
    moves.extend([:pick_all(:fast), :confirm])
    if late is some(move) { moves.push(move) }
    moves.push(:order)
    for move in moves {
      trip.play(move)
      trip.check_steps()
    }
  }
}
