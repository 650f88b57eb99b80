// What a shopper has told the shop. No step is stored as done, and no edit erases another answer.
// review.stet judges the answers afresh at each request, so a change by her, the manager or the
// calendar reopens just the steps whose answers no longer fit.
import time { Date }
import server/store
import ./answers
import ./catalog { Code, Items, Quantity }
import ./money { Cents }
import ./places { Address, Place }
import ./processor { Card }
import ./quote { Quote, Shipment }

pub const max_cart_lines = 100
pub type Cart = Items where it.size <= max_cart_lines

// The method that she picked for each shipment, by its id. A pick outlives its shipment, in case an
// edit brings that back.
pub type Deliveries = Map<Text, Code>

// The goods that were in each shipment with a method when she last picked, by its id. They stay
// there while it can carry them. No stock is reserved for them.
pub type Holds = Map<Text, Items>

pub data Payment { card: Card, billing: Place, was_declined: Bool = false }

pub type Checkout {
  pub cart: Cart = Map(),
  pub address: Address? = none,
  pub deliveries: Deliveries = Map(),
  pub holds: Holds = Map(),
  pub birth_date: Date? = none,
  pub payment: Payment? = none,
  pub coupon: Code? = none,
  pub readonly confirmed: Quote? = none,         // The last one that she agreed to.
  pub readonly has_picked_afresh: Bool = false,  // Since she confirmed. See `pinned_shipments`.
}

pub Checkout is store.Row, Equal

pub fn Checkout.new() -> Checkout { Checkout {} }

// Returns false if the cart has no room for another line.
pub fn Checkout.set_quantity(edit self, sku: Code, quantity: Quantity) -> Bool {
  claim answers.is_one_edit(old self, self)
  claim if result { @cart.get(sku) == quantity }

  if not @cart.has(sku) and @cart.size == max_cart_lines { return false }
  @cart[sku] = quantity
  true
}

pub fn Checkout.remove_line(edit self, sku: Code) {
  claim answers.is_one_edit(old self, self)
  claim not @cart.has(sku)

  _ = @cart.swap_remove(sku)
}

// Confirming a quote *pins* its shipments. The cart is split that way for as long as it can be, so
// that a change of stock elsewhere doesn't spoil her confirmation. Clearing her picks asks for a
// fresh split, and so unpins them until she next confirms. The quote itself stays confirmed, in
// case the order comes out the same.
//
// It's her first pick after the clearing that records this, and not `clear_picks`. That also covers
// picks that were cleared under an older build, which recorded nothing. The delay can't be seen,
// since a pinned shipment is used only while she has a pick for it.
pub fn Checkout.pinned_shipments(self) -> [Shipment] {
  if @has_picked_afresh { [] } else { @confirmed?.shipments else [] }
}

// Forgets her picks and holds, and so splits the cart afresh.
pub fn Checkout.clear_picks(edit self) {
  @deliveries = Map()
  @holds = Map()
}

// Adds to her picks, and replaces her holds. If she had no picks, it unpins what she confirmed.
pub fn Checkout.pick(edit self, methods: Deliveries, take holds: Holds) {
  claim answers.is_one_edit(old self, self)
  claim every id: Text {
    @deliveries.get(id) == (methods.get(id) else (old @deliveries).get(id))
  }

  claim identical(@holds, old holds)

  had_no_picks = @deliveries.is_empty()
  for id, method in methods { @deliveries[id] = method }
  @holds = holds
  if had_no_picks and not @deliveries.is_empty() { @has_picked_afresh = true }
}

// Agrees to the quote and pins its shipments, unless its total isn't the one that she was shown.
pub fn Checkout.confirm(edit self, quote: Quote, shown_cents: Cents) -> Bool {
  claim result == (quote.total_cents == shown_cents)
  claim if result { @confirmed?.total_cents == shown_cents } else { identical(self, old self) }
  claim if result { not @has_picked_afresh }

  if quote.total_cents != shown_cents { return false }
  @confirmed = quote
  @has_picked_afresh = false
  true
}

// A cart of downloads has no address step, so it's taxed at the card's billing address, and has no
// tax until there is one.
pub fn Checkout.taxed_at(self, ships: Bool) -> Place? {
  if ships { @address?.place() } else { @payment?.billing }
}

// After an order. Her address, date of birth and card are kept for the next one.
pub fn Checkout.start_over(edit self) {
  self = Checkout { address: @address, birth_date: @birth_date, payment: @payment }
}
