// These tests break each rule in `State.rules` on purpose. The routes never do, so nothing else
// would notice if a rule were weakened or removed.
import ./catalog { Product }
import ./coupons { Coupon }
import ./places { Area }
import ./zones { Zone }

const mug = Product { name: "Mug", kind: :parcel, price_cents: 1000 }

fn first_state() -> State {
  var state = State {}
  state.shop.products.put("mug", mug)
  state
}

// Returns whether the rules let this user make this edit to `first_state`.
fn is_allowed(user_id: Str, make_edit: fn(edit State)) -> Bool {
  before = first_state()
  role = if user_id == "manager" { manager_role } else { 0 }
  var after = copy before, tx = saved_state.fake_tx(user_id, Moment.epoch(), role)
  make_edit(edit after)
  saved_state.run_rules(before, after, edit tx)
  tx.broken_rule is none
}

test "only the manager changes the shop" {
  user_id = each("manager", "ann")
  is_manager = user_id == "manager"
  expect is_allowed(user_id, state => state.shop.products.put("cup", mug)) == is_manager

  zone = Zone { areas: [Area { country: "GB" }], services: [] }
  expect is_allowed(user_id, state => state.shop.zones.put("uk", zone)) == is_manager
  expect is_allowed(user_id, state => state.shop.tax_rates.put("GB", [])) == is_manager

  coupon = Coupon { discount: :percent(100) }
  expect is_allowed(user_id, state => state.shop.coupons.put("free", coupon)) == is_manager
}

test "a product is never removed" {
  expect not is_allowed("manager", state => state.shop.products.remove("mug"))
}

test "a shopper changes only her own checkout" {
  anns = Private("ann", Checkout())
  expect is_allowed("ann", state => state.checkouts.put("ann", anns))
  expect not is_allowed("bo", state => state.checkouts.put("ann", anns))
  expect not is_allowed("bo", state => state.checkouts.put("bo", anns))
}

test "a removed member's checkout is deleted, and nobody else's is" {
  var state = State {}, tx = saved_state.fake_tx("ann", Moment.epoch())
  for owner in ["ann", "bo"] { state.checkouts.put(owner, Private(owner, Checkout())) }
  state.remove_member(edit tx, "ann")
  expect state.checkouts.all().keys() == ["bo"]
}
