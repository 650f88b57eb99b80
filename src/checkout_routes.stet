// A shopper's routes for her checkout. Each responds with the whole of it, judged afresh.
import error
import json { Json }
import time { Date }
import server/http { Request, Response, SignedIn }
import server/verbs { Verbs }
import ./access
import ./answers
import ./catalog { Code, Label, Quantity }
import ./checkout { Checkout, Deliveries, Payment, max_cart_lines }
import ./checkout_view { CheckoutView, view_of }
import ./countries { check_country }
import ./money { Cents }
import ./places { Address, Place }
import ./plan { are_holds_for, holds_for, plan_for }
import ./processor { Card }
import ./review { review_of }
import ./shop { Shop }
import ./state { State, database }

pub fn add_routes(edit router: http.Router<Text>) {
  router.read("GET /checkout", show)
  router.write("PUT /checkout/cart/:sku", put_line)
  router.write("DELETE /checkout/cart/:sku", delete_line)

  // allow(mass-assignment): every field of an address is the shopper's to set
  router.write("PUT /checkout/address", put_address)
  router.write("PUT /checkout/delivery", put_delivery)
  router.write("DELETE /checkout/delivery", delete_delivery)
  router.write("PUT /checkout/age", put_age)

  // allow(mass-assignment): every field of a billing address is the shopper's to set
  router.write("PUT /checkout/payment", put_payment)
  router.write("PUT /checkout/coupon", put_coupon)
  router.write("DELETE /checkout/coupon", delete_coupon)
  router.write("PUT /checkout/confirmation", put_confirmation)
}

fn show(caller: SignedIn<Text>, request: Request) -> CheckoutView {
  now = Clock.now()
  database.read(request, state => checkout_for(state, caller, now))
}

pub fn checkout_for(state: State, caller: SignedIn<Text>, now: Moment) -> CheckoutView {
  checkout = access.own_checkout(state, access.viewer_for(caller))
  view_of(checkout, review_of(state.shop, checkout, now))
}

fn edit_checkout(
  caller: SignedIn<Text>,
  request: Request,
  make_edit: pure fn(edit Checkout, Shop, Moment) fails error.Error,
) -> Response {
  database.write(request, caller, (state, tx) => {
    viewer = access.writer_for(tx)
    var checkout = access.own_checkout(state, viewer)
    make_edit(edit checkout, state.shop, tx.now)
    access.save_checkout(edit state, viewer, checkout)
    http.json_of(200, view_of(checkout, review_of(state.shop, checkout, tx.now)))
  })
}

data NewLine is Json { quantity: Quantity }

fn put_line(caller: SignedIn<Text>, request: Request, sku: Code, line: NewLine) -> Response {
  edit_checkout(caller, request, (checkout, shop, _) => {
    if not shop.products.has(sku) { fail error.not_found() }
    if not checkout.set_quantity(sku, line.quantity) {
      fail error.conflict("A cart holds up to {max_cart_lines} products.", code: "cart_is_full")
    }
  })
}

fn delete_line(caller: SignedIn<Text>, request: Request, sku: Code) -> Response {
  edit_checkout(caller, request, (checkout, _, _) => checkout.remove_line(sku))
}

fn put_address(caller: SignedIn<Text>, request: Request, address: Address) -> Response {
  edit_checkout(caller, request, (checkout, _, _) => {
    check_country(address.country)
    checkout.address = address
  })
}

data NewDeliveries is Json { methods: Deliveries }

fn put_delivery(caller: SignedIn<Text>, request: Request, new: NewDeliveries) -> Response {
  edit_checkout(caller, request, (checkout, shop, _) => add_picks(edit checkout, shop, new.methods))
}

pub fn add_picks(edit checkout: Checkout, shop: Shop, methods: Deliveries) {
  claim answers.is_one_edit(old checkout, checkout)

  // Shipments that aren't named keep their methods.
  claim if succeeds {
    every id: Text {
      checkout.deliveries.get(id) == (methods.get(id) else (old checkout).deliveries.get(id))
    }
  }

  // A pick holds the goods where they were, and not where a new split would put them.
  claim if succeeds and not methods.is_empty() {
    are_holds_for(checkout.holds, plan_for(shop, old checkout).loads, methods)
  }

  if methods.is_empty() { return }
  loads = plan_for(shop, checkout).loads
  for id, method in methods {
    load = loads.first_where(each => each.id() == id)
      else fail error.conflict("The checkout has no such shipment.", code: "no_such_shipment")
    if not load.source.services.any(service => service.method == method) {
      fail error.conflict("That shipment can't go that way.", code: "method_not_offered")
    }
  }

  checkout.pick(methods, holds_for(loads, methods))
}

fn delete_delivery(caller: SignedIn<Text>, request: Request) -> Response {
  edit_checkout(caller, request, (checkout, _, _) => checkout.clear_picks())
}

data NewAge is Json { birth_date: Date }

fn put_age(caller: SignedIn<Text>, request: Request, new: NewAge) -> Response {
  edit_checkout(caller, request, (checkout, _, _) => checkout.birth_date = new.birth_date)
}

data NewPayment is Json { card: Card, billing: Place }

fn put_payment(caller: SignedIn<Text>, request: Request, new: NewPayment) -> Response {
  edit_checkout(caller, request, (checkout, _, _) => {
    check_country(new.billing.country)
    checkout.payment = Payment { card: new.card, billing: new.billing }
  })
}

data NewCoupon is Json { code: Label }

fn put_coupon(caller: SignedIn<Text>, request: Request, new: NewCoupon) -> Response {
  edit_checkout(caller, request, (checkout, shop, _) => {
    code = error.found(Code.of(new.code.trim().lower_ascii()))
    if not shop.coupons.has(code) { fail error.not_found() }
    checkout.coupon = code
  })
}

fn delete_coupon(caller: SignedIn<Text>, request: Request) -> Response {
  edit_checkout(caller, request, (checkout, _, _) => checkout.coupon = none)
}

data NewConfirmation is Json { total_cents: Cents }

fn put_confirmation(caller: SignedIn<Text>, request: Request, new: NewConfirmation) -> Response {
  edit_checkout(caller, request, (checkout, shop, now) => {
    quote = review_of(shop, checkout, now).quote
      else fail error.conflict("There's no quote to confirm yet.", code: "no_quote")
    if not checkout.confirm(quote, new.total_cents) {
      fail error.conflict("The total is now {quote.total_cents} cents.", code: "wrong_total")
    }
  })
}
