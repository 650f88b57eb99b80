// Proves that what a shopper reads doesn't depend on another shopper's checkout, orders or charges.
// Nothing calls this code. The list of orders and the replies to writes are tested in main.tests.
import error
import server/http { SignedIn }
import server/private_rows { Private }
import ./checkout { Checkout }
import ./checkout_routes
import ./fulfillment { Fulfillment }
import ./order_routes
import ./order_view { OrderView }
import ./processor { Charge }
import ./quote { Order }
import ./state { State }

// Another shopper's rows, each of which may be missing.
pub data Hidden {
  shopper: Text,
  checkout: Checkout?,
  order_id: Text,
  order: Order?,
  charge: Charge?,
  fulfillment: Fulfillment?,
}

// `fails nothing` makes sure that refusals are caught, and compared too.
pub fn hidden_rows_change_no_reply(
  edit state: State,
  caller: SignedIn<Text>,
  now: Moment,
  asked_id: Str,
  hidden: Hidden,
) -> ProofOnly<Bool> fails nothing {
  claim result

  if hidden.shopper == caller.id { return proof_only(true) }
  checkout_before = checkout_routes.checkout_for(state, caller, now)
  order_before = order_outcome(state, caller, asked_id)
  put_hidden(edit state, hidden)
  checkout_after = checkout_routes.checkout_for(state, caller, now)
  order_after = order_outcome(state, caller, asked_id)
  proof_only(identical(checkout_before, checkout_after) and identical(order_before, order_after))
}

type Outcome = replied(OrderView) | refused(error.Error)

fn order_outcome(state: State, caller: SignedIn<Text>, id: Str) -> Outcome {
  :replied(order_routes.order_for(state, caller, id) catch refusal { return :refused(refusal) })
}

fn put_hidden(edit state: State, hidden: Hidden) {
  Hidden { shopper, checkout, order_id, order, charge, fulfillment } = hidden
  match checkout {
    some(row) => state.checkouts.put(shopper, Private(shopper, row))
    none => state.checkouts.remove(shopper)
  }

  match order {
    some(row) => state.orders.put((shopper, order_id), Private(shopper, row))
    none => state.orders.remove((shopper, order_id))
  }

  match charge {
    some(row) => state.charges.put((shopper, order_id), row)
    none => state.charges.remove((shopper, order_id))
  }

  match fulfillment {
    some(row) => state.fulfillments.put((shopper, order_id), Private(shopper, row))
    none => state.fulfillments.remove((shopper, order_id))
  }
}
