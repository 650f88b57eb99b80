// Placing an order, and reading orders back.
import json { Json }
import server/http { Request, Response, SignedIn }
import server/verbs { Verbs }
import ./ordering
import ./processor { Charge }
import ./quote { Order, Quote }
import ./state { State, database }

pub fn add_routes(edit router: http.Router<Text>) { router.write("POST /orders", place) }

// A free order has no charge.
data OrderView { id: Text, shopper: Text, placed_at: Moment, quote: Quote, charge: Charge? }
OrderView is Json { writes_null = true }

fn view_of(state: State, shopper: Str, id: Str, order: Order) -> OrderView {
  charge = state.charges.get((shopper, id))
  OrderView { id, shopper, placed_at: order.placed_at, quote: order.quote, charge }
}

fn place(caller: SignedIn<Text>, request: Request) -> Response {
  database.write(request, caller, (state, tx) => {
    (id, order) = ordering.place_order(edit state, edit tx)
    http.json_of(201, view_of(state, tx.user_id, id, order))
  }) catch refusal {
    // A refused write saves nothing, so a decline is remembered by a change of its own.
    if refusal.status == 402 {
      database.change(caller, (state, tx) => ordering.remember_decline(edit state, tx))
    }

    fail refusal
  }
}
