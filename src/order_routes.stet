// Placing an order, and reading orders back.
import json { Json }
import server/http { Request, Response, SignedIn, Staff }
import server/verbs { Verbs }
import ./access
import ./ordering
import ./paging { Wanted }
import ./places { Place }
import ./processor { Charge }
import ./quote { Order, Quote }
import ./state { State, database }

pub fn add_routes(edit router: http.Router<Text>) {
  router.write("POST /orders", place)
  router.read("GET /orders", list_own)
  router.read("GET /orders/:id", show)
  router.read("GET /manage/orders", list_all)
}

// A free order has no charge.
pub data OrderView {
  id: Text,
  shopper: Text,
  placed_at: Moment,
  quote: Quote,
  taxed_at: Place?,
  charge: Charge?,
}

pub OrderView is Json { writes_null = true }

fn view_of(state: State, shopper: Str, id: Str, order: Order) -> OrderView {
  charge = state.charges.get((shopper, id))
  OrderView {
    id,
    shopper,
    placed_at: order.placed_at,
    quote: order.quote,
    taxed_at: order.taxed_at,
    charge,
  }
}

fn place(caller: SignedIn<Text>, request: Request) -> Response {
  database.write(request, caller, (state, tx) => {
    (id, order) = ordering.place_order(edit state, edit tx)
    http.json_of(201, view_of(state, tx.user_id, id, order))
  }) catch refusal {
    // A refused write saves nothing, so a decline is remembered by a change of its own.
    if refusal.status == 402 {
      database.change(caller, (state, tx) => ordering.remember_decline(edit state, tx))
    }

    fail refusal
  }
}

fn show(caller: SignedIn<Text>, request: Request, id: Str) -> OrderView {
  database.read(request, state => order_for(state, caller, id))
}

pub fn order_for(state: State, caller: SignedIn<Text>, id: Str) -> OrderView {
  view_of(state, caller.id, id, access.own_order(state, access.viewer_for(caller), id))
}

fn list_own(caller: SignedIn<Text>, request: Request, wanted: Wanted) -> Response {
  paging.respond(database.read(request, state => {
    viewer = access.viewer_for(caller)
    newest_first = state.orders.all().under(caller.id).reversed()
    newest_first.page(wanted.from, wanted.limit, ((shopper, id), stored) => {
      view_of(state, shopper, id, try access.read_order(viewer, stored))
    })
  }))
}

fn list_all(manager: Staff<Text>, request: Request, wanted: Wanted) -> Response {
  paging.respond(database.read(request, state => {
    newest_first = state.orders.all_by(it => it.id).reversed()
    newest_first.page(wanted.from, wanted.limit, ((shopper, id), stored) => {
      view_of(state, shopper, id, access.order_for_manager(manager, stored))
    })
  }))
}
