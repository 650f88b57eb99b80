// Placing an order, and reading orders back.
import server/http { Request, Response, SignedIn, Staff }
import server/verbs { Verbs }
import ./access
import ./order_view { OrderView, view_of }
import ./ordering
import ./paging { Wanted }
import ./state { State, database }

pub fn add_routes(edit router: http.Router<Text>) {
  router.write("POST /orders", place)
  router.read("GET /orders", list_own)
  router.read("GET /orders/:id", show)
  router.read("GET /manage/orders", list_all)
  router.read("GET /manage/orders/:id", show_any)
}

fn place(caller: SignedIn<Text>, request: Request) -> Response {
  database.write(request, caller, (state, tx) => {
    (id, _) = ordering.place_order(edit state, edit tx)
    http.json_of(201, view_of(state, access.own_sale(state, access.writer_for(tx), id)))
  }) catch refusal {
    // A refused write saves nothing, so a decline is remembered by a change of its own.
    if refusal.status == 402 {
      database.change(caller, (state, tx) => ordering.remember_decline(edit state, tx))
    }

    fail refusal
  }
}

fn show(caller: SignedIn<Text>, request: Request, id: Str) -> OrderView {
  database.read(request, state => order_for(state, caller, id))
}

pub fn order_for(state: State, caller: SignedIn<Text>, id: Str) -> OrderView {
  view_of(state, access.own_sale(state, access.viewer_for(caller), id))
}

fn list_own(caller: SignedIn<Text>, request: Request, wanted: Wanted) -> Response {
  paging.respond(database.read(request, state => {
    newest_first = state.orders.all().under(caller.id).reversed()
    newest_first.page(wanted.from, wanted.limit, ((_, id), _) => order_for(state, caller, id))
  }))
}

fn list_all(manager: Staff<Text>, request: Request, wanted: Wanted) -> Response {
  paging.respond(database.read(request, state => {
    newest_first = state.orders.all_by(it => it.id).reversed()
    newest_first.page(wanted.from, wanted.limit, ((_, id), _) => {
      view_of(state, access.sale_for_manager(state, manager, id))
    })
  }))
}

fn show_any(manager: Staff<Text>, request: Request, id: Str) -> OrderView {
  database.read(request, state => view_of(state, access.sale_for_manager(state, manager, id)))
}
