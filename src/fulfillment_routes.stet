// What happens after an order. Each write responds with the order.
import error
import json { Json }
import server/http { Request, Response, SignedIn, Staff }
import server/verbs { Verbs }
import ./access
import ./catalog { Code, Items }
import ./fulfillment { Tracking }
import ./order_view { view_of }
import ./packing
import ./paging { Wanted }
import ./reversals
import ./sale { Cancellation, GoodwillCents, Sale }
import ./state { State, database }

pub fn add_routes(edit router: http.Router<Text>) {
  router.read("GET /manage/warehouses/:warehouse/shipments", list_waiting)
  router.write("POST /manage/orders/:id/dispatches", dispatch)
  router.write("POST /orders/:id/cancellations", cancel_own)
  router.write("POST /manage/orders/:id/cancellations", cancel_any)
  router.write("POST /manage/orders/:id/returns", take_back)
  router.write("POST /manage/orders/:id/goodwill", give_goodwill)
}

fn list_waiting(
  manager: Staff<Text>,
  request: Request,
  warehouse: Code,
  wanted: Wanted,
) -> Response {
  paging.respond(
    database.read(request, state => packing.waiting_at(state, manager, warehouse, wanted))
  )
}

type SomeItems = Items where not it.is_empty(), "can't be empty"

fn save(edit state: State, sale: Sale) -> Response {
  access.save_fulfillment(edit state, sale)
  http.json_of(200, view_of(state, sale))
}

data NewDispatch is Json { shipment: Text, items: SomeItems, tracking: Tracking }

fn dispatch(manager: Staff<Text>, request: Request, id: Str, new: NewDispatch) -> Response {
  database.write(request, manager, (state, tx) => {
    var sale = access.sale_for_manager(state, manager, id)
    sale.dispatch(new.shipment, new.items, new.tracking, tx.now)
    save(edit state, sale)
  })
}

// A null isn't taken for a field that's left out, since that would cancel more than was meant.
data OwnCancellation { shipment: Text?, items: SomeItems? }
OwnCancellation is Json { null_is_none = false }

data AnyCancellation { shipment: Text?, items: SomeItems?, restock: Bool = true }
AnyCancellation is Json { null_is_none = false }

fn cancellation_of(shipment: Text?, items: SomeItems?) -> Cancellation {
  match (shipment, items) {
    (none, none) => :all_waiting
    (some(id), none) => :shipment(id)
    (some(id), some(units)) => :units(id, units)
    (none, some(_)) => fail error.bad_request("Say which shipment those items are in.")
  }
}

fn cancel_own(caller: SignedIn<Text>, request: Request, id: Str, new: OwnCancellation) -> Response {
  wanted = cancellation_of(new.shipment, new.items)
  database.write(request, caller, (state, tx) => {
    var sale = access.own_sale(state, access.writer_for(tx), id)
    reversals.cancel(edit state.shop, edit sale, wanted, :shopper, tx.now)
    save(edit state, sale)
  })
}

fn cancel_any(manager: Staff<Text>, request: Request, id: Str, new: AnyCancellation) -> Response {
  wanted = cancellation_of(new.shipment, new.items)
  database.write(request, manager, (state, tx) => {
    var sale = access.sale_for_manager(state, manager, id)
    reversals.cancel(edit state.shop, edit sale, wanted, :manager(new.restock), tx.now)
    save(edit state, sale)
  })
}

data NewReturn { shipment: Text?, items: SomeItems, restock: Bool = true }
NewReturn is Json { null_is_none = false }

fn take_back(manager: Staff<Text>, request: Request, id: Str, new: NewReturn) -> Response {
  database.write(request, manager, (state, tx) => {
    var sale = access.sale_for_manager(state, manager, id)
    reversals.take_back(edit state.shop, edit sale, new.shipment, new.items, new.restock, tx.now)
    save(edit state, sale)
  })
}

data NewGoodwill is Json { cents: GoodwillCents }

fn give_goodwill(manager: Staff<Text>, request: Request, id: Str, new: NewGoodwill) -> Response {
  database.write(request, manager, (state, tx) => {
    var sale = access.sale_for_manager(state, manager, id)
    sale.give_goodwill(new.cents, tx.now)
    save(edit state, sale)
  })
}
