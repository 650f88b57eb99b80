// What happens after an order. Each write responds with the order.
import json { Json }
import server/http { Request, Response, Staff }
import server/verbs { Verbs }
import ./access
import ./catalog { Code, Items }
import ./fulfillment { Tracking }
import ./order_view { view_of }
import ./packing
import ./paging { Wanted }
import ./restocking
import ./sale { Sale }
import ./state { State, database }

pub fn add_routes(edit router: http.Router<Text>) {
  router.read("GET /manage/warehouses/:warehouse/shipments", list_waiting)
  router.write("POST /manage/orders/:id/dispatches", dispatch)
  router.write("POST /manage/orders/:id/returns", take_back)
}

fn list_waiting(
  manager: Staff<Text>,
  request: Request,
  warehouse: Code,
  wanted: Wanted,
) -> Response {
  paging.respond(
    database.read(request, state => packing.waiting_at(state, manager, warehouse, wanted))
  )
}

type SomeItems = Items where not it.is_empty(), "can't be empty"

fn save(edit state: State, sale: Sale) -> Response {
  access.save_fulfillment(edit state, sale)
  http.json_of(200, view_of(state, sale))
}

data NewDispatch is Json { shipment: Text, items: SomeItems, tracking: Tracking }

fn dispatch(manager: Staff<Text>, request: Request, id: Str, new: NewDispatch) -> Response {
  database.write(request, manager, (state, tx) => {
    var sale = access.sale_for_manager(state, manager, id)
    sale.dispatch(new.shipment, new.items, new.tracking, tx.now)
    save(edit state, sale)
  })
}

data NewReturn { shipment: Text?, items: SomeItems, restock: Bool = true }
NewReturn is Json { null_is_none = false }

fn take_back(manager: Staff<Text>, request: Request, id: Str, new: NewReturn) -> Response {
  database.write(request, manager, (state, tx) => {
    var sale = access.sale_for_manager(state, manager, id)
    goods = sale.take_back(new.shipment, new.items, tx.now)
    if new.restock { restocking.put_back(edit state.shop, goods) }
    save(edit state, sale)
  })
}
