// Who may see what. Handlers look inside private rows only through these functions.
import error
import server/http
import server/private_rows { Private, Reader }
import server/saved_state { Tx }
import ./checkout { Checkout }
import ./fulfillment
import ./quote { Order }
import ./sale { Sale }
import ./state { State }

// Who is asking. The field is private, so that handlers can't read a row themselves.
pub check Viewer { reader: Reader }

pub fn viewer_for(caller: http.SignedIn<Text>) -> Viewer {
  claim result.reader.owner == caller.id

  Viewer { reader: private_rows.read_as(caller.id) }
}

// Who a change is for, which a handler can't set.
pub fn writer_for(tx: Tx) -> Viewer {
  claim result.reader.owner == tx.user_id

  Viewer { reader: private_rows.read_as(tx.user_id) }
}

// A shopper who has entered nothing has an empty checkout.
pub fn own_checkout(state: State, viewer: Viewer) -> Checkout {
  stored = state.checkouts.get(viewer.reader.owner) else return Checkout()
  stored.read(viewer.reader) else panic("a checkout is stored under its owner's id")
}

pub fn save_checkout(edit state: State, viewer: Viewer, take checkout: Checkout) {
  state.checkouts.put(viewer.reader.owner, Private(viewer.reader.owner, checkout))
}

pub fn add_order(edit state: State, viewer: Viewer, id: Str, take order: Order) {
  shopper = viewer.reader.owner
  state.fulfillments.put((shopper, id), Private(shopper, fulfillment.of_new_order(order.quote)))
  state.orders.insert((shopper, id), Private(shopper, order))
}

pub fn save_fulfillment(edit state: State, sale: Sale) {
  state.fulfillments.put((sale.shopper, sale.id), Private(sale.shopper, sale.fulfillment))
}

// Someone else's order gets 404, as if it didn't exist.
pub fn own_sale(state: State, viewer: Viewer, id: Str) -> Sale {
  claim if succeeds {
    state.orders.row((viewer.reader.owner, id))?.owner == viewer.reader.owner
  }

  read_sale(state, viewer.reader, id)
}

// The manager sees every order, since she has to send them. She can't see anyone's checkout.
pub fn sale_for_manager(state: State, _manager: http.Staff<Text>, id: Str) -> Sale {
  [(shopper, _)] = state.orders.all_with_key(it => it.id, id).keys() else fail error.not_found()
  read_sale(state, private_rows.read_as(shopper), id)
}

fn read_sale(state: State, reader: Reader, id: Str) -> Sale {
  stored = error.found(state.orders.get((reader.owner, id)))
  order = stored.read(reader) else fail error.not_found()
  progress = match state.fulfillments.get((reader.owner, id)) {
    some(row) => row.read(reader) else panic("a fulfillment is stored under its owner's id")
    none => fulfillment.of_older_order(order.quote)
  }

  Sale { shopper: reader.owner, id, order, fulfillment: progress }
}
