// Who may see what. Handlers look inside private rows only through these functions.
import error
import server/http
import server/private_rows { Private, Reader }
import server/saved_state { Tx }
import ./checkout { Checkout }
import ./quote { Order }
import ./state { State }

// Who is asking. The field is private, so that handlers can't read a row themselves.
pub check Viewer { reader: Reader }

pub fn viewer_for(caller: http.SignedIn<Text>) -> Viewer {
  claim result.reader.owner == caller.id

  Viewer { reader: private_rows.read_as(caller.id) }
}

// Who a change is for, which a handler can't set.
pub fn writer_for(tx: Tx) -> Viewer {
  claim result.reader.owner == tx.user_id

  Viewer { reader: private_rows.read_as(tx.user_id) }
}

// A shopper who has entered nothing has an empty checkout.
pub fn own_checkout(state: State, viewer: Viewer) -> Checkout {
  stored = state.checkouts.get(viewer.reader.owner) else return Checkout()
  stored.read(viewer.reader) else panic("a checkout is stored under its owner's id")
}

pub fn save_checkout(edit state: State, viewer: Viewer, take checkout: Checkout) {
  state.checkouts.put(viewer.reader.owner, Private(viewer.reader.owner, checkout))
}

pub fn add_order(edit state: State, viewer: Viewer, id: Str, take order: Order) {
  state.orders.insert((viewer.reader.owner, id), Private(viewer.reader.owner, order))
}

// Returns none if it isn't the viewer's.
pub fn read_order(viewer: Viewer, stored: Private<Order>) -> Order? {
  claim if result is not none { stored.owner == viewer.reader.owner }

  stored.read(viewer.reader)
}

// Someone else's order gets 404, as if it didn't exist.
pub fn own_order(state: State, viewer: Viewer, id: Str) -> Order {
  stored = error.found(state.orders.get((viewer.reader.owner, id)))
  error.found(read_order(viewer, stored))
}

// The manager sees every order, since she has to send them. She can't see anyone's checkout.
pub fn order_for_manager(_manager: http.Staff<Text>, stored: Private<Order>) -> Order {
  stored.read(private_rows.read_as(stored.owner)) else panic("a row's owner can read it")
}
