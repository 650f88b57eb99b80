// The stored data, and the rules that every change to it has to follow. Each subject's rules are in
// a file of rules/, and the helpers that they share are at the end of this one.
part rules/checkouts, rules/countries, rules/coupons, rules/fulfillments, rules/orders
part rules/refunds, rules/shop, rules/stock

import server/private_rows { Private }
import server/saved_state { Tx }
import server/store
import ./answers
import ./catalog { Code }
import ./checkout { Checkout }
import ./countries { is_country }
import ./fulfillment { Fulfillment }
import ./processor { Charge }
import ./progress { Progress }
import ./promises
import ./quote { Order, Quote }
import ./shop { Shop }

// Ids are in the order that they were made, so this lists all shoppers' orders by time.
pub data OrderIndexes { id: store.Index<Text> }

pub OrderIndexes is store.Indexes<(Text, Text), Private<Order>> {
  fn add_keys(edit self, key: (Text, Text), _order: Private<Order>) { @id.add(key.1) }
}

pub data FulfillmentIndexes {
  // The orders that each warehouse has something to send for, by warehouse and order id.
  waiting: store.Index<(Text, Text)>,

  // How many units those shipments have, by product and warehouse.
  waiting_units: store.Index<(Text, Text)>,
}

pub FulfillmentIndexes is store.Indexes<(Text, Text), Private<Fulfillment>> {
  fn add_keys(edit self, key: (Text, Text), stored: Private<Fulfillment>) {
    for shipment in stored.read_for_index(@waiting).shipments {
      if shipment.status() is not :waiting { continue }
      @waiting.add((shipment.warehouse, key.1))
      for sku, units in shipment.kept {
        @waiting_units.add_amount((sku, shipment.warehouse), units)
      }
    }
  }
}

pub type State {
  pub shop: Shop = Shop {},
  pub checkouts: store.Table<Text, Private<Checkout>> = store.Table(),  // by shopper

  // These are by shopper and order id.
  pub orders: store.Table<(Text, Text), Private<Order>, store.InMemory, OrderIndexes> =
    store.Table(),
  pub charges: store.Table<(Text, Text), Charge> = store.Table(),
  pub fulfillments: store.Table<(
    Text,
    Text,
  ), Private<Fulfillment>, store.InMemory, FulfillmentIndexes> = store.Table(),
}

pub State is store.Tables

pub const database = saved_state.Database<State>.new()
pub const manager_role = 1

// The library calls this as the member who has left. Her orders stay, as the shop's records.
pub fn State.remove_member(edit self, edit tx: Tx, _member_id: Str) {
  // A new table won't compile until it's listed here.
  State { shop: _, checkouts: _, orders: _, charges: _, fulfillments: _ } = self
  @checkouts.remove(tx.user_id)
}

pub State is saved_state.Stored {
  keeps_members = true

  // A change that breaks one of these saves nothing, whichever route made it. Every rule is tested
  // as the server runs, or proved for every route by a `proved require`, and most are both.
  fn rules(before: State, after: State, edit tx: Tx) {
    // A new table won't compile until it's listed here.
    State { shop: _, checkouts: _, orders: _, charges: _, fulfillments } = after

    // This lets each subject's rules account for all of a change by one order. It has to stay in
    // this function, which hands the others' proofs on to the routes only while it has one of its
    // own.
    is_one_order = fulfillments.all_changes(before.fulfillments, (key, _, _) => {
      fulfillments.all_changes(before.fulfillments, (other, _, _) => other == key)
    })

    kept_is_one_order = tx.keeps_rule("a change is to at most one order", is_one_order)
    proved require kept_is_one_order

    shop_rules(before.shop, after.shop, edit tx)
    checkout_rules(before, after, edit tx)
    country_rules(before, after, edit tx)
    order_rules(before, after, edit tx)
    fulfillment_rules(before, after, edit tx)
    refund_rules(before, after, edit tx)
    stock_rules(before, after, edit tx)
    coupon_rules(before, after, edit tx)
  }
}

// Only the rules may call this, as a claim in main.stet checks.
fn opened<T: Copy>(stored: Private<T>) -> read T {
  stored.read(private_rows.read_as(stored.owner)) else panic("a row's owner can read it")
}

// No row was added, edited or removed.
inline fn is_unchanged<K: store.SavedKey, V: Copy + Owned + Equal, In: store.Place<V>, By: store.Indexes<K, V>>(
  before: store.Table<K, V, In, By>,
  after: store.Table<K, V, In, By>,
) -> Bool {
  after.all_changes(before, (_, _, _) => false)
}

fn has_new_order(before: State, after: State) -> Bool { after.orders.size() > before.orders.size() }

// The change sends or refunds something of an order that had already been placed.
fn has_progress(before: State, after: State) -> Bool {
  not has_new_order(before, after) and not is_unchanged(before.fulfillments, after.fulfillments)
}

// Tests each checkout that a change saved, as it was and as it is. A shopper's first edit is to an
// empty checkout. One that's removed, as when she leaves, isn't tested.
fn all_edits(before: State, after: State, rule: fn(Checkout, Checkout) -> Bool) -> Bool {
  after.checkouts.all_changes(before.checkouts, (_, old_row, new_row) => {
    edited = opened(new_row else return true)
    was = if old_row is some(row) { opened(row) } else { Checkout() }
    rule(was, edited)
  })
}

// Tests what a change did to each order that had already been placed.
fn all_progress(before: State, after: State, rule: fn(Progress) -> Bool) -> Bool {
  after.fulfillments.all_changes(before.fulfillments, (key, old_row, new_row) => {
    stored = before.orders.get(key) else return true
    order = opened(stored)
    was = fulfillment_in(old_row, order.quote)
    rule(Progress { shopper: key.0, order, before: was, after: opened(new_row else return false) })
  })
}

// An order has no row here if it's from before shipments were tracked.
fn fulfillment_in(row: Private<Fulfillment>?, quote: Quote) -> Fulfillment {
  if row is some(stored) { opened(stored) } else { fulfillment.of_older_order(quote) }
}
