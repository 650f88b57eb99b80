// The stored data, and the rules that every change to it has to follow.
import server/private_rows { Private }
import server/saved_state { Tx }
import server/store
import ./answers
import ./catalog { Code }
import ./checkout { Checkout }
import ./countries { is_country }
import ./fulfillment { Fulfillment }
import ./processor { Charge }
import ./progress { Progress }
import ./promises
import ./quote { Order, Quote }
import ./shop { Shop }

// Ids are in the order that they were made, so this lists all shoppers' orders by time.
pub data OrderIndexes { id: store.Index<Text> }

pub OrderIndexes is store.Indexes<(Text, Text), Private<Order>> {
  fn add_keys(edit self, key: (Text, Text), _order: Private<Order>) { @id.add(key.1) }
}

pub data FulfillmentIndexes {
  // The orders that each warehouse has something to send for, by warehouse and order id.
  waiting: store.Index<(Text, Text)>,

  // How many units those shipments have, by product and warehouse.
  waiting_units: store.Index<(Text, Text)>,
}

pub FulfillmentIndexes is store.Indexes<(Text, Text), Private<Fulfillment>> {
  fn add_keys(edit self, key: (Text, Text), stored: Private<Fulfillment>) {
    for shipment in stored.read_for_index(@waiting).shipments {
      if shipment.status() is not :waiting { continue }
      @waiting.add((shipment.warehouse, key.1))
      for sku, units in shipment.kept {
        @waiting_units.add_amount((sku, shipment.warehouse), units)
      }
    }
  }
}

pub type State {
  pub shop: Shop = Shop {},
  pub checkouts: store.Table<Text, Private<Checkout>> = store.Table(),  // by shopper

  // These are by shopper and order id.
  pub orders: store.Table<(Text, Text), Private<Order>, store.InMemory, OrderIndexes> =
    store.Table(),
  pub charges: store.Table<(Text, Text), Charge> = store.Table(),
  pub fulfillments: store.Table<(
    Text,
    Text,
  ), Private<Fulfillment>, store.InMemory, FulfillmentIndexes> = store.Table(),
}

pub State is store.Tables

pub const database = saved_state.Database<State>.new()
pub const manager_role = 1

// The library calls this as the member who has left. Her orders stay, as the shop's records.
pub fn State.remove_member(edit self, edit tx: Tx, _member_id: Str) {
  // A new table won't compile until it's listed here.
  State { shop: _, checkouts: _, orders: _, charges: _, fulfillments: _ } = self
  @checkouts.remove(tx.user_id)
}

pub State is saved_state.Stored {
  keeps_members = true

  // A change that breaks one of these saves nothing, whichever route made it.
  fn rules(before: State, after: State, edit tx: Tx) {
    // A new table won't compile until it's listed here.
    State { shop, checkouts, orders, charges, fulfillments } = after
    Shop { products, stock, zones, tax_rates, coupons, coupon_uses, coupon_deletions } = shop

    is_shop_untouched = products.all_changes(before.shop.products, (_, _, _) => false)
      and zones.all_changes(before.shop.zones, (_, _, _) => false)
      and tax_rates.all_changes(before.shop.tax_rates, (_, _, _) => false)
      and coupons.all_changes(before.shop.coupons, (_, _, _) => false)
      and coupon_deletions.all_changes(before.shop.coupon_deletions, (_, _, _) => false)
    tx.guard_rule("only the manager changes the shop", tx.role >= manager_role or is_shop_untouched)

    products_stay = products.all_changes(before.shop.products, (sku, _, _) => products.has(sku))
    kept_products = tx.keeps_rule("a product is never removed", products_stay)
    proved require kept_products

    only_own_checkout = checkouts.all_changes(before.checkouts, (shopper, _, stored) => {
      shopper == tx.user_id and (stored is none or stored?.owner == shopper)
    })

    kept_own_checkout = tx.keeps_rule("a shopper changes only her own checkout", only_own_checkout)
    proved require kept_own_checkout

    has_new_order = orders.size() > before.orders.size()
    answers_survive = checkouts.all_changes(before.checkouts, (_, old_checkout, new_checkout) => {
      // It's removed when she leaves.
      edited = opened(new_checkout else return true)
      was = if old_checkout is some(stored) { opened(stored) } else { Checkout() }
      if has_new_order {
        answers.keeps_details(was, edited)
      } else {
        answers.is_one_edit(was, edited)
      }
    })

    kept_answers = tx.keeps_rule("an edit to one answer leaves her other answers", answers_survive)
    proved require kept_answers

    // A row that was saved before this rule may keep the country that it has.
    countries_exist = tax_rates.all_changes(before.shop.tax_rates, (country, _, rates) => {
      rates is none or is_country(country)
    })
      and zones.all_changes(before.shop.zones, (_, _, new_zone) => {
        zone = new_zone else return true
        zone.areas.all(area => is_country(area.country))
      })
      and checkouts.all_changes(before.checkouts, (_, old_checkout, new_checkout) => {
        was = if old_checkout is some(stored) { opened(stored) } else { Checkout() }
        answers.gives_real_countries(was, opened(new_checkout else return true))
      })

    kept_countries_exist = tx.keeps_rule("a country that's entered exists", countries_exist)
    proved require kept_countries_exist

    // The confirmation is spent by the charge, so it can't be charged again.
    as_confirmed = charges.size() <= before.charges.size() + 1
      and charges.all_changes(before.charges, ((shopper, id), old_charge, new_charge) => {
        old_charge is none
          and new_charge is some(charge)
          and orders.has((shopper, id))
          and confirmed_quote(before, shopper)?.total_cents == charge.cents
          and confirmed_quote(after, shopper) is none
      })

    kept_as_confirmed = tx.keeps_rule(
      "a shopper is charged once, for the total that she last confirmed",
      as_confirmed,
    )
    proved require kept_as_confirmed

    paid_for = orders.all_changes(before.orders, (key, old_order, new_order) => {
      stored = new_order else return false
      total_cents = opened(stored).quote.total_cents
      old_order is none
        and key.0 == tx.user_id
        and stored.owner == tx.user_id
        and (total_cents == 0 or charges.get(key)?.cents == total_cents)
    })

    kept_paid_for =
      tx.keeps_rule("an order is its shopper's, is paid for in full and never changes", paid_for)
    proved require kept_paid_for

    // This covers a free order too, which has no charge.
    is_confirmed = orders.size() <= before.orders.size() + 1
      and orders.all_changes(before.orders, (_, _, new_order) => {
        new_order is some(stored)
          and confirmed_quote(before, tx.user_id) == opened(stored).quote
          and confirmed_quote(after, tx.user_id) is none
      })

    kept_confirmed =
      tx.keeps_rule("an order is the quote that she last confirmed, and uses that up", is_confirmed)
    proved require kept_confirmed

    // This is only proved, since a test of it would have to price the cart again.
    if not tx.skips_proof {
      proved require every key: (Text, Text) {
        if orders.row(key) is some(stored) and before.orders.row(key) is none {
          before.checkouts.row(key.0) is some(checkout)
            and promises.are_kept(opened(stored).quote, before.shop, opened(checkout), tx.now)
        }
      }
    }

    // Without its fulfillment, a new order would be taken for an older one, and never be sent.
    starts_waiting = orders.all_changes(before.orders, (key, _, new_order) => {
      new_order is some(stored)
        and fulfillments.get(key) is some(row)
        and progress.is_new(opened(stored).quote, opened(row))
    })

    kept_starts_waiting = tx.keeps_rule("all of a new order is waiting to be sent", starts_waiting)
    proved require kept_starts_waiting

    stays_with_order = fulfillments.all_changes(before.fulfillments, (key, _, stored) => {
      orders.has(key) and stored?.owner == key.0
    })

    kept_stays_with_order =
      tx.keeps_rule("a fulfillment is its order's, and is never removed", stays_with_order)
    proved require kept_stays_with_order

    // So the rules below can account for all of a change's stock by one order.
    is_one_order = fulfillments.all_changes(before.fulfillments, (key, _, _) => {
      fulfillments.all_changes(before.fulfillments, (other, _, _) => other == key)
    })

    kept_is_one_order = tx.keeps_rule("a change is to at most one order", is_one_order)
    proved require kept_is_one_order

    may_follow_up = tx.role >= manager_role
      or all_progress(before, after, step => step.shopper == tx.user_id and step.only_cancels())
    tx.guard_rule("a shopper only cancels, and only her own order", may_follow_up)

    may_give_goodwill =
      tx.role >= manager_role or all_progress(before, after, step => not step.gives_goodwill())
    tx.guard_rule("only the manager gives goodwill", may_give_goodwill)

    is_only_money = all_progress(before, after, step => {
      not step.gives_goodwill()
        or (step.leaves_goods()
          and stock.all_changes(before.shop.stock, (_, _, _) => false)
          and coupon_uses.all_changes(before.shop.coupon_uses, (_, _, _) => false))
    })

    kept_is_only_money =
      tx.keeps_rule("goodwill changes no shipment, stock or coupon's uses", is_only_money)
    proved require kept_is_only_money

    goes_forward = all_progress(before, after, step => step.goes_forward())
    kept_goes_forward =
      tx.keeps_rule("no unit is both sent and cancelled, or sent twice", goes_forward)
    proved require kept_goes_forward

    refunds_once = all_progress(before, after, step => step.refunds_what_left())
    kept_refunds_once =
      tx.keeps_rule("a unit is refunded once, as it leaves the order", refunds_once)
    proved require kept_refunds_once

    within_charge = all_progress(before, after, step => step.is_within_charge())
    tx.guard_rule(
      "refunds are within the charge, and all of it for a cancelled order",
      within_charge,
    )

    // This proves that rule for every route. An order's refunds start settled, by `starts_settled`,
    // and `is_within_total` says what follows from their staying so.
    if not tx.skips_proof {
      proved require every key: (Text, Text) {
        if before.orders.row(key) is some(stored) and fulfillments.row(key) is some(row) {
          quote = opened(stored).quote
          if before.fulfillments.row(key) is some(earlier) {
            promises.stays_settled(quote, opened(earlier), opened(row))
          } else {
            if fulfillment.of_older_order(quote) returns was {
              promises.stays_settled(quote, was, opened(row))
            }
          }
        }
      }
    }

    restocks_once =
      all_progress(before, after, step => step.restocks_once(before.shop.stock, stock))
    kept_restocks_once = tx.keeps_rule(
      "stock comes back only as it leaves an order, to its own warehouse",
      restocks_once,
    )
    proved require kept_restocks_once

    // An order takes each product from the warehouse that sends it, even if it's the manager's own.
    takes_its_stock = orders.all_changes(before.orders, (_, _, new_order) => {
      takes_just_its_stock(opened(new_order else return false).quote, before.shop, shop)
    })

    kept_takes_its_stock =
      tx.keeps_rule("an order takes just the stock that it ships", takes_its_stock)
    proved require kept_takes_its_stock

    // The rules about an order's progress say how far that may move stock and a coupon's uses.
    has_progress =
      not has_new_order and not fulfillments.all_changes(before.fulfillments, (_, _, _) => false)
    may_move_stock = tx.role >= manager_role
      or has_new_order
      or has_progress
      or stock.all_changes(before.shop.stock, (_, _, _) => false)
    tx.guard_rule("only the manager, an order or its cancellation moves stock", may_move_stock)

    within_uses = coupon_uses.all_changes(before.shop.coupon_uses, (code, old_uses, new_uses) => {
      coupon = coupons.get(code) else return new_uses is none
      uses = new_uses else 0
      if uses == (old_uses else 0) - 1 {
        has_progress
      } else {
        uses == (old_uses else 0) + 1 and uses <= (coupon.max_uses else uses)
      }
    })

    kept_within_uses =
      tx.keeps_rule("a coupon's uses are counted, and stay within its limit", within_uses)
    proved require kept_within_uses

    frees_own_use = all_progress(before, after, step => {
      coupon_uses.all_changes(
        before.shop.coupon_uses,
        (code, _, _) => step.frees_use_of(code, before.shop),
      )
    })

    kept_frees_own_use =
      tx.keeps_rule("only cancelling all of an order gives its use back", frees_own_use)
    proved require kept_frees_own_use

    // Without this, an order could keep a coupon within its limit by not counting itself.
    counts_its_use = orders.all_changes(before.orders, (_, _, new_order) => {
      code = opened(new_order else return false).quote.coupon else return true
      (coupon_uses.get(code) else 0) == (before.shop.coupon_uses.get(code) else 0) + 1
    })

    kept_counts_its_use = tx.keeps_rule("an order counts a use of its coupon", counts_its_use)
    proved require kept_counts_its_use

    // Without this, a cancellation could give a use to a later coupon with the same code.
    counts_deletions = coupons.all_changes(before.shop.coupons, (code, _, coupon) => {
      coupon is not none or shop.deletions_of(code) == before.shop.deletions_of(code) + 1
    })
      and coupon_deletions.all_changes(before.shop.coupon_deletions, (_, old_count, new_count) => {
        (new_count else 0) > (old_count else 0)
      })

    kept_counts_deletions = tx.keeps_rule("deleting a coupon is counted", counts_deletions)
    proved require kept_counts_deletions

    tx.guard_rule(
      "a shopper has at most 10,000 orders",
      orders.count_under(tx.user_id) <= 10_000,
      message: "This account has too many orders.",
    )
  }
}

// Only the rules may call this, as a claim in main.stet checks.
fn opened<T: Copy>(stored: Private<T>) -> read T {
  stored.read(private_rows.read_as(stored.owner)) else panic("a row's owner can read it")
}

fn confirmed_quote(state: State, shopper: Str) -> Quote? {
  opened(try state.checkouts.get(shopper)).confirmed
}

// Tests what a change did to each order that had already been placed.
fn all_progress(before: State, after: State, rule: fn(Progress) -> Bool) -> Bool {
  after.fulfillments.all_changes(before.fulfillments, (key, old_row, new_row) => {
    stored = before.orders.get(key) else return true
    order = opened(stored)
    was = if old_row is some(row) { opened(row) } else { fulfillment.of_older_order(order.quote) }
    rule(Progress { shopper: key.0, order, before: was, after: opened(new_row else return false) })
  })
}

fn takes_just_its_stock(quote: Quote, before: Shop, after: Shop) -> Bool {
  // This spares the route's proof from going through the shipments.
  claim if promises.has_sent(after, before, quote) { result }

  takes_nothing_else = after.stock.all_changes(before.stock, ((sku, warehouse), _, _) => {
    is_taken_for(quote, before, after, sku, warehouse)
  })

  takes_nothing_else and quote.shipments.all(shipment => {
    shipment.items.all((sku, _) => is_taken_for(quote, before, after, sku, shipment.warehouse))
  })
}

// Whether this warehouse's stock of this product fell by just what the quote sends from it.
fn is_taken_for(quote: Quote, before: Shop, after: Shop, sku: Code, warehouse: Code) -> Bool {
  taken = (before.stock.get((sku, warehouse)) else 0) - (after.stock.get((sku, warehouse)) else 0)
  taken == quote.units_from(warehouse, sku)
}
