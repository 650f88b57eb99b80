// The stored data, and the rules that every change to it has to follow.
import server/private_rows { Private }
import server/saved_state { Tx }
import server/store
import ./checkout { Checkout }
import ./processor { Charge }
import ./quote { Order }
import ./shop { Shop }

// Ids are in the order that they were made, so this lists all shoppers' orders by time.
pub data OrderIndexes { id: store.Index<Text> }

pub OrderIndexes is store.Indexes<(Text, Text), Private<Order>> {
  fn add_keys(edit self, key: (Text, Text), _order: Private<Order>) { @id.add(key.1) }
}

pub type State {
  pub shop: Shop = Shop {},
  pub checkouts: store.Table<Text, Private<Checkout>> = store.Table(),  // by shopper

  // Both are by shopper and order id.
  pub orders: store.Table<(Text, Text), Private<Order>, store.InMemory, OrderIndexes> =
    store.Table(),
  pub charges: store.Table<(Text, Text), Charge> = store.Table(),
}

pub State is store.Tables

pub const database = saved_state.Database<State>.new()
pub const manager_role = 1

// The library calls this as the member who has left. Her orders stay, as the shop's records.
pub fn State.remove_member(edit self, edit tx: Tx, _member_id: Str) {
  // A new table won't compile until it's listed here.
  State { shop: _, checkouts: _, orders: _, charges: _ } = self
  @checkouts.remove(tx.user_id)
}

pub State is saved_state.Stored {
  keeps_members = true

  // A change that breaks one of these saves nothing, whichever route made it.
  fn rules(before: State, after: State, edit tx: Tx) {
    // A new table won't compile until it's listed here.
    State { shop, checkouts, orders: _, charges: _ } = after
    Shop { products, stock: _, zones, tax_rates, coupons, coupon_uses: _ } = shop

    is_shop_untouched = products.all_changes(before.shop.products, (_, _, _) => false)
      and zones.all_changes(before.shop.zones, (_, _, _) => false)
      and tax_rates.all_changes(before.shop.tax_rates, (_, _, _) => false)
      and coupons.all_changes(before.shop.coupons, (_, _, _) => false)
    tx.guard_rule("only the manager changes the shop", tx.role >= manager_role or is_shop_untouched)

    products_stay = products.all_changes(before.shop.products, (sku, _, _) => products.has(sku))
    kept_products = tx.keeps_rule("a product is never removed", products_stay)
    proved require kept_products

    only_own_checkout = checkouts.all_changes(before.checkouts, (shopper, _, stored) => {
      shopper == tx.user_id and (stored is none or stored?.owner == shopper)
    })

    kept_own_checkout = tx.keeps_rule("a shopper changes only her own checkout", only_own_checkout)
    proved require kept_own_checkout
  }
}
