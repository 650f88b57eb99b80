// A checkout service. NOTES.md lists what must always hold, and README.md what checks each rule.

import cores
import settings
import system
import server/auth
import server/config
import server/http
import server/members
import server/private_rows
import server/saved_state
import ./access
import ./accounts
import ./checkout
import ./checkout_routes
import ./fulfillment_routes
import ./order_routes
import ./privacy
import ./shop_routes
import ./state { database, manager_role }

// A private row can only be read for its owner, once she has signed in, and an order also for
// the manager. The rules read rows too, but show nothing.
claim never uses private_rows.read_as except [
  access.viewer_for,
  access.writer_for,
  access.sale_for_manager,
  state.State.rules,
]

// No other route can confirm a quote for her.
claim never uses checkout.Checkout.confirm except [checkout_routes.put_confirmation]

// No route can give a replaced manager her role back.
claim never uses members.set_role except [accounts.appoint_manager]

fn add_routes(edit router: http.Router<Text>) {
  accounts.add_routes(edit router)

  // Splitting the largest cart among 100 warehouses takes much of the default on a slow machine.
  router.with(http.Options { cpu: 1s }, group => {
    checkout_routes.add_routes(edit group)
    order_routes.add_routes(edit group)
    fulfillment_routes.add_routes(edit group)
  })

  // A zone, a coupon or a country's tax rates may list a thousand things.
  router.with(http.Options { max_body: 1 << 20 }, group => shop_routes.add_routes(edit group))
  router.health("/healthz", () => true)
}

fn sign_in(request: http.SignInRequest) -> auth.SignIn<Text> {
  members.identify_caller(request, database.members())
}

// HOSTS lists the names that the server answers to, and DATA is the folder for its data.
fn main() {
  system.private_file_modes()  // so that this machine's other users can't read what it saves
  host = settings.host("HOST") else "127.0.0.1"
  port = settings.port("PORT") else 8080

  http_config = http.Config { max_body: 65_536, staff_role: manager_role }

  // Check the settings first, since opening the data may upgrade it, and that can't be undone.
  http_config.validate(host)
  with saved_state.Store = database.open() {
    accounts.appoint_manager()
    cores.each(config.core_count(port), _ => {
      http.serve(
        host,
        port,
        http_config,
        sign_in,
        http.coded_errors,
        add_routes,
        store: database.upkeep(),
      )
    })
  }
}
