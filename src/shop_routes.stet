// The manager's routes, and the catalog that anyone may read.
//
// What an input's type can't say is checked inside the route's write, by a function that's kept
// with that data. The proofs of the store's rules see only what's tested there. `put_zone` has the
// one exception.
import error
import format { Flat }
import json { Json }
import server/http { Anyone, Request, Response, Staff }
import server/verbs { Verbs }
import ./catalog { Code, Product, ProductEdit, StockLevel }
import ./countries { check_country }
import ./coupons { Coupon, CouponEdit }
import ./paging { Wanted }
import ./places { Country, check_prefix }
import ./shop { Shop }
import ./state { State, database }
import ./tax { TaxRates }
import ./zones { Zone }

pub fn add_routes(edit router: http.Router<Text>) {
  router.read("GET /products", list_products)
  router.write("PUT /manage/products/:sku", put_product)

  router.read("GET /manage/stock", list_stock)
  router.write("PUT /manage/stock/:sku/:warehouse", count_stock)
  router.write("POST /manage/stock/:sku/:warehouse/receipts", receive_stock)

  router.read("GET /manage/zones", list_zones)
  router.write("DELETE /manage/zones/:id", delete_zone)

  // allow(mass-assignment): the manager sets every field
  router.write("PUT /manage/zones/:id", put_zone)

  router.read("GET /manage/tax-rates", list_tax_rates)

  // allow(mass-assignment): the manager sets every field
  router.write("PUT /manage/tax-rates/:country", put_tax_rates)

  router.read("GET /manage/coupons", list_coupons)
  router.write("DELETE /manage/coupons/:code", delete_coupon)
  router.write("PUT /manage/coupons/:code", put_coupon)
}

data ListedProduct is Json { sku: Code, product: Flat<Product> }

fn list_products(_: Anyone, request: Request, wanted: Wanted) -> Response {
  paging.respond(database.read(request, state => {
    state.shop.products.all().page(wanted.from, wanted.limit, (sku, product) => {
      ListedProduct { sku, product: Flat(product) }
    })
  }))
}

fn put_product(manager: Staff<Text>, request: Request, sku: Code, sent: ProductEdit) -> Response {
  database.write(request, manager, (state, _) => {
    state.shop.products.put(sku, sent.applied_to(state.shop.products.get(sku)))
    http.empty(204)
  })
}

data ListedStock is Json { sku: Code, warehouse: Code, units: StockLevel }

fn list_stock(_: Staff<Text>, request: Request, wanted: Wanted) -> Response {
  paging.respond(database.read(request, state => {
    state.shop.stock.all().page(wanted.from, wanted.limit, ((sku, warehouse), units) => {
      ListedStock { sku, warehouse, units }
    })
  }))
}

// `units` is what's free to sell, and `on_shelf` also includes what's waiting to be sent.
data NewCount { units: StockLevel?, on_shelf: StockLevel? }
NewCount is Json { null_is_none = false }

fn count_stock(
  manager: Staff<Text>,
  request: Request,
  sku: Code,
  warehouse: Code,
  count: NewCount,
) -> Response {
  database.write(request, manager, (state, _) => {
    units = match (count.units, count.on_shelf) {
      (some(free), none) => free
      (none, some(on_shelf)) => free_of(on_shelf, state, sku, warehouse)
      else => fail error.bad_request("Send either units or on_shelf.")
    }

    set_stock(edit state.shop, sku, warehouse, units)
    http.empty(204)
  })
}

// How many of the units on a shelf aren't in a waiting shipment.
fn free_of(on_shelf: StockLevel, state: State, sku: Code, warehouse: Code) -> StockLevel {
  waiting = state.fulfillments.sum_by(it => it.waiting_units, (sku, warehouse))
  StockLevel.of(on_shelf - waiting)
    else fail error.conflict("More than that are waiting to be sent.", code: "too_few_on_shelf")
}

data NewReceipt is Json { units: StockLevel }
data StockAfterReceipt is Json { units: StockLevel }

// This adds to the stock, so unlike a count it can't undo a sale that was made a moment before.
fn receive_stock(
  manager: Staff<Text>,
  request: Request,
  sku: Code,
  warehouse: Code,
  receipt: NewReceipt,
) -> Response {
  database.write(request, manager, (state, _) => {
    units = state.shop.stock_plus(sku, warehouse, receipt.units)
    set_stock(edit state.shop, sku, warehouse, units)
    http.json_of(200, StockAfterReceipt { units })
  })
}

fn set_stock(edit shop: Shop, sku: Code, warehouse: Code, units: StockLevel) {
  if error.found(shop.products.get(sku)).kind is :download {
    fail error.conflict("A download has no stock.", code: "is_download")
  }

  shop.stock.put((sku, warehouse), units)
}

data ListedZone is Json { id: Code, zone: Flat<Zone> }

fn list_zones(_: Staff<Text>, request: Request, wanted: Wanted) -> Response {
  paging.respond(database.read(request, state => {
    state.shop.zones.all()
      .page(wanted.from, wanted.limit, (id, zone) => ListedZone { id, zone: Flat(zone) })
  }))
}

fn put_zone(manager: Staff<Text>, request: Request, id: Code, zone: Zone) -> Response {
  // No proof needs this, and moving it inside would change an answer. A write first looks at its
  // idempotency key, so under one that's been used, a long prefix would get 409 and not 400.
  for area in zone.areas { check_prefix(area.country, area.postcode_prefix) }
  database.write(request, manager, (state, _) => {
    for area in zone.areas { check_country(area.country) }
    if state.shop.zones.has_conflict(id, zone) {
      fail error.conflict("Another zone has one of those areas.", code: "area_taken")
    }

    state.shop.zones.put(id, zone)
    http.empty(204)
  })
}

fn delete_zone(manager: Staff<Text>, request: Request, id: Code) -> Response {
  database.write(request, manager, (state, _) => {
    if not state.shop.zones.has(id) { fail error.not_found() }
    state.shop.zones.remove(id)
    http.empty(204)
  })
}

data ListedTaxRates is Json { country: Country, rates: TaxRates }

fn list_tax_rates(_: Staff<Text>, request: Request, wanted: Wanted) -> Response {
  paging.respond(database.read(request, state => {
    state.shop.tax_rates.all()
      .page(wanted.from, wanted.limit, (country, rates) => { ListedTaxRates { country, rates } })
  }))
}

data NewTaxRates is Json { rates: TaxRates }

// A path that didn't fit `Country` would get 404, so this takes any text.
fn put_tax_rates(
  manager: Staff<Text>,
  request: Request,
  country: Str,
  new: NewTaxRates,
) -> Response {
  database.write(request, manager, (state, _) => {
    check_country(country)
    for rate in new.rates { check_prefix(country, rate.postcode_prefix) }
    state.shop.tax_rates.put(country, new.rates)
    http.empty(204)
  })
}

data ListedCoupon is Json { code: Code, uses: Size, coupon: Flat<Coupon> }

fn list_coupons(_: Staff<Text>, request: Request, wanted: Wanted) -> Response {
  paging.respond(database.read(request, state => {
    state.shop.coupons.all().page(wanted.from, wanted.limit, (code, coupon) => {
      ListedCoupon { code, uses: state.shop.uses_of(code), coupon: Flat(coupon) }
    })
  }))
}

fn put_coupon(manager: Staff<Text>, request: Request, code: Code, sent: CouponEdit) -> Response {
  database.write(request, manager, (state, _) => {
    state.shop.coupons.put(code, sent.applied_to(state.shop.coupons.get(code)))
    http.empty(204)
  })
}

fn delete_coupon(manager: Staff<Text>, request: Request, code: Code) -> Response {
  database.write(request, manager, (state, _) => {
    if not state.shop.coupons.has(code) { fail error.not_found() }
    state.shop.coupons.remove(code)
    state.shop.coupon_uses.remove(code)
    state.shop.coupon_deletions.put(code, state.shop.deletions_of(code) + 1)
    http.empty(204)
  })
}
