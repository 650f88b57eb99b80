// The manager's routes, and the catalog that anyone may read.
import format { Flat }
import json { Json }
import server/http { Anyone, Request, Response, Staff }
import server/verbs { Verbs }
import ./catalog { Code, Product }
import ./paging { Wanted }
import ./state { database }

pub fn add_routes(edit router: http.Router<Text>) {
  router.read("GET /products", list_products)

  // allow(mass-assignment): the manager sets every field
  router.write("PUT /manage/products/:sku", put_product)
}

data ListedProduct is Json { sku: Code, product: Flat<Product> }

fn list_products(_: Anyone, request: Request, wanted: Wanted) -> Response {
  paging.respond(database.read(request, state => {
    state.shop.products.all().page(wanted.from, wanted.limit, (sku, product) => {
      ListedProduct { sku, product: Flat(product) }
    })
  }))
}

fn put_product(manager: Staff<Text>, request: Request, sku: Code, product: Product) -> Response {
  database.write(request, manager, (state, _) => {
    state.shop.products.put(sku, product)
    http.empty(204)
  })
}
