import server/scenarios { anonymous, kill, start }
import ./scenes { enter, log_in, sign_up, with_server }

with scenarios

const mug = `{"name":"Mug","kind":"parcel","price_cents":1000}`

test "products are listed in pages, and outlast a crash" {
  with_server(() => {
    manager = log_in("manager")
    for sku in ["red", "blue"] { enter(manager, "products/{sku}", mug) }
    kill()
    start([])

    first = anonymous().get("/products?limit=1")
    expect first.text_at("items.0.sku") == "blue" and first.int_at("items.0.price_cents") == 1000
    expect anonymous().get("/products?from={first.text_at("next")}").text_at("items.0.sku") == "red"
  })
}

test "only the manager enters a product, and it has to make sense" {
  with_server(() => {
    expect anonymous().put("/manage/products/mug", mug).status() == 401
    expect sign_up("ann").put("/manage/products/mug", mug).status() == 403

    manager = log_in("manager")
    for (good, bad) in [("1000", "-1"), ("1000", "9.5"), ("parcel", "gift"), ("Mug", " ")] {
      expect manager.put("/manage/products/mug", mug.replace(good, bad)).status() == 400
    }

    expect anonymous().get("/products").int_at("items.size") == 0
  })
}
