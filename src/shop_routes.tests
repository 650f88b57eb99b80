import server/scenarios { anonymous, kill, start }
import ./scenes { enter, log_in, sign_up, with_server }

with scenarios

const mug = `{"name":"Mug","kind":"parcel","price_cents":1000}`

test "products are listed in pages, and outlast a crash" {
  with_server(() => {
    manager = log_in("manager")
    for sku in ["red", "blue"] { enter(manager, "products/{sku}", mug) }
    kill()
    start([])

    first = anonymous().get("/products?limit=1")
    expect first.text_at("items.0.sku") == "blue" and first.int_at("items.0.price_cents") == 1000
    expect anonymous().get("/products?from={first.text_at("next")}").text_at("items.0.sku") == "red"
  })
}

test "only the manager enters a product, and it has to make sense" {
  with_server(() => {
    expect anonymous().put("/manage/products/mug", mug).status() == 401
    expect sign_up("ann").put("/manage/products/mug", mug).status() == 403

    manager = log_in("manager")
    for (good, bad) in [("1000", "-1"), ("1000", "9.5"), ("parcel", "gift"), ("Mug", " ")] {
      expect manager.put("/manage/products/mug", mug.replace(good, bad)).status() == 400
    }

    expect anonymous().get("/products").int_at("items.size") == 0
  })
}

test "stock is counted or received, for each warehouse" {
  with_server(() => {
    manager = log_in("manager")
    enter(manager, "products/mug", mug)
    enter(manager, "stock/mug/north", `{"units":3}`)
    expect manager.post("/manage/stock/mug/north/receipts", `{"units":2}`).int_at("units") == 5
    expect manager.post("/manage/stock/mug/south/receipts", `{"units":1}`).int_at("units") == 1
    expect manager.get("/manage/stock").json_at("items")
      == `[{"sku":"mug","warehouse":"north","units":5},{"sku":"mug","warehouse":"south","units":1}]`
  })
}

test "stock is refused for a download, an unknown product or an impossible count" {
  with_server(() => {
    manager = log_in("manager")
    enter(manager, "products/mug", mug)
    enter(manager, "products/ebook", mug.replace("parcel", "download"))
    expect manager.put("/manage/stock/ebook/north", `{"units":1}`).status() == 409
    expect manager.put("/manage/stock/cup/north", `{"units":1}`).status() == 404
    expect manager.put("/manage/stock/mug/north", `{"units":-1}`).status() == 400

    enter(manager, "stock/mug/north", `{"units":1000000000}`)
    expect manager.post("/manage/stock/mug/north/receipts", `{"units":1}`).status() == 409
  })
}

const van = `{"warehouse":"north","kind":"bulky","method":"van","days":5,"base_cents":2500}`

fn zone_of(areas: Str, services: Str) -> Text {
  `{"areas":[` + areas + `],"services":[` + services + "]}"
}

test "an area is in one zone at a time" {
  with_server(() => {
    manager = log_in("manager")
    britain = zone_of(`{"country":"GB"}`, van)
    enter(manager, "zones/uk", zone_of(`{"country":"GB"},{"country":"GB"}`, ""))
    enter(manager, "zones/uk", britain)
    expect manager.put("/manage/zones/gb", britain).text_at("error") == "area_taken"

    expect manager.delete("/manage/zones/uk").status() == 204
    expect manager.delete("/manage/zones/uk").status() == 404
    enter(manager, "zones/gb", britain)
    expect manager.get("/manage/zones").text_at("items.0.services.0.method") == "van"
  })
}

test "a zone can't ship downloads, list a service twice or have a prefix that nothing matches" {
  with_server(() => {
    zone = each(
      zone_of(`{"country":"GB"}`, van.replace("bulky", "download")),
      zone_of(`{"country":"GB"}`, "{van},{van}"),
      zone_of(`{"country":"GB","postcode_prefix":"iv 1"}`, van),
    )
    expect log_in("manager").put("/manage/zones/uk", zone).status() == 400
  })
}
