// Goods stay in the shipment that she picked a method for.
import json { Json }
import server/scenarios { Reply, TestClient, kill, start }
import ./scenes { add, answer, confirm, enter, give_card, in_pottery, move_to, pick, steps_in }

with scenarios

data Shipment is Json { warehouse: Text, items: Map<Text, Int>, method: Text? }

// Each shipment's warehouse, goods and method, as in "north 2 mug 1 pot express".
fn sent(checkout: Reply) -> List<Text> {
  json.decode<List<Shipment>>(checkout.json_at("shipments")).map(shipment => {
    goods = shipment.items.map((sku, units) => "{units} {sku}").join(" ")
    "{shipment.warehouse} {goods} {shipment.method else "unpicked"}"
  })
}

fn count_mugs(manager: TestClient, warehouse: Str, units: Int) {
  enter(manager, "stock/mug/{warehouse}", json.object().put("units", units).finish())
}

const mugs_and_pot: List<Text> = ["north 2 mug express", "south 1 pot post"]

fn pick_for_mugs_then_pot(ann: TestClient) -> Reply {
  _ = add(ann, "mug", 2)
  _ = pick(ann, "north.parcel", "express")
  expect sent(add(ann, "pot", 1)) == ["north 2 mug express", "south 1 pot unpicked"]
  pick(ann, "south.parcel", "post")
}

test "her mugs keep their express when she adds a pot from elsewhere, and after a restart" {
  in_pottery((_, ann) => {
    picked = pick_for_mugs_then_pot(ann)
    expect sent(picked) == mugs_and_pot and picked.int_at("quote.total_cents") == 5300

    kill()
    start([])
    expect ann.get("/checkout").body == picked.body
  })
}

test "held units leave with the stock and return with it, until she clears her picks" {
  in_pottery((manager, ann) => {
    _ = pick_for_mugs_then_pot(ann)
    count_mugs(manager, "north", 1)
    expect sent(ann.get("/checkout")) == ["north 1 mug express", "south 1 mug 1 pot post"]
    count_mugs(manager, "north", 3)
    expect sent(ann.get("/checkout")) == mugs_and_pot
    expect sent(ann.delete("/checkout/delivery")) == ["south 2 mug 1 pot unpicked"]
  })
}

test "a divided line stays as she picked it, and a lower quantity comes off the last shipment" {
  in_pottery((manager, ann) => {
    expect sent(add(ann, "mug", 5)) == ["north 3 mug unpicked", "south 2 mug unpicked"]
    expect sent(pick(ann, "south.parcel", "post")) == ["north 3 mug unpicked", "south 2 mug post"]
    expect pick(ann, "north.parcel", "express").int_at("quote.total_cents") == 6300
    count_mugs(manager, "south", 10)
    expect sent(ann.get("/checkout")) == ["north 3 mug express", "south 2 mug post"]

    four = add(ann, "mug", 4)
    expect sent(four) == ["north 3 mug express", "south 1 mug post"]
    expect four.int_at("quote.total_cents") == 5300
    three = add(ann, "mug", 3)
    expect sent(three) == ["north 3 mug express"] and three.int_at("quote.total_cents") == 3900
  })
}

test "a new pick replaces her earlier holds" {
  in_pottery((manager, ann) => {
    _ = add(ann, "mug", 2)
    _ = pick(ann, "north.parcel", "express")
    count_mugs(manager, "north", 0)
    expect sent(pick(ann, "south.parcel", "post")) == ["south 2 mug post"]

    count_mugs(manager, "north", 3)
    seen = ann.get("/checkout")
    expect sent(seen) == ["south 2 mug post"] and seen.int_at("quote.total_cents") == 2400
  })
}

test "a request that picks nothing, or is refused, leaves her holds" {
  in_pottery((manager, ann) => {
    _ = pick_for_mugs_then_pot(ann)
    count_mugs(manager, "north", 0)
    _ = answer(ann, "delivery", `{"methods":{}}`)
    expect ann.put("/checkout/delivery", `{"methods":{"south.parcel":"van"}}`).status() == 409
    count_mugs(manager, "north", 3)
    expect sent(ann.get("/checkout")) == mugs_and_pot
  })
}

test "held units return with their line, their address and their product" {
  in_pottery((manager, ann) => {
    _ = pick_for_mugs_then_pot(ann)
    expect sent(ann.delete("/checkout/cart/mug")) == ["south 1 pot post"]
    expect sent(add(ann, "mug", 2)) == mugs_and_pot
    expect sent(move_to(ann, "FR", "75001")).is_empty()
    expect sent(move_to(ann, "GB", "N1 9GU")) == mugs_and_pot

    mug = `{"name":"Mug","kind":"parcel","price_cents":1000,"is_for_sale":false}`
    enter(manager, "products/mug", mug)
    expect sent(ann.get("/checkout")) == ["south 1 pot post"]
    enter(manager, "products/mug", mug.replace("false", "true"))
    expect sent(ann.get("/checkout")) == mugs_and_pot
  })
}

test "confirmed shipments come before her holds, and an order clears both" {
  in_pottery((manager, ann) => {
    _ = pick_for_mugs_then_pot(ann)
    count_mugs(manager, "north", 1)
    _ = give_card(ann)
    _ = confirm(ann)
    count_mugs(manager, "north", 3)
    confirmed = sent(ann.get("/checkout"))
    expect confirmed == ["north 1 mug express", "south 1 mug 1 pot post"]
    expect sent(add(ann, "pot", 2)) == ["north 2 mug express", "south 2 pot post"]
    expect sent(add(ann, "pot", 1)) == confirmed

    expect ann.post("/orders", "").status() == 201
    _ = add(ann, "mug", 2)
    expect sent(add(ann, "pot", 1)) == ["south 2 mug 1 pot unpicked"]
  })
}

const by_the_unit = """
  \{"areas":[\{"country":"GB"}],"services":[
    \{"warehouse":"north","kind":"parcel","method":"express","days":1,"base_cents":0,"per_unit_cents":100},
    \{"warehouse":"south","kind":"parcel","method":"post","days":5,"base_cents":0,"per_unit_cents":500}]}
  """

fn pick_both(shopper: TestClient) -> Reply {
  answer(shopper, "delivery", `{"methods":{"north.parcel":"express","south.parcel":"post"}}`)
}

const all_done = "cart address delivery payment confirmation"

// She confirms 1 mug from north and 4 from south, and then clears her picks and picks the same.
fn confirm_then_pick_afresh(manager: TestClient, shopper: TestClient) {
  enter(manager, "zones/britain", by_the_unit)
  count_mugs(manager, "north", 1)
  count_mugs(manager, "south", 4)
  _ = add(shopper, "mug", 5)
  _ = give_card(shopper)
  _ = pick_both(shopper)
  expect confirm(shopper).int_at("confirmed_total_cents") == 7100
  _ = shopper.delete("/checkout/delivery")
  expect steps_in(pick_both(shopper)) == all_done
}

test "if she clears her picks and picks the same, her holds keep the order that she confirmed" {
  in_pottery((manager, ann) => {
    confirm_then_pick_afresh(manager, ann)
    kill()
    start([])
    count_mugs(manager, "north", 4)
    seen = ann.get("/checkout")
    expect sent(seen) == ["north 1 mug express", "south 4 mug post"] and steps_in(seen) == all_done
    expect ann.post("/orders", "").int_at("charge.cents") == 7100
  })
}

test "once she clears her picks, what she confirmed before doesn't decide the split" {
  in_pottery((manager, ann) => {
    confirm_then_pick_afresh(manager, ann)
    _ = confirm(ann)
    count_mugs(manager, "north", 4)
    standing = ann.get("/checkout")
    expect sent(standing) == ["north 1 mug express", "south 4 mug post"]
    expect steps_in(standing) == all_done

    expect sent(ann.delete("/checkout/delivery"))
      == ["north 4 mug unpicked", "south 1 mug unpicked"]
    kill()
    start([])
    picked = pick_both(ann)
    expect sent(picked) == ["north 4 mug express", "south 1 mug post"]
    expect picked.int_at("quote.total_cents") == 5900
    expect steps_in(picked) == "{all_done}:order_changed"
    expect ann.post("/orders", "").status() == 409

    _ = confirm(ann)
    expect ann.post("/orders", "").int_at("charge.cents") == 5900
  })
}
