// Which steps each kind of change reopens, in a checkout where all of them were done.
import server/scenarios { TestClient }
import ./scenes {
  add, answer, confirm, enter, get_ready, give_card, move_to, open_shop, pick, sign_up, steps_in,
  with_server,
}

with scenarios

const all_done = "cart address delivery age payment confirmation"
const only_confirmation = "cart address delivery age payment confirmation:order_changed"

fn when_ready(scene: fn(TestClient, TestClient)) {
  with_server(() => {
    (manager, ann) = (open_shop(), sign_up("ann"))
    expect steps_in(get_ready(ann)) == all_done
    scene(manager, ann)
  })
}

test "only the total that's on offer can be confirmed" {
  with_server(() => {
    (_, ann) = (open_shop(), sign_up("ann"))
    expect ann.put("/checkout/confirmation", `{"total_cents":0}`).text_at("error") == "no_quote"
    _ = add(ann, "ebook", 1)
    expect steps_in(give_card(ann)) == "cart payment confirmation:unanswered"
    expect ann.put("/checkout/confirmation", `{"total_cents":500}`).text_at("error")
      == "wrong_total"
    expect confirm(ann).int_at("confirmed_total_cents") == 525
  })
}

test "a change that leaves the order as it was reopens nothing" {
  when_ready((manager, ann) => {
    expect steps_in(give_card(ann, country: "FR")) == all_done
    expect steps_in(answer(ann, "age", `{"birth_date":"1980-01-01"}`)) == all_done
    expect steps_in(answer(ann, "coupon", `{"code":"tenner"}`)) == all_done

    enter(manager, "stock/wine/south", `{"units":50}`)
    enter(manager, "tax-rates/FR", `{"rates":[{"standard_percent":20}]}`)
    expect steps_in(ann.get("/checkout")) == all_done
  })
}

test "stock that arrives after she confirms leaves her order as it was" {
  with_server(() => {
    (manager, ann) = (open_shop(), sign_up("ann"))
    _ = add(ann, "mug", 4)
    _ = move_to(ann, "GB", "N1 9GU")
    _ = answer(ann, "delivery", `{"methods":{"north.parcel":"express","south.parcel":"post"}}`)
    _ = give_card(ann)
    confirmed = confirm(ann)

    // South could now send all four by post, but north still has the three that she's expecting.
    expect manager.post("/manage/stock/mug/south/receipts", `{"units":2}`).status() == 200
    expect steps_in(ann.get("/checkout")) == "cart address delivery payment confirmation"
    expect ann.post("/orders", "").json_at("quote") == confirmed.json_at("quote")
  })
}

test "confirmed shipments outlast a new method and an extra unit, but not clearing her picks" {
  with_server(() => {
    (manager, ann) = (open_shop(), sign_up("ann"))
    _ = add(ann, "mug", 4)
    _ = move_to(ann, "GB", "N1 9GU")
    _ = answer(ann, "delivery", `{"methods":{"north.parcel":"express","south.parcel":"post"}}`)
    _ = confirm(ann)
    enter(manager, "stock/mug/south", `{"units":9}`)

    expect pick(ann, "north.parcel", "post").json_at("shipments.0.items") == `{"mug":3}`
    five = add(ann, "mug", 5)
    expect [0, 1].map(i => five.int_at("shipments.{i}.items.mug")) == [3, 2]
    expect add(ann, "mug", 4).json_at("shipments.0.items") == `{"mug":3}`
    expect ann.delete("/checkout/delivery").json_at("shipments.0.items") == `{"mug":4}`
  })
}

test "a change to the order reopens just its confirmation, and undoing it closes that again" {
  when_ready((manager, ann) => {
    expect steps_in(add(ann, "wine", 2)) == only_confirmation
    expect steps_in(add(ann, "wine", 1)) == all_done
    expect steps_in(move_to(ann, "GB", "M1 1AE")) == only_confirmation
    expect steps_in(move_to(ann, "GB", "N1 9GU")) == all_done
    expect steps_in(pick(ann, "north.parcel", "express")) == only_confirmation
    expect steps_in(pick(ann, "north.parcel", "post")) == all_done

    enter(manager, "tax-rates/GB", `{"rates":[{"standard_percent":19}]}`)
    expect steps_in(ann.get("/checkout")) == only_confirmation
  })
}

test "a spoiled answer reopens its own step, and the other answers stand" {
  when_ready((manager, ann) => {
    expect steps_in(add(ann, "sofa", 1))
      == "cart address delivery:unanswered age payment confirmation:waiting"
    _ = ann.delete("/checkout/cart/sofa")
    expect steps_in(add(ann, "wine", 7))
      == "cart:item_unavailable address delivery age payment confirmation:waiting"
    _ = add(ann, "wine", 1)

    expect manager.delete("/manage/zones/britain").status() == 204
    expect steps_in(ann.get("/checkout"))
      == "cart address:no_delivery_there delivery:waiting age payment confirmation:waiting"
  })
}

test "steps that drop out come back with their answers" {
  when_ready((_, ann) => {
    _ = add(ann, "sample", 1)
    expect steps_in(ann.delete("/checkout/cart/wine")) == "cart confirmation:order_changed"
    _ = ann.delete("/checkout/cart/sample")
    expect steps_in(add(ann, "wine", 1)) == all_done
  })
}
