// Opens data that the program wrote before it tracked shipments. That has Ann's small order in the
// taxed pottery, and a zone and a tax rate for the prefix PA209.
import server/scenarios { TestClient }
import ./scenes {
  cancel, conflict_in, count_shelf, give_goodwill, last_refund, log_in, stock_of, take_back,
  waiting_at, with_files,
}

with scenarios

const header: [u8] = embed "fixtures/untracked_order/state.0"
const journal: [u8] = embed "fixtures/untracked_order/state.1"

// Plays a scene for a new manager, with the order's path. Ann can't log in, since a scene hashes
// passwords in its own way.
fn with_untracked_order(scene: fn(TestClient, Str)) {
  with_files([("data/state.0", header), ("data/state.1", journal)], () => {
    manager = log_in("manager")
    scene(manager, "/orders/{manager.get("/manage/orders").text_at("items.0.id")}")
  })
}

test "a GB prefix that was saved stays, though it's too long" {
  with_untracked_order((manager, _) => {
    expect manager.get("/manage/zones").text_at("items.1.areas.0.postcode_prefix") == "PA209"
    expect manager.get("/manage/tax-rates").text_at("items.0.rates.1.postcode_prefix") == "PA209"
  })
}

test "an older order's shipments count as sent" {
  with_untracked_order((manager, path) => {
    order = manager.get("/manage{path}")
    expect order.int_at("charge.cents") == 6360
    expect order.json_at("shipments.0")
      == `{"id":"north.parcel","status":"sent","items":{"mug":3},"tracking":null,"sent_at":null}`
    expect order.json_at("shipments.1")
      == `{"id":"south.parcel","status":"sent","items":{"pot":1},"tracking":null,"sent_at":null}`
    for warehouse in ["north", "south"] {
      expect waiting_at(manager, warehouse).int_at("items.size") == 0
    }

    expect count_shelf(manager, "mug", "north", 1).status() == 204
    expect stock_of(manager, "mug", "north") == 1
  })
}

test "an older order's goods can't be cancelled, but can be returned once" {
  with_untracked_order((manager, path) => {
    (before, pot) = (manager.get("/manage{path}"), `{"shipment":"south.parcel","items":{"pot":1}}`)
    expect conflict_in(cancel(manager, "/manage{path}")) == "not_waiting"
    returned = take_back(manager, path, pot)
    expect last_refund(returned) == (1920, 320) and stock_of(manager, "pot", "south") == 10
    expect returned.json_at("shipments") == before.json_at("shipments")
    expect conflict_in(take_back(manager, path, pot)) == "too_many_units"
  })
}

test "an older order can be given goodwill, and its shipments still count as sent" {
  with_untracked_order((manager, path) => {
    before = manager.get("/manage{path}")
    order = give_goodwill(manager, path, 500)
    expect order.int_at("refunds.size") == 1 and last_refund(order) == (500, 0)
    expect order.json_at("shipments") == before.json_at("shipments")
    expect manager.get("/manage{path}").body == order.body
  })
}
