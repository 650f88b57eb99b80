// Opens data that a scene wrote when there could be several managers. It's the taxed pottery,
// where:
// - "manager" and "boss" are both managers.
// - Ann and Bea each placed the small order, got goodwill of 3000 and 6000, and cancelled north's
//   shipment.
// - There's a zone and a tax of 5% for "UK". Cy lives there, and has confirmed a book billed there.
// - Di confirmed 1 mug from north and 4 from south. North then had 4, and she cleared her picks.
import server/scenarios
import ./main
import ./scenes {
  add, cancel, count_shelf, last_refund, last_refund_in_full, log_in, pay, pick, start_as, stock_of,
}

with scenarios

const journal: [u8] = embed "fixtures/two_managers/state.0"
const spare: [u8] = embed "fixtures/two_managers/state.1"

// The shop is started with no manager's name.
pub fn with_two_managers(scene: fn()) {
  scenarios.run(main.main, files: [("data/state.0", journal), ("data/state.1", spare)], scene)
}

fn managers() -> List<Text> {
  names: List<Text> = ["manager", "boss", "ann"]
  names.filter(name => log_in(name).get("/manage/orders").status() == 200)
}

test "of two managers, only the one that the shop is started as remains" {
  with_two_managers(() => {
    start_as("ann")
    expect managers() == ["manager", "boss"]

    (kept, replaced) = each(("boss", "manager"), ("manager", "boss"))
    for name in [kept, replaced] {
      start_as(name)
      expect managers() == [kept]
    }
  })
}

test "a count leaves out the units that were waiting before the upgrade" {
  with_two_managers(() => {
    boss = log_in("boss")
    expect count_shelf(boss, "pot", "south", 10).status() == 204
    expect stock_of(boss, "pot", "south") == 8
  })
}

test "a zone and tax rates that were saved for UK are still listed, and the zone can be deleted" {
  with_two_managers(() => {
    boss = log_in("boss")
    expect boss.get("/manage/zones").text_at("items.1.areas.0.country") == "UK"
    expect boss.get("/manage/tax-rates").text_at("items.1.country") == "UK"
    expect boss.delete("/manage/zones/uk").status() == 204
    expect boss.get("/manage/zones").int_at("items.size") == 1
  })
}

test "an address and a card that were saved for UK work as before" {
  with_two_managers(() => {
    cy = log_in("cy")
    book = cy.post("/orders", "")
    expect book.int_at("charge.cents") == 1050 and book.text_at("taxed_at.country") == "UK"

    _ = add(cy, "pot", 1)
    _ = pick(cy, "south.parcel", "post")
    pot = cy.get(pay(cy))
    expect pot.int_at("charge.cents") == 2520 and pot.text_at("quote.address.country") == "UK"
  })
}

test "earlier refunds stay as they were, and a later one doesn't make up their tax" {
  with_two_managers(() => {
    (name, goodwill, cut_short) = each(("ann", 3000, (3360, 660)), ("bea", 6000, (360, 360)))
    shopper = log_in(name)
    path = "/orders/{shopper.get("/orders").text_at("items.0.id")}"
    before = shopper.get(path)
    expect before.int_at("refunds.0.cents") == goodwill
      and before.int_at("refunds.0.tax_cents") == 0
    expect last_refund(before) == cut_short

    after = cancel(shopper, path, `{"shipment":"south.parcel"}`)
    expect last_refund_in_full(after) == (0, 400, 2400)
    for at in 0..2 {
      expect after.json_at("refunds.{at}") == before.json_at("refunds.{at}")
      expect after.json_at("refunds.{at}.withheld_cents") == "null"
    }
  })
}

test "picks that she cleared before the upgrade free the split too" {
  with_two_managers(() => {
    di = log_in("di")
    _ = pick(di, "north.parcel", "express")
    picked = pick(di, "south.parcel", "post")
    expect [0, 1].map(at => picked.int_at("shipments.{at}.items.mug")) == [4, 1]
    expect picked.text_at("steps.4.reason") == "order_changed"
  })
}
