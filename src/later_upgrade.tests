// Opens data that a scene wrote when there could be several managers. It's the taxed pottery,
// where:
// - "manager" and "boss" are both managers.
// - Ann and Bea each placed the small order, got goodwill of 3000 and 6000, and cancelled north's
//   shipment.
// - There's a zone and a tax of 5% for "UK". Cy lives there, and has confirmed a book billed there.
// - Di confirmed 1 mug from north and 4 from south. North then had 4, and she cleared her picks.
import server/scenarios
import ./main
import ./scenes { count_shelf, log_in, start_as, stock_of }

with scenarios

const journal: [u8] = embed "later_data/state.0"
const spare: [u8] = embed "later_data/state.1"

// The shop is started with no manager's name.
pub fn with_later_data(scene: fn()) {
  scenarios.run(main.main, files: [("data/state.0", journal), ("data/state.1", spare)], scene)
}

fn managers() -> List<Text> {
  names: List<Text> = ["manager", "boss", "ann"]
  names.filter(name => log_in(name).get("/manage/orders").status() == 200)
}

test "of two managers, only the one that the shop is started as remains" {
  with_later_data(() => {
    start_as("ann")
    expect managers() == ["manager", "boss"]

    (kept, replaced) = each(("boss", "manager"), ("manager", "boss"))
    for name in [kept, replaced] {
      start_as(name)
      expect managers() == [kept]
    }
  })
}

test "a count leaves out the units that were waiting before the upgrade" {
  with_later_data(() => {
    boss = log_in("boss")
    expect count_shelf(boss, "pot", "south", 10).status() == 204
    expect stock_of(boss, "pot", "south") == 8
  })
}
