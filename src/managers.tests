// Who is the manager, after the shop has been started under one name and another.
import server/scenarios
import ./scenes { give_goodwill, in_taxed_pottery, log_in, place_small_order, start_as }

with scenarios

test "a replaced manager is refused, by her old token and her old password, for good" {
  in_taxed_pottery((manager, ann) => {
    path = place_small_order(ann)
    for name in ["boss", "manager", "ann", ""] {
      start_as(name)
      expect log_in("boss").get("/manage/orders").int_at("items.size") == 1
      expect give_goodwill(manager, path, 500).status() == 403
      expect log_in("manager").get("/manage/orders").status() == 403
      expect ann.get("/manage/orders").status() == 403
      expect ann.get(path).int_at("refunds.size") == 0
    }
  })
}
