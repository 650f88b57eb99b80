// The manager sends an order's shipments.
import server/scenarios { kill, start }
import ./scenes { conflict_in, dispatch_mugs, in_taxed_pottery, place_large_order }

with scenarios

test "a shipment is sent once, and stays so after a restart" {
  in_taxed_pottery((manager, ann) => {
    path = place_large_order(ann)
    sent = dispatch_mugs(manager, path, 3)
    expect sent.status() == 200 and sent.is_time_near("shipments.0.sent_at", 0s)
    expect sent.text_at("shipments.0.status") == "sent"
    expect sent.text_at("shipments.0.tracking") == "RM1"
    expect sent.json_at("shipments.0.items") == `{"mug":3}`
    expect sent.text_at("shipments.1.status") == "waiting"

    for _ in 0..2 {
      expect conflict_in(dispatch_mugs(manager, path, 3)) == "not_waiting"
      expect ann.get(path).body == sent.body
      kill()
      start([])
    }
  })
}

fn dispatch_of(shipment: Str, items: Str, tracking: Str = "RM1") -> Text {
  "\{\"shipment\":\"{shipment}\",\"items\":{items},\"tracking\":\"{tracking}\"}"
}

test "a dispatch has to be the manager's, for just what's in the shipment" {
  in_taxed_pottery((manager, ann) => {
    path = place_large_order(ann)
    (placed, route) = (ann.get(path), "/manage{path}/dispatches")
    for items in [`{"mug":2}`, `{"mug":4}`, `{"pot":1}`, `{"mug":3,"book":1}`] {
      expect conflict_in(manager.post(route, dispatch_of("north.parcel", items)))
        == "shipment_changed"
    }

    for shipment in ["north.bulky", "north", ""] {
      expect conflict_in(manager.post(route, dispatch_of(shipment, `{"mug":3}`)))
        == "no_such_shipment"
    }

    for (items, tracking) in [("\{}", "RM1"), (`{"mug":3}`, ""), (`{"mug":3}`, "x".repeat(121))] {
      expect manager.post(route, dispatch_of("north.parcel", items, tracking)).status() == 400
    }

    expect dispatch_mugs(ann, path, 3).status() == 403
    expect dispatch_mugs(manager, "/orders/unknown", 3).status() == 404
    expect ann.get(path).body == placed.body

    longest = dispatch_of("north.parcel", `{"mug":3}`, "é".repeat(120))
    expect manager.post(route, longest).status() == 200
  })
}
