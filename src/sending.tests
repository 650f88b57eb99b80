// The manager sends an order's shipments.
import server/scenarios { Reply, kill, start }
import ./scenes {
  add, conflict_in, dispatch, dispatch_mugs, enter, in_taxed_pottery, move_to, open_shop, pay, pick,
  place_large_order, sign_up, waiting_at, with_server,
}

with scenarios

test "a shipment is sent once, and stays so after a restart" {
  in_taxed_pottery((manager, ann) => {
    path = place_large_order(ann)
    north = waiting_at(manager, "north")
    expect north.int_at("items.size") == 1 and north.json_at("next") == "null"
    expect "/orders/{north.text_at("items.0.order")}" == path
    expect north.text_at("items.0.shipment") == "north.parcel"
    expect north.text_at("items.0.method") == "express"
    expect north.json_at("items.0.address") == ann.get("/checkout").json_at("address")
    expect north.json_at("items.0.items") == `{"mug":3}`

    keyed = manager.with_header("idempotency-key", "packed")
    sent = dispatch_mugs(keyed, path, 3)
    expect dispatch_mugs(keyed, path, 3).body == sent.body
    expect sent.status() == 200 and sent.is_time_near("shipments.0.sent_at", 0s)
    expect sent.text_at("shipments.0.status") == "sent"
    expect sent.text_at("shipments.0.tracking") == "RM1"
    expect sent.json_at("shipments.0.items") == `{"mug":3}`
    expect sent.text_at("shipments.1.status") == "waiting"

    for _ in 0..2 {
      expect conflict_in(dispatch_mugs(manager, path, 3)) == "not_waiting"
      expect ann.get(path).body == sent.body
      expect waiting_at(manager, "north").int_at("items.size") == 0
      expect waiting_at(manager, "south").json_at("items.0.items") == `{"pot":1}`
      kill()
      start([])
    }
  })
}

test "a dispatch has to be the manager's, for just what's in the shipment" {
  in_taxed_pottery((manager, ann) => {
    path = place_large_order(ann)
    placed = ann.get(path)
    for items in [`{"mug":2}`, `{"mug":4}`, `{"pot":1}`, `{"mug":3,"book":1}`] {
      expect conflict_in(dispatch(manager, path, "north.parcel", items)) == "shipment_changed"
    }

    for shipment in ["north.bulky", "north", ""] {
      expect conflict_in(dispatch(manager, path, shipment, `{"mug":3}`)) == "no_such_shipment"
    }

    for (items, tracking) in [("\{}", "RM1"), (`{"mug":3}`, ""), (`{"mug":3}`, "x".repeat(121))] {
      expect dispatch(manager, path, "north.parcel", items, tracking).status() == 400
    }

    expect dispatch_mugs(ann, path, 3).status() == 403
    expect dispatch_mugs(manager, "/orders/unknown", 3).status() == 404
    expect ann.get(path).body == placed.body

    expect dispatch(manager, path, "north.parcel", `{"mug":3}`, "é".repeat(120)).status() == 200
  })
}

fn slips_in(page: Reply) -> List<Text> {
  List.filled_by(page.int_at("items.size"), i => {
    "/orders/{page.text_at("items.{i}.order")} {page.text_at("items.{i}.shipment")}"
  })
}

test "a warehouse's list is oldest order first and then by id, wherever its pages end" {
  with_server(() => {
    (manager, ann, bo) = (open_shop(), sign_up("ann"), sign_up("bo"))
    for sku in ["mug", "sofa"] { enter(manager, "stock/{sku}/south", `{"units":3}`) }
    enter(manager, "stock/mug/north", `{"units":0}`)
    expected = [bo, ann, bo].flat_map(shopper => {
      for sku in ["mug", "sofa"] { _ = add(shopper, sku, 1) }
      _ = move_to(shopper, "GB", "N1 9GU")
      _ = pick(shopper, "south.parcel", "post")
      _ = pick(shopper, "south.bulky", "van")
      path = pay(shopper)
      ["bulky", "parcel"].map(kind => "{path} south.{kind}")
    })

    for limit in 1..=7 {
      var listed = List<Text>(), from = ""
      loop {
        page = waiting_at(manager, "south", "?limit={limit}&from={from}")
        expect page.int_at("items.size") == min(limit, 6 - listed.size)
        listed.append(slips_in(page))
        expect (page.json_at("next") == "null") == (listed.size == 6)
        if listed.size == 6 { break }
        from = page.text_at("next")
      }

      expect listed == expected
    }

    for from in ["nonsense", "z.north.parcel"] {
      expect slips_in(waiting_at(manager, "south", "?from={from}")) == expected
    }

    for other in ["north", "sout", "southwest"] {
      expect waiting_at(manager, other).int_at("items.size") == 0
    }

    expect waiting_at(ann, "south").status() == 403
  })
}
