// A British address gets the zone and the tax rate of its own district.
import json
import server/scenarios { TestClient }
import ./scenes { add, enter, give_card, in_pottery, move_to, pick, steps_in }

with scenarios

fn cut_out_districts(manager: TestClient) {
  areas =
    ["PA20", "E1", "G"].map(prefix => "\{\"country\":\"GB\",\"postcode_prefix\":\"{prefix}\"}")
  enter(manager, "zones/cut-out", `{"services":[],"areas":[` + areas.join(",") + "]}")
}

test "a prefix cuts out its own districts, and no others" {
  in_pottery((manager, ann) => {
    cut_out_districts(manager)
    _ = add(ann, "mug", 1)
    for postcode in ["PA2 0AB", "pa20ab", "E14 5AB", "GU1 1AA"] {
      expect move_to(ann, "GB", postcode).text_at("steps.1.status") == "done"
    }

    for postcode in ["PA20 9AB", "E1 4NS", "E1W 1AA", "G1 1AA"] {
      expect move_to(ann, "GB", postcode).text_at("steps.1.reason") == "no_delivery_there"
    }
  })
}

test "a malformed British postcode is kept, but nothing is offered for it" {
  in_pottery((manager, ann) => {
    cut_out_districts(manager)
    _ = add(ann, "mug", 1)
    _ = pick(ann, "north.parcel", "express")
    for postcode in ["", "PA20", "PA20 9", "1 9GU", "SW1AA 1AA", "N1 9G1", "N1 99U", "N1 GGU"] {
      seen = move_to(ann, "GB", postcode)
      expect steps_in(seen)
        == "cart address:bad_postcode delivery:waiting payment:waiting confirmation:waiting"
      expect seen.text_at("address.postcode") == postcode and seen.int_at("shipments.size") == 0
    }

    expect move_to(ann, "GB", "n-1 9 gu").int_at("quote.total_cents") == 1900
  })
}

test "tax goes by the district in Britain, and by any prefix elsewhere" {
  in_pottery((manager, ann) => {
    enter(manager, "products/book", `{"name":"Book","kind":"download","price_cents":1000}`)
    rates = `{"rates":[{"standard_percent":20},{"postcode_prefix":"PA20","standard_percent":5}]}`
    for country in ["GB", "IE"] { enter(manager, "tax-rates/{country}", rates) }
    _ = add(ann, "book", 1)

    for (postcode, british_cents, other_cents) in [
      ("PA20 9AB", 50, 50),
      ("PA2 0AB", 200, 50),
      ("PA20", 200, 50),
      ("", 200, 200),
    ] {
      expect give_card(ann, country: "GB", postcode: postcode).int_at("quote.tax_cents")
        == british_cents
      expect give_card(ann, country: "IE", postcode: postcode).int_at("quote.tax_cents")
        == other_cents
    }
  })
}

test "a British prefix that's longer than any district is refused" {
  in_pottery((manager, _) => {
    for (country, prefix, status) in [
      ("GB", "PA209", 400),
      ("GB", "PA20", 204),
      ("FR", "75001", 204),
    ] {
      areas = "\{\"country\":\"IE\"},\{\"country\":\"{country}\",\"postcode_prefix\":\"{prefix}\"}"
      zone = manager.put("/manage/zones/far", `{"services":[],"areas":[` + areas + "]}")
      rate = json.object().put("postcode_prefix", prefix).put("standard_percent", 5).finish()
      rates = manager.put("/manage/tax-rates/{country}", `{"rates":[` + rate + "]}")
      expect zone.status() == status and rates.status() == status
      for list in ["zones", "tax-rates"] {
        expect manager.get("/manage/{list}").contains(prefix) == (status == 204)
      }
    }
  })
}
