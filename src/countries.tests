// A country is one that exists, wherever it's given.
import json
import server/scenarios { Reply, TestClient }
import ./scenes { add, conflict_in, enter, give_card, in_taxed_pottery, offer_card }

with scenarios

test "a mistyped billing country doesn't make a download tax-free" {
  in_taxed_pottery((_, ann) => {
    _ = add(ann, "book", 1)
    expect give_card(ann).int_at("quote.total_cents") == 1200
    expect offer_card(ann, "test_approved", each("UK", "ZZ"), "N1 9GU").status() == 400
    expect ann.get("/checkout").int_at("quote.total_cents") == 1200
  })
}

// Gives it as an address, a billing address, a zone's second area and a place to tax.
fn give_everywhere(manager: TestClient, shopper: TestClient, country: Str) -> List<Reply> {
  address = json.object().put("name", "Ann").put("street", "1 High St").put("city", "Town")
  area = json.object().put("country", country).finish()
  [
    shopper.put("/checkout/address", address.put("postcode", "").put("country", country).finish()),
    offer_card(shopper, "test_approved", country, "N1 9GU"),
    manager.put("/manage/zones/far", `{"services":[],"areas":[{"country":"FR"},` + area + "]}"),
    manager.put("/manage/tax-rates/{country}", `{"rates":[{"standard_percent":5}]}`),
  ]
}

test "a real country is accepted wherever one is given" {
  in_taxed_pottery((manager, ann) => {
    for country in ["JE", "GR", "XK", "AD", "ZW"] {
      expect give_everywhere(manager, ann, country).map(reply => reply.status())
        == [200, 200, 204, 204]
    }
  })
}

test "anything else is refused and saves nothing, and UK is told to use GB" {
  in_taxed_pottery((manager, ann) => {
    reads = [(ann, "/checkout"), (manager, "/manage/zones"), (manager, "/manage/tax-rates")]
    before = reads.map(((client, path)) => client.get(path).body)
    for country in ["UK", "ZZ", "EU", "EL", "AN", "XI", "gb", "GBR", "G", "G1"] {
      for reply in give_everywhere(manager, ann, country) {
        expect reply.status() == 400
        expect reply.text_at("message").contains("Use GB") == (country == "UK")
      }
    }

    expect reads.map(((client, path)) => client.get(path).body) == before
  })
}

test "under a key that's been used, only a zone's long prefix is refused before the key is" {
  in_taxed_pottery((manager, _) => {
    keyed = manager.with_header("idempotency-key", "used")
    enter(keyed, "tax-rates/FR", `{"rates":[]}`)
    long = `{"services":[],"areas":[{"country":"GB","postcode_prefix":"PA209"}]}`
    expect keyed.put("/manage/zones/far", long).status() == 400

    for (path, body) in [
      ("zones/far", `{"services":[],"areas":[{"country":"UK"}]}`),
      ("tax-rates/UK", `{"rates":[]}`),
      ("tax-rates/GB", `{"rates":[{"postcode_prefix":"PA209","standard_percent":5}]}`),
    ] {
      expect conflict_in(keyed.put("/manage/{path}", body)) == "key_reused"
    }
  })
}

test "a zone with both a bad country and a long prefix is told about the prefix" {
  in_taxed_pottery((manager, _) => {
    (uk, long) = (`{"country":"UK"}`, `{"country":"GB","postcode_prefix":"PA209"}`)
    before = manager.get("/manage/zones")
    for (areas, message) in [
      ("{uk},{long}", "A GB postcode prefix has at most four characters."),
      ("{long},{uk}", "A GB postcode prefix has at most four characters."),
      ("{uk}", "UK isn't a country's code. Use GB."),
    ] {
      reply = manager.put("/manage/zones/far", `{"services":[],"areas":[` + areas + "]}")
      expect reply.status() == 400 and reply.text_at("message") == message
    }

    expect manager.get("/manage/zones").body == before.body
  })
}
