// A country is one that exists, wherever it's given.
import json
import server/scenarios { Reply, TestClient }
import ./scenes { add, give_card, in_taxed_pottery }

with scenarios

fn bill_to(shopper: TestClient, country: Str) -> Reply {
  billing = json.object().put("country", country).put("postcode", "N1 9GU")
  body = json.object().put("card", "test_approved").object("billing", billing)
  shopper.put("/checkout/payment", body.finish())
}

test "a mistyped billing country doesn't make a download tax-free" {
  in_taxed_pottery((_, ann) => {
    _ = add(ann, "book", 1)
    expect give_card(ann).int_at("quote.total_cents") == 1200
    expect bill_to(ann, each("UK", "ZZ")).status() == 400
    expect ann.get("/checkout").int_at("quote.total_cents") == 1200
  })
}
