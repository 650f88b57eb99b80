import server/scenarios { move_clock }
import ./scenes { add, answer, enter, move_to, open_shop, pick, sign_up, with_server }

with scenarios

test "there's a quote once each shipment has a method, with tax on its lines and deliveries" {
  with_server(() => {
    (_, ann) = (open_shop(), sign_up("ann"))
    for (sku, quantity) in [("wine", 3), ("sofa", 1), ("ebook", 1)] { _ = add(ann, sku, quantity) }
    _ = move_to(ann, "GB", "N1 9GU")
    expect pick(ann, "north.parcel", "post").json_at("quote") == "null"

    priced = pick(ann, "south.bulky", "van")
    expect priced.json_at("quote.downloads") == `{"ebook":1}`
    expect priced.int_at("quote.subtotal_cents") == 500 + 50_000 + 5997
    expect priced.int_at("quote.delivery_cents") == 400 + 2500
    expect priced.int_at("quote.tax_cents") == 25 + 10_000 + 1199 + 80 + 500
    expect priced.int_at("quote.total_cents") == 71_201
  })
}

test "the narrowest tax rate applies, and a place with none is untaxed" {
  with_server(() => {
    (manager, ann) = (open_shop(), sign_up("ann"))
    for sku in ["ebook", "mug"] { _ = add(ann, sku, 1) }
    _ = move_to(ann, "GB", "N1 9GU")
    _ = pick(ann, "north.parcel", "post")

    enter(
      manager,
      "tax-rates/GB",
      `{"rates":[{"standard_percent":20},{"postcode_prefix":"N1","standard_percent":8.875}]}`,
    )
    expect ann.get("/checkout").int_at("quote.tax_cents") == 44 + 89 + 36
    expect manager.get("/manage/tax-rates").text_at("items.0.rates.1.postcode_prefix") == "N1"

    enter(manager, "tax-rates/GB", `{"rates":[]}`)
    expect ann.get("/checkout").int_at("quote.total_cents") == 1900
  })
}

test "a tax rate is at most 100%, and a prefix has only one" {
  with_server(() => {
    rates = each(`{"standard_percent":100.001}`, `{"standard_percent":1},{"standard_percent":2}`)
    expect open_shop().put("/manage/tax-rates/GB", `{"rates":[` + rates + "]}").status() == 400
  })
}

test "a discount is spread over the lines that it covers, before tax" {
  with_server(() => {
    (manager, ann) = (open_shop(), sign_up("ann"))
    for sku in ["wine", "mug", "ebook"] { _ = add(ann, sku, 1) }
    _ = move_to(ann, "GB", "N1 9GU")
    _ = pick(ann, "north.parcel", "post")

    priced = answer(ann, "coupon", `{"code":" TENNER"}`)
    expect [0, 1, 2].map(i => priced.int_at("quote.lines.{i}.discount_cents")) == [143, 286, 571]
    expect priced.int_at("quote.total_cents") == 3499 - 1000 + 400 + (18 + 143 + 286 + 80)

    enter(manager, "coupons/half", `{"discount":{"percent":50},"only_skus":["wine"]}`)
    halved = answer(ann, "coupon", `{"code":"half"}`)
    expect [0, 1, 2].map(i => halved.int_at("quote.lines.{i}.discount_cents")) == [0, 0, 1000]
    expect ann.delete("/checkout/coupon").int_at("quote.discount_cents") == 0
  })
}

test "a coupon is remembered while it doesn't apply" {
  with_server(() => {
    (manager, ann) = (open_shop(), sign_up("ann"))
    expect ann.put("/checkout/coupon", `{"code":"no such code"}`).status() == 404
    _ = add(ann, "ebook", 3)
    expect answer(ann, "coupon", `{"code":"tenner"}`).text_at("coupon_problem") == "below_minimum"
    expect add(ann, "ebook", 4).int_at("quote.discount_cents") == 1000

    enter(
      manager,
      "coupons/tenner",
      `{"discount":{"cents":1000},"expires_at":"2027-03-01T10:00:00Z"}`,
    )
    move_clock(1h)
    late = ann.get("/checkout")
    expect late.text_at("coupon_problem") == "expired" and late.int_at("quote.discount_cents") == 0

    expect manager.delete("/manage/coupons/tenner").status() == 204
    expect ann.get("/checkout").text_at("coupon_problem") == "withdrawn"
  })
}
