// Editing a product or a coupon changes only what the manager sent.
import server/scenarios { TestClient, anonymous }
import ./scenes { enter, log_in, with_server }

with scenarios

fn listed_product() -> Text { anonymous().get("/products").json_at("items.0") }
fn listed_coupon(manager: TestClient) -> Text { manager.get("/manage/coupons").json_at("items.0") }

test "a new price leaves a product's age limit and tax class, and leaves it off sale" {
  with_server(() => {
    manager = log_in("manager")
    gin = `{"name":"Gin","kind":"parcel","price_cents":`
    enter(
      manager,
      "products/gin",
      gin + `3000,"minimum_age":18,"tax_class":"reduced","is_for_sale":false}`,
    )

    listed = `{"sku":"gin","name":"Gin","kind":"parcel","price_cents":3200,"tax_class":"reduced",`
    enter(manager, "products/gin", gin + "3200}")
    expect listed_product() == listed + `"minimum_age":18,"is_for_sale":false}`
    enter(manager, "products/gin", gin + `3200,"minimum_age":0}`)
    expect listed_product() == listed + `"minimum_age":0,"is_for_sale":false}`
  })
}

test "a new discount leaves a coupon's limits, and a null removes just one" {
  with_server(() => {
    manager = log_in("manager")
    limits = `"only_skus":["mug"],"minimum_cents":500`
    enter(manager, "coupons/off", `{"discount":{"percent":10},` + limits + `,"max_uses":5}`)

    listed = `{"code":"off","uses":0,"discount":{"percent":15.000},`
    enter(manager, "coupons/off", `{"discount":{"percent":15}}`)
    expect listed_coupon(manager) == listed + limits + `,"max_uses":5}`
    enter(manager, "coupons/off", `{"discount":{"percent":15},"max_uses":null}`)
    expect listed_coupon(manager) == listed + limits + "}"

    expect manager.delete("/manage/coupons/off").status() == 204
    enter(manager, "coupons/off", `{"discount":{"percent":15}}`)
    expect listed_coupon(manager) == listed + `"minimum_cents":0}`
  })
}

test "an edit is refused if it lacks a required field, or has a null that removes nothing" {
  with_server(() => {
    manager = log_in("manager")
    gin = `{"name":"Gin","kind":"parcel","price_cents":1`
    enter(manager, "products/gin", gin + "}")
    enter(manager, "coupons/off", `{"discount":{"cents":1}}`)
    for (path, body) in [
      ("products/gin", gin + `,"tax_class":null}`),
      ("products/gin", gin + `,"minimum_age":null}`),
      ("products/gin", gin + `,"is_for_sale":null}`),
      ("products/gin", `{"price_cents":2}`),
      ("coupons/off", `{"discount":{"cents":1},"minimum_cents":null}`),
      ("coupons/off", `{"discount":{"cents":1},"only_skus":[]}`),
      ("coupons/off", `{"max_uses":1}`),
    ] {
      expect manager.put("/manage/{path}", body).status() == 400
    }
  })
}

// Each optional field, in the order that it's listed, with its default and two other values in
// JSON.
table Field     | row: Str       | usual: Str   | one: Str                     | other: Str {
  tax_class     | "products/gin" | `"standard"` | `"reduced"`                  | `"exempt"`
  minimum_age   | "products/gin" | "0"          | "18"                         | "21"
  is_for_sale   | "products/gin" | "true"       | "false"                      | "false"
  only_skus     | "coupons/off"  | "null"       | `["mug"]`                    | `["gin","pot"]`
  minimum_cents | "coupons/off"  | "0"          | "500"                        | "1"
  expires_at    | "coupons/off"  | "null"       | `"2030-01-01T00:00:00.000Z"` | `"2020-01-01T00:00:00.000Z"`
  max_uses      | "coupons/off"  | "null"       | "5"                          | "0"
}

type Choice = usual | one | other
type Edits = List<List<(Field, Choice)>> where it.size <= 8

// These fields of one row, as they follow its required ones in JSON.
fn members(values: Map<Field, Text>, row: Str) -> Text {
  Field.all
    .filter(field => field.row == row and values.has(field))
    .map(field => ",\"{field.name}\":{values[field]}")
    .join("")
}

test "each optional field has the value that was last sent for it, or else its default" (
  edits: Edits,
) {
  set_time_limit(5m)
  with_server(() => {
    manager = log_in("manager")
    var latest = Map.of(Field.all, field => (field, copy field.usual))
    for cents, choices in edits {
      sent = Map.of(
        choices,
        ((field, choice)) => (field, copy [field.usual, field.one, field.other][Int(choice)]),
      )
      product = `"name":"Gin","kind":"parcel","price_cents":` + "{cents}"
      coupon = `"discount":{"cents":` + "{cents}}"
      enter(manager, "products/gin", "\{{product}{members(sent, "products/gin")}}")
      enter(manager, "coupons/off", "\{{coupon}{members(sent, "coupons/off")}}")

      for field, value in sent { latest[field] = value }
      latest.retain((_, value) => value != "null")  // A list leaves those out.
      expect listed_product() == `{"sku":"gin",` + "{product}{members(latest, "products/gin")}}"
      expect listed_coupon(manager)
        == `{"code":"off","uses":0,` + "{coupon}{members(latest, "coupons/off")}}"
    }
  })
}
