import server/scenarios
import ./scenes { add, enter, open_shop, sign_up, steps_in, with_server }

with scenarios

test "a cart is filled, changed and emptied" {
  with_server(() => {
    (_, ann) = (open_shop(), sign_up("ann"))
    expect steps_in(ann.get("/checkout")) == "cart:cart_is_empty"

    _ = add(ann, "mug", 1)
    _ = add(ann, "ebook", 1)
    cart = add(ann, "mug", 3)
    expect cart.int_at("cart.size") == 2 and cart.int_at("cart.1.quantity") == 3

    _ = ann.delete("/checkout/cart/mug")
    expect steps_in(ann.delete("/checkout/cart/ebook")) == "cart:cart_is_empty"
    expect ann.put("/checkout/cart/nothing", `{"quantity":1}`).status() == 404
    expect ann.put("/checkout/cart/mug", `{"quantity":0}`).status() == 400
  })
}

test "a line says when its product runs out or goes off sale" {
  with_server(() => {
    (manager, ann) = (open_shop(), sign_up("ann"))
    expect add(ann, "mug", 5).text_at("steps.0.status") == "done"
    expect add(ann, "mug", 6).text_at("cart.0.problem") == "out_of_stock"

    enter(
      manager,
      "products/mug",
      `{"name":"Mug","kind":"parcel","price_cents":1,"is_for_sale":false}`,
    )
    seen = ann.get("/checkout")
    expect seen.text_at("cart.0.problem") == "not_for_sale" and seen.text_at("next_step") == "cart"
  })
}
