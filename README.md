# Checkout That Remembers

An HTTP checkout service, written in Stet. It works out which steps a cart needs, splits the cart
into shipments and downloads, prices it, and records payment with a pretend processor. Then it
tracks each shipment, works out the refund for whatever is cancelled or returned, and lets the
manager say sorry with a goodwill refund.

It stores a shopper's answers, and never that a step is done. Every request judges those answers
against the shop as it is now. So a change by her, by the manager or by another shopper reopens only
the steps that it spoils, and undoing the change closes them again. NOTES.md has the finer rules.

## Run it

    stet build
    MANAGER_NAME=manager MANAGER_PASSWORD='a long password' tmp/main

It listens on 127.0.0.1:8080 and saves in data/. `HOST`, `PORT` and `DATA` change those.

To replace a lost account or password, start it with a new name. **After a start with a manager's
name, new or not, she's the only manager,** and any other is just a shopper, for good. A manager's
name is used only once. A start with no name, a shopper's or a former manager's changes nobody's
access.

In another shell, open a shop and buy something:

```sh
call() {
  curl -s -X "$2" "127.0.0.1:8080$3" -H "Authorization: Bearer $1" ${4:+--json "$4"}
}
token() {
  curl -s "127.0.0.1:8080/$1" -d "name=$2&password=a+long+password" | sed 's/.*"token":"\([^"]*\)".*/\1/'
}

M=$(token login manager)
call $M PUT /manage/products/mug '{"name":"Mug","kind":"parcel","price_cents":1000}'
call $M PUT /manage/stock/mug/north '{"units":10}'
call $M PUT /manage/zones/uk '{"areas":[{"country":"GB"}],"services":[
  {"warehouse":"north","kind":"parcel","method":"post","days":3,"base_cents":400}]}'
call $M PUT /manage/tax-rates/GB '{"rates":[{"standard_percent":20}]}'
call $M PUT /manage/coupons/hello '{"discount":{"percent":10}}'

A=$(token join ann)
call $A PUT /checkout/cart/mug '{"quantity":2}'
call $A PUT /checkout/address '{"name":"Ann","street":"1 High St","city":"London","postcode":"N1 9GU","country":"GB"}'
call $A PUT /checkout/delivery '{"methods":{"north.parcel":"post"}}'
call $A PUT /checkout/coupon '{"code":"hello"}'
call $A PUT /checkout/payment '{"card":"test_approved","billing":{"country":"GB","postcode":"N1 9GU"}}'
call $A PUT /checkout/confirmation '{"total_cents":2640}'
call $A POST /orders
```

## Routes
Amounts are whole cents, and prices don't include tax. A field with `?` may be left out. A list is
`{items, next}`, and takes `?limit=` and `?from=NEXT`. An error is `{error, message}`.

A write to the checkout, the orders or the shop isn't done again if it repeats an `idempotency-key`
header within a day. It gets its first response, or 409 `already_done` if that was too large to
keep. One that was refused is tried again, so a declined order's key works with a new card.

| Anyone | Body |
|-|-|
| `POST /join`, `POST /login` | `name`, `password`. The reply has a bearer `token` |
| `GET /products`, `GET /healthz` | |

| A shopper | Body |
|-|-|
| `GET /checkout` | |
| `PUT`, `DELETE /checkout/cart/:sku` | `quantity` |
| `PUT /checkout/address` | `name`, `street`, `city`, `postcode`, `country` |
| `PUT`, `DELETE /checkout/delivery` | `methods`, from shipment ids to methods. The shipments that have a method then hold their goods. `DELETE` splits the cart afresh, whatever she has confirmed |
| `PUT /checkout/age` | `birth_date`, such as `"1990-05-17"` |
| `PUT /checkout/payment` | `card` (`test_approved` or `test_declined`), `billing: {country, postcode}` |
| `PUT`, `DELETE /checkout/coupon` | `code` |
| `PUT /checkout/confirmation` | `total_cents`, which gets 409 unless it's the quote's |
| `POST /orders` | None. It gets 201, 409 if a step isn't done, or 402 if the card is declined |
| `GET /orders`, `GET /orders/:id` | |
| `POST /orders/:id/cancellations` | `shipment?`, `items?` |
| `POST /logout`, `DELETE /me` | `password`, to leave more than ten minutes after logging in |

An order has its `quote`, its `charge`, and `taxed_at`, which is the `{country, postcode}` that its
tax was worked out for, as she wrote it. That's null for free downloads with no card, and on orders
from before it was recorded. It also has `shipments` and `refunds` (After an order, below).

Each /checkout route replies with the whole checkout: her answers, `next_step` (null when she can
order), the `steps` that her cart calls for, the `shipments` with their delivery `options`, and a
`quote` once all of the cart can be sent. A step is `done`, `waiting` for an earlier one, or `open`
with a `reason`.

| Step | Called for when | Open because |
|-|-|-|
| `cart` | Always | `cart_is_empty`, or `item_unavailable`, and the line's `problem` says why |
| `address` | Something ships | `unanswered`, `bad_postcode`, `no_delivery_there` |
| `delivery` | Something ships | `unanswered`, `method_not_offered` |
| `age` | Something has a minimum age | `unanswered`, `too_young` |
| `payment` | The order isn't free | `unanswered`, `card_declined` |
| `confirmation` | The cart isn't empty | `unanswered`, `order_changed` |

| The manager | Body |
|-|-|
| `PUT /manage/products/:sku` | `name`, `kind` (`parcel`, `bulky` or `download`), `price_cents`, `tax_class?` (`standard`, `reduced` or `exempt`), `minimum_age?`, `is_for_sale?` |
| `PUT /manage/stock/:sku/:warehouse` | `units` or `on_shelf`, which replaces the stock (below) |
| `POST /manage/stock/:sku/:warehouse/receipts` | `units`, which adds to it |
| `PUT`, `DELETE /manage/zones/:id` | `areas: [{country, postcode_prefix?}]`, `services: [{warehouse, kind, method, days, base_cents, per_unit_cents?}]` |
| `PUT /manage/tax-rates/:country` | `rates: [{postcode_prefix?, standard_percent, reduced_percent?}]` |
| `PUT`, `DELETE /manage/coupons/:code` | `discount` (`{percent}` or `{cents}`), `only_skus?`, `minimum_cents?`, `expires_at?`, `max_uses?` |
| `GET /manage/stock`, `zones`, `tax-rates`, `coupons`, `orders`, `orders/:id` | |
| `GET /manage/warehouses/:warehouse/shipments` | |
| `POST /manage/orders/:id/dispatches` | `shipment`, `items`, `tracking` |
| `POST /manage/orders/:id/cancellations` | `shipment?`, `items?`, `restock?` |
| `POST /manage/orders/:id/returns` | `shipment?`, `items`, `restock?` |
| `POST /manage/orders/:id/goodwill` | `cents`, which is at least 1 |

The stock is what's free to sell, and an order's units leave it before they leave the shelf. **After
counting a shelf, send `on_shelf`,** including any units that are packed but not yet dispatched. The
stock becomes that count, less the product's units in that warehouse's waiting shipments. A count
below those gets 409 `too_few_on_shelf`. Send `units` only to say outright how many are free to sell,
such as 0 to stop selling from there. Both, or neither, gets 400.

When a product or a coupon is edited, an optional field that's left out keeps its value. `null`
removes a coupon's `only_skus`, `expires_at` or `max_uses`. A new product is for sale, at the
standard rate and with no age limit, and a new coupon has no limits, unless she says otherwise. A
zone, or a country's tax rates, is replaced whole.

A sku, a warehouse, a zone, a method or a coupon is named by up to 40 of `a-z`, `0-9`, `-` and `_`.

A country is one of the 249 two-letter codes of ISO 3166-1, or `XK`, in capitals. Anything else gets
400, so write `GB` and not `UK`. **What was saved before countries were checked stays, and works as
before.** So a card that was billed to `UK` still gets no British tax until she gives it again. A zone
for `UK` can be deleted, or put again without that area, but tax rates for `UK` can't be changed.

A British (`GB`) postcode is 5 to 7 letters and digits that end in a digit and two letters, and its
district is all but those last three. A zone's or a tax rate's prefix matches if the district begins
with it, and it doesn't stop between two letters or two digits of the district. So `E1` matches
`E1 4NS` and `E1W 1AA` but not `E14 5AB`, and `G` doesn't match `GU1 1AA`. **Nothing finer than a
district can be matched,** and a prefix of over four characters gets 400. Any other GB postcode is
kept, but opens the address step with `bad_postcode`, and nothing is offered for delivery. As a
billing postcode it gets the whole country's rate. In other countries a prefix matches any postcode
that begins with it.

### After an order
An order's `shipments` are in its quote's order. Each is `{id, status, items, tracking, sent_at}`,
with an id such as `north.parcel` and items such as `{"mug":3}`, which leave out cancelled units. It's
`waiting`, `sent`, or `cancelled` once it's empty. The last two fields are null until it's sent, and
stay null in orders from before shipments were tracked, which count as sent.

- A warehouse's list has its waiting shipments, oldest order first and then by id, as
  `{order, shipment, method, address, items}`.
- A **dispatch** marks a waiting shipment as sent. `items` is what was packed, and `tracking` is 1 to
  120 characters.
- A **cancellation** is of everything that's waiting (`{}`), one waiting shipment, or some `items` of
  one. Downloads can't be cancelled.
- A **return** takes back units of a sent shipment, which looks as before. Without `shipment`, it
  refunds downloads.
- **Goodwill** gives back the `cents` that the manager chooses, and leaves the shopper her goods.

Each cancellation or return adds `{reason, items, cents, tax_cents, withheld_cents, at}` to the
order's `refunds`. The reason is `cancellation` or `return`, and its usual amount includes the tax.
Take a line of n units, with P its price for all of them less its discount, and T its tax. Once k have
been cancelled or returned, its refunds total P×k/n rounded down, plus T×k/n rounded down. A
shipment's delivery and the tax on that are refunded when its last unit is cancelled, and never for a
return. The units go back to their shipment's warehouse, unless the manager sends `"restock": false`.

Goodwill adds a refund with the reason `goodwill`, empty `items` and no tax. **An order's refunds
never pass its charge,** so goodwill of more than is left is refused, and a later cancellation or
return gets only what's left if that's less than usual, even 0. It keeps all of its usual `tax_cents`,
even above its `cents`, since the goodwill already paid her the rest. `withheld_cents` is its usual
amount less its `cents`, and is 0 for goodwill. So after 6000 of goodwill on a charge of 6360 with 1060
of tax, cancelling everything has `cents` of 360, `tax_cents` of 1060 and `withheld_cents` of 6000.

Refunds from before `withheld_cents` was recorded have null there. One of those that was cut short may
have less than its usual tax, and later refunds don't make that up.

These writes reply 200 with the order. An unknown order, or another shopper's, gets 404. Empty
`items`, or a cancellation's `items` without `shipment`, gets 400. These are the 409s, in the order
that they're checked:

| Code | When |
|-|-|
| `no_such_shipment` | The order has none with that id |
| `not_waiting` | It has been sent or cancelled, or `{}` finds nothing waiting |
| `not_sent` | A return is from a shipment that hasn't been sent |
| `too_many_units` | Fewer are left than a cancellation or a return names |
| `shipment_changed` | What was packed isn't just what's in the shipment |
| `too_many_refunds` | A shopper sends `items`, and the order has 100 refunds |
| `too_much_stock` | A warehouse would hold over a billion units of a product |
| `too_much_refunded` | Goodwill is more than what's left of the charge. A free order has nothing left |

## How sure it is
These gaps apply to all of the proofs below:
- They trust the server library's store and sign-in. Who counts as the manager is only tested.
- A route's own work is only tested: reading the request, acting on the order, answer, units or amount
  that it names, saving the result and writing the reply.
- A shelf count is only tested, both finding the waiting units and taking them off.
- Most of them say what can't happen. Unless a rule below says so, it's only tested that a good
  request is accepted, and that a bad one gets the right error.
- They don't rule out a panic, which fails one request and saves nothing.

**Proved of every order, whichever route saves it** (`State.rules`, and src/promises.stet):
- It's the quote that she last confirmed, and it uses up that confirmation. Any charge is for that
  total, and an order that isn't free has one. Neither the order nor its charge ever changes.
- Only `PUT /checkout/confirmation` confirms a quote. She sends just the total, so the rest of the
  quote may have changed since she read it.
- It has one line for each product in the cart and no other, at her quantity and the shop's price.
  Each product is on sale, and she's old enough for it by the date of birth that she gave.
- Each unit is in exactly one shipment or download, and nothing else is. A download is never shipped,
  nothing else is downloaded, and bulky goods are never put in a parcel.
- Each shipment goes to her address, by the method that she picked and at its price. That method is
  offered by the zone whose prefix best matches the address, and nothing goes to a bad British
  postcode. Which postcodes are bad, and that case, spaces and hyphens are ignored, are only tested.
- Its discount is what her coupon is worth at that moment, or nothing if that doesn't apply. The
  lines' discounts add up to it exactly. A line that the coupon doesn't cover gets none, and any other
  gets its proportion to within a cent, and no more than its price. Which lines get the odd cents is
  only tested.
- Its total is the sum of its lines and shipments. The amount of tax is only tested.
- It takes from stock just the units that it ships, each from the warehouse that sends it, which had
  them. It counts one use of its coupon, within the coupon's limit.

**Proved of what follows an order, whichever route does it** (`State.rules`, src/progress.stet and
src/proofs/promises.stet):
- A new order has all of its shipments waiting, and no refunds.
- A shipment is sent at most once, with just the units that hadn't been cancelled. A unit that has
  been cancelled or returned never comes back into the order.
- A refund lists just the units that are being cancelled or returned, so none is refunded twice.
  Earlier refunds never change.
- An order's refunds are never more than its charge, and are all of it once the whole order is
  cancelled. Up to that limit, they add up to its goodwill plus what "After an order" says is due.
- Each refund has just the tax that's due for it, whatever goodwill was given. So cancelling all of an
  order refunds exactly its tax, unless an older build had already cut some of that short.
- Giving goodwill changes no shipment, no download, no stock and no coupon's uses.
- Stock comes back from an order only for units that are being cancelled or returned, and only to
  the warehouse that they came from.
- A coupon gets a use back only when the last unit of an order that used it is cancelled, and not if
  the coupon has been deleted since.

**Proved of cancellations, returns and goodwill** (src/reversals.stet and src/sale.stet):
- All of the units that are cancelled or returned from a shipment go back into stock, or none do if
  the manager writes them off.
- A cancellation touches nothing that was sent, and always gives back a coupon's use if one is due.
- An amount of goodwill is refused just when it's more than what's left of the charge. Otherwise it
  adds one refund at the end, for that amount, with no items, no tax and nothing withheld.
- Only tested: whether a refund is called a `cancellation` or a `return`, its `withheld_cents`, the
  times, the tracking, and the warehouses' lists.

**Proved of the steps** (`review_of`, `plan_for`, `add_picks` and `place_order`):
- She's asked for just the steps that the table above says her cart calls for.
- The address, delivery, age and confirmation steps are each done exactly when their answer is valid
  now. The delivery step stays done while the warehouses that she has picked for can fill the cart.
- The payment step is done exactly when she has given a card that isn't marked as declined. That a
  decline marks it, and so reopens the step, is only tested.
- Goods stay in the shipments that she confirmed, as long as her cart is the same, they're on sale and
  in those warehouses, her methods are on offer, and she hasn't cleared her picks since. That her
  confirmation also stands when other stock changes is only tested.
- When she picks a method, the goods in each shipment that has one become held there. They stay as
  far as they're in her cart, on sale and in that warehouse, and the method is on offer, unless she
  has confirmed other shipments that still stand. None do if she has cleared her picks since, unless
  she also picked again under an older build. If she lowers a quantity, shipments keep their units in
  the order of their ids. That her other edits leave her holds alone is only tested.
- Splitting a cart leaves out only the units that its warehouses lack between them.
- There's a quote exactly when the cart, address and delivery steps are done or aren't called for.
- An order is refused unless every step is done. If they are, the quote becomes her order as it
  stands, unless the card is declined or one of the checks below refuses it.
- A place's tax rate is the one with the longest prefix that matches it (`tax_rate_at`). An order's
  `taxed_at` is her address if anything ships, and otherwise her card's billing address. That its tax
  is worked out at that place's rate is only tested.
- Only tested: that the cart step is done whenever its products are available, the reason that an
  open step gives, `next_step`, and which warehouse sends the units that aren't held.

**Proved of her answers and her privacy** (`State.rules`, and src/privacy.stet):
- An edit changes at most one of her answers. It changes or removes at most one line of her cart, and
  drops no pick unless it clears them all. That it adds no line that she didn't ask for is only
  tested.
- An order keeps her address, date of birth and card for the next one. That her whole checkout is
  deleted only with her account is only tested.
- Only she can change or open her checkout, and only she and the manager can open her orders. The
  store's own checks read them too.
- What `GET /checkout` and `GET /orders/:id` give her, a refusal included, doesn't depend on another
  shopper's checkout, orders, charges, shipments or refunds. The other routes are only tested for
  that. The stock and a coupon's uses aren't hidden, so she may notice that someone has bought or
  cancelled something.

**Proved of countries** (`State.rules`): no route enters an address, a billing address, a zone or tax
rates for a country that isn't in src/countries.stet. That the list is right is only tested, by its
size and some samples.

**Checked on every change,** which is refused if it breaks one of these:
- Only the manager changes products, zones, tax rates and coupons, sends a shipment, takes a return
  or gives goodwill.
- A shopper cancels only her own order, and moves stock only by ordering or cancelling.
- An account has at most 10,000 orders.

**Also tested:** generated shopping trips through the routes, against a model of every answer, step,
price and stock level (src/trips.tests); generated dispatches, cancellations, returns, goodwill and
shelf counts, against a model of every unit (src/follow_ups.tests); that an edit to a product or a
coupon changes only what was sent (src/edits.tests); that the store's run-time rules refuse a bad
change; orders that race for the last unit or a coupon's last use, and dispatches, cancellations and
returns that race for a unit; goodwill that races for the rest of a charge; a shelf count that races
orders; crashes and disk faults during an order, a cancellation or goodwill; that every route keeps
shoppers apart; that every /manage route refuses a replaced manager (src/managers.tests); data that
older builds wrote (src/fixtures); and the largest order and its
refunds, on the built server.
