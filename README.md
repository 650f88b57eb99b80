# Checkout That Remembers

This is the checkout for an online shop that sells parcels, downloads and bulky goods from several
warehouses. It's an HTTP service, written in Stet. It leads a shopper through just the steps that
her cart needs, splits the cart into shipments, prices it, and records her payment with a pretend
processor. The shop's manager then sends each shipment, and the service works out the refund for
whatever is cancelled or returned.

It stores a shopper's answers, and never that a step is done. Every request judges those answers
against the shop as it is now. So a change by her, by the manager or by another shopper reopens only
the steps that it spoils, and undoing the change closes them again.

This page shows how to run it, and then gives its limits, its routes and what's proved of it.
NOTES.md has the finer rules, and AGENTS.md is a guide to the code.

## Run it
Build the server, and start it with a name and a password for the shop's manager:

    stet build
    MANAGER_NAME=manager MANAGER_PASSWORD='a long password' tmp/main

It listens on 127.0.0.1:8080 and saves in data/. `HOST`, `PORT` and `DATA` change those.

Then paste this into another shell. The manager sets up a new shop, and Ann buys two mugs from it.

```sh
call() {
  curl -s -X "$2" "127.0.0.1:8080$3" -H "Authorization: Bearer $1" \
    -H 'Content-Type: application/json' -d "$4"
}
token() {
  curl -s "127.0.0.1:8080/$1" -d "name=$2&password=a+long+password" |
    sed 's/.*"token":"\([^"]*\)".*/\1/'
}
# A reply is a long line of JSON, so this shows just one of its fields, or else its error.
show() { grep -oE "\"($1|message)\":([{][^}]*[}]|[^,}]*)"; }

M=$(token login manager)
call $M PUT /manage/products/mug '{"name":"Mug","kind":"parcel","price_cents":1000}'
call $M PUT /manage/stock/mug/north '{"units":10}'
call $M PUT /manage/zones/uk '{"areas":[{"country":"GB"}],"services":[
  {"warehouse":"north","kind":"parcel","method":"post","days":3,"base_cents":400}]}'
call $M PUT /manage/tax-rates/GB '{"rates":[{"standard_percent":20}]}'
call $M PUT /manage/coupons/hello '{"discount":{"percent":10}}'

A=$(token join ann)
call $A PUT /checkout/cart/mug '{"quantity":2}' | show next_step
call $A PUT /checkout/address '{"name":"Ann","street":"1 High St","city":"London",
  "postcode":"N1 9GU","country":"GB"}' | show next_step
call $A PUT /checkout/delivery '{"methods":{"north.parcel":"post"}}' | show next_step
call $A PUT /checkout/payment '{"card":"test_approved",
  "billing":{"country":"GB","postcode":"N1 9GU"}}' | show next_step
call $A PUT /checkout/coupon '{"code":"hello"}' | show total_cents
call $A PUT /checkout/confirmation '{"total_cents":2640}' | show next_step
call $A POST /orders | show charge
```

It prints this:

```text
"next_step":"address"
"next_step":"delivery"
"next_step":"payment"
"next_step":"confirmation"
"total_cents":2640
"next_step":null
"charge":{"card":"test_approved","cents":2640}
```

Each reply names her next step, until there's none and she can order. She's never asked her age,
since a mug has no age limit. The total is 2000 for the mugs, less 200 for the coupon, plus 400 for
delivery and 440 of tax, and she's charged just what she confirmed. To see the whole order, run
`call $A GET /orders`.

## Before you rely on it
- No money moves, since the payment processor is pretend.
- The split isn't always the cheapest, and a shopper can't choose a warehouse.
- Addresses and ages aren't verified. A shopper can give any date of birth, and a mistyped postcode
  can get into a place that was cut out of a delivery zone, as `BTI 1AA` does when `BT` is cut out.
- A download is taxed with the parcel that it's ordered with, at the delivery address, even if that
  parcel is later cancelled.
- Leaving doesn't stop a waiting order. If a shopper deletes her account, her order stays in the
  warehouse's list, and only the manager can cancel it.
- An older build refuses data that a newer one has written, so **take a backup before upgrading.**

If the manager loses her account or her password, start the server with a new name. **After a start
with a manager's name, new or not, she's the only manager,** and any other is just a shopper, for
good. A manager's name is used only once. A start with no name, a shopper's or a former manager's
changes nobody's access.

## Routes
Amounts are whole cents, and prices don't include tax. A field with `?` may be left out. A list is
`{items, next}`, and takes `?limit=` and `?from=NEXT`. An error is `{error, message}`.

A write to the checkout, the orders or the shop isn't done again if it repeats an `idempotency-key`
header within a day. It gets its first response, or 409 `already_done` if that was too large to
keep. One that was refused is tried again, so a declined order's key works with a new card.

| Anyone | Body |
|-|-|
| `POST /join`, `POST /login` | `name`, `password`. The reply has a bearer `token` |
| `GET /products`, `GET /healthz` | |

| A shopper | Body |
|-|-|
| `GET /checkout` | |
| `PUT`, `DELETE /checkout/cart/:sku` | `quantity` |
| `PUT /checkout/address` | `name`, `street`, `city`, `postcode`, `country` |
| `PUT`, `DELETE /checkout/delivery` | `methods`, from shipment ids to methods. `DELETE` clears her picks, and splits the cart afresh |
| `PUT /checkout/age` | `birth_date`, such as `"1990-05-17"` |
| `PUT /checkout/payment` | `card` (`test_approved` or `test_declined`), `billing: {country, postcode}` |
| `PUT`, `DELETE /checkout/coupon` | `code` |
| `PUT /checkout/confirmation` | `total_cents`, which gets 409 unless it's the quote's |
| `POST /orders` | None. It gets 201, 409 if a step isn't done, or 402 if the card is declined |
| `GET /orders`, `GET /orders/:id` | |
| `POST /orders/:id/cancellations` | `shipment?`, `items?` |
| `POST /logout`, `DELETE /me` | `password`, to leave more than ten minutes after logging in |

An order has its `quote`, its `charge`, and `taxed_at`, which is the `{country, postcode}` that its
tax was worked out for, as she wrote it. That's null for free downloads with no card, and on orders
from before it was recorded. It also has `shipments` and `refunds` (After an order, below).

Each /checkout route replies with the whole checkout: her answers, `next_step` (null when she can
order), the `steps` that her cart calls for, the `shipments` with their delivery `options`, and a
`quote` once all of the cart can be sent. A step is `done`, `waiting` for an earlier one, or `open`
with a `reason`.

| Step | Called for when | Open because |
|-|-|-|
| `cart` | Always | `cart_is_empty`, or `item_unavailable`, and the line's `problem` says why |
| `address` | Something ships | `unanswered`, `bad_postcode`, `no_delivery_there` |
| `delivery` | Something ships | `unanswered`, `method_not_offered` |
| `age` | Something has a minimum age | `unanswered`, `too_young` |
| `payment` | The order isn't free | `unanswered`, `card_declined` |
| `confirmation` | The cart isn't empty | `unanswered`, `order_changed` |

Two things keep the split from moving under her. When she picks a method, the goods in each shipment
that has one are **held** there. They stay as far as they're in her cart, on sale and in that
warehouse, and the method is on offer. If she lowers a quantity, shipments keep their units in the
order of their ids. When she confirms, her shipments are **pinned**, which comes before any holds.
They're used as long as her cart is the same, their goods are on sale and in those warehouses, and
her methods are on offer. `DELETE /checkout/delivery` ends both.

| The manager | Body |
|-|-|
| `PUT /manage/products/:sku` | `name`, `kind` (`parcel`, `bulky` or `download`), `price_cents`, `tax_class?` (`standard`, `reduced` or `exempt`), `minimum_age?`, `is_for_sale?` |
| `PUT /manage/stock/:sku/:warehouse` | `units` or `on_shelf`, which replaces the stock (below) |
| `POST /manage/stock/:sku/:warehouse/receipts` | `units`, which adds to it |
| `PUT`, `DELETE /manage/zones/:id` | `areas: [{country, postcode_prefix?}]`, `services: [{warehouse, kind, method, days, base_cents, per_unit_cents?}]` |
| `PUT /manage/tax-rates/:country` | `rates: [{postcode_prefix?, standard_percent, reduced_percent?}]` |
| `PUT`, `DELETE /manage/coupons/:code` | `discount` (`{percent}` or `{cents}`), `only_skus?`, `minimum_cents?`, `expires_at?`, `max_uses?` |
| `GET /manage/stock`, `zones`, `tax-rates`, `coupons`, `orders`, `orders/:id` | |
| `GET /manage/warehouses/:warehouse/shipments` | |
| `POST /manage/orders/:id/dispatches` | `shipment`, `items`, `tracking` |
| `POST /manage/orders/:id/cancellations` | `shipment?`, `items?`, `restock?` |
| `POST /manage/orders/:id/returns` | `shipment?`, `items`, `restock?` |
| `POST /manage/orders/:id/goodwill` | `cents`, which is at least 1 |

The stock is what's free to sell, and an order's units leave it before they leave the shelf. **After
counting a shelf, send `on_shelf`,** including any units that are packed but not yet dispatched. The
stock becomes that count, less the product's units in that warehouse's waiting shipments. A count
below those gets 409 `too_few_on_shelf`. Send `units` only to say outright how many are free to
sell, such as 0 to stop selling from there. Both, or neither, gets 400.

When a product or a coupon is edited, an optional field that's left out keeps its value. `null`
removes a coupon's `only_skus`, `expires_at` or `max_uses`. A new product is for sale, at the
standard rate and with no age limit, and a new coupon has no limits, unless she says otherwise. A
zone, or a country's tax rates, is replaced whole.

A sku, a warehouse, a zone, a method or a coupon is named by up to 40 of `a-z`, `0-9`, `-` and `_`.

A country is one of the 249 two-letter codes of ISO 3166-1, or `XK`, in capitals. Anything else gets
400, so write `GB` and not `UK`. **What was saved before countries were checked stays, and works as
before.** So a card that was billed to `UK` still gets no British tax until she gives it again. A
zone for `UK` can be deleted, or put again without that area, but tax rates for `UK` can't be
changed.

A place gets the zone, and the tax rate, with the longest prefix that matches its postcode. Case,
spaces and hyphens in a postcode are ignored. An order that ships anything is taxed at the delivery
address, and one of downloads alone is taxed at the card's billing address.

A British (`GB`) postcode is 5 to 7 letters and digits that end in a digit and two letters, and its
district is all but those last three. A zone's or a tax rate's prefix matches if the district begins
with it, and it doesn't stop between two letters or two digits of the district. So `E1` matches
`E1 4NS` and `E1W 1AA` but not `E14 5AB`, and `G` doesn't match `GU1 1AA`. **Nothing finer than a
district can be matched,** and a prefix of over four characters gets 400. Any other GB postcode is
kept, but opens the address step with `bad_postcode`, and nothing is offered for delivery. As a
billing postcode it gets the whole country's rate. In other countries a prefix matches any postcode
that begins with it.

### After an order
An order's `shipments` are in its quote's order. Each is `{id, status, items, tracking, sent_at}`,
with an id such as `north.parcel` and items such as `{"mug":3}`, which leave out cancelled units.
It's `waiting`, `sent`, or `cancelled` once it's empty. The last two fields are null until it's
sent, and stay null in orders from before shipments were tracked, which count as sent.

- A warehouse's list has its waiting shipments, oldest order first and then by id, as
  `{order, shipment, method, address, items}`.
- A **dispatch** marks a waiting shipment as sent. `items` is what was packed, and `tracking` is 1
  to 120 characters.
- A **cancellation** is of everything that's waiting (`{}`), one waiting shipment, or some `items`
  of one. Downloads can't be cancelled.
- A **return** takes back units of a sent shipment, which looks as before. Without `shipment`, it
  refunds downloads.
- **Goodwill** gives back the `cents` that the manager chooses, and leaves the shopper her goods.

Each cancellation or return adds `{reason, items, cents, tax_cents, withheld_cents, at}` to the
order's `refunds`. The reason is `cancellation` or `return`, and its usual amount includes the tax.
Take a line of n units, with P its price for all of them less its discount, and T its tax. Once k
have been cancelled or returned, its refunds total P×k/n rounded down, plus T×k/n rounded down. A
shipment's delivery and the tax on that are refunded when its last unit is cancelled, and never for
a return. The units go back to their shipment's warehouse, unless the manager sends
`"restock": false`.

Goodwill adds a refund with the reason `goodwill`, empty `items` and no tax. **An order's refunds
never pass its charge,** so goodwill of more than is left is refused, and a later cancellation or
return gets only what's left if that's less than usual, even 0. It keeps all of its usual
`tax_cents`, even above its `cents`, since the goodwill already paid her the rest. `withheld_cents`
is its usual amount less its `cents`, and is 0 for goodwill. So after 6000 of goodwill on a charge
of 6360 with 1060 of tax, cancelling everything has `cents` of 360, `tax_cents` of 1060 and
`withheld_cents` of 6000.

Refunds from before `withheld_cents` was recorded have null there. One of those that was cut short
may have less than its usual tax, and later refunds don't make that up.

These writes reply 200 with the order. An unknown order, or another shopper's, gets 404. Empty
`items`, or a cancellation's `items` without `shipment`, gets 400. These are the 409s, in the order
that they're checked:

| Code | When |
|-|-|
| `no_such_shipment` | The order has none with that id |
| `not_waiting` | It has been sent or cancelled, or `{}` finds nothing waiting |
| `not_sent` | A return is from a shipment that hasn't been sent |
| `too_many_units` | Fewer are left than a cancellation or a return names |
| `shipment_changed` | What was packed isn't just what's in the shipment |
| `too_many_refunds` | A shopper sends `items`, and the order has 100 refunds |
| `too_much_stock` | A warehouse would hold over a billion units of a product |
| `too_much_refunded` | Goodwill is more than what's left of the charge. A free order has nothing left |

## How sure it is
What's **proved** holds for every input, and `stet prove` checks it. What's **tested** held in the
cases that `stet test --scripts` tries. These are SPEC.md's promises:

| Promise | How sure |
|-|-|
| A shopper is never charged a total other than the one she last confirmed. | It's proved for every route. |
| Every item is in exactly one shipment or download. | It's proved for every order. |
| The discounts on the lines add up to the cent. | It's proved for every order. |
| Choices that remain valid survive an edit. | It's proved that an edit changes at most one answer, and that a valid address, delivery, age or card keeps its step done. That a route edits the right answer is only tested. |
| She's led through only the steps that her cart calls for. | It's proved which steps she's asked for. Which one comes next is only tested. |

The proofs trust the server library's store and sign-in. Most of them say what can't happen, and
they don't rule out a panic, which fails one request and saves nothing.

### What's proved
**Every order,** whichever route saves it (src/rules and src/promises.stet):
- It's the quote that she last confirmed, and it uses up that confirmation. It's charged that total
  unless it's free, and neither it nor its charge ever changes. Only one route confirms a quote. She
  sends it just the total, so the rest of the quote may have changed since she read it.
- It bills each product in her cart once, at the shop's price, and its total adds up. Each product
  is on sale, and she's old enough for it by the date of birth that she gave.
- Each unit is in one shipment or download of its own kind, and is taken from a warehouse that had
  it. Each shipment goes to her address, by a method of its zone that she picked, at that method's
  price.
- Its discount is what her coupon is worth, within the coupon's limit of uses. Each line that the
  coupon covers gets its proportion to within a cent, and no more than its price.

**What follows an order** (src/rules, src/sale.stet and src/reversals.stet):
- A shipment starts as waiting, and is sent at most once, without its cancelled units. A
  cancellation touches nothing that was sent. No unit is refunded twice, and earlier refunds never
  change.
- An order's refunds are its goodwill plus what "After an order" says is due, up to its charge. Once
  all of it is cancelled, they're exactly its charge. Their tax is then exactly its tax, unless an
  older build had already cut some of that short.
- Just the cancelled or returned units go back, to their own warehouse, unless the manager writes
  them off. A coupon gets its use back just when all of an order is cancelled, unless it was deleted
  since.
- Goodwill moves only money, and an amount is refused just when it's more than is left of the
  charge.

**The checkout** (src/review.stet, src/plan.stet, src/ordering.stet and src/answers.stet):
- The address, delivery, age, payment and confirmation steps are each done exactly when their answer
  is valid now, which for a card means that it isn't marked as declined. An order is refused unless
  every step is done, and it keeps her address, date of birth and card for the next one.
- Held and pinned goods stay where they are, as "Routes" describes, apart from one case of older
  data in NOTES.md. The delivery step stays done while the warehouses that she picked for can fill
  the cart.
- A split leaves out only the units that its warehouses lack between them.
- A place's zone and tax rate are those with the longest prefix that matches, and an order's
  `taxed_at` is the right one of her two addresses. No route enters a country that isn't on the
  list.

**Privacy** (src/main.stet and src/privacy.stet):
- Only she can open or change her checkout, and only she and the manager can open her orders. The
  store's own checks read them too.
- What `GET /checkout` and `GET /orders/:id` give her doesn't depend on another shopper's checkout
  or orders. Stock and a coupon's uses aren't hidden, so she may notice that someone has bought
  something.

### What's checked on every change
These aren't proved, but the store refuses a change that breaks one:
- Only the manager changes the shop, sends a shipment, takes a return or gives goodwill.
- A shopper cancels only her own order, and moves stock only by ordering or cancelling.
- An account has at most 10,000 orders.

### What's only tested
- **Each route's own work** is only tested: reading the request, acting on the order, answer, units
  or amount that it names and on nothing else, saving the result, and giving the right reply or
  error.
- **Money:** the amount of an order's tax, which lines get a discount's odd cents, and a refund's
  reason and `withheld_cents` are only tested.
- **Steps:** it's only tested that the cart step is done when its products are available, that a
  decline reopens the payment step, and that a confirmation outlasts a change in other stock. So are
  `next_step`, an open step's reason, and which warehouse sends the units that aren't held or
  pinned.
- **Places:** which postcodes are bad, how their spelling is ignored, and the list of countries are
  only tested.
- **The manager's work:** who counts as the manager, shelf counts, edits to products and coupons,
  tracking, times and the warehouses' lists are only tested.
- **Privacy** on the other routes is only tested, and so is when a checkout is deleted.
- **Hard conditions** are only tested: requests that race, crashes, disk faults, data that older
  builds wrote, and the largest order that the limits allow.

Much of that is tested by playing generated trips and orders against separate models, in
src/trips.tests, src/ordering.tests and src/follow_ups.tests.
