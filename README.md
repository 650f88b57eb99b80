# Checkout That Remembers

An HTTP checkout service, written in Stet. It works out which steps a cart needs, splits the cart
into shipments and downloads, prices it, and records payment with a pretend processor.

It stores a shopper's answers, and never that a step is done. Every request judges those answers
against the shop as it is now. So a change by her, by the manager or by another shopper reopens only
the steps that it spoils, and undoing the change closes them again. NOTES.md has the finer rules.

## Run it

    stet build
    MANAGER_NAME=manager MANAGER_PASSWORD='a long password' tmp/main

It listens on 127.0.0.1:8080 and saves in data/. `HOST`, `PORT` and `DATA` change those. In another
shell, open a shop and buy something:

```sh
call() {
  curl -s -X "$2" "127.0.0.1:8080$3" -H "Authorization: Bearer $1" ${4:+--json "$4"}
}
token() {
  curl -s "127.0.0.1:8080/$1" -d "name=$2&password=a+long+password" | sed 's/.*"token":"\([^"]*\)".*/\1/'
}

M=$(token login manager)
call $M PUT /manage/products/mug '{"name":"Mug","kind":"parcel","price_cents":1000}'
call $M PUT /manage/stock/mug/north '{"units":10}'
call $M PUT /manage/zones/uk '{"areas":[{"country":"GB"}],"services":[
  {"warehouse":"north","kind":"parcel","method":"post","days":3,"base_cents":400}]}'
call $M PUT /manage/tax-rates/GB '{"rates":[{"standard_percent":20}]}'
call $M PUT /manage/coupons/hello '{"discount":{"percent":10}}'

A=$(token join ann)
call $A PUT /checkout/cart/mug '{"quantity":2}'
call $A PUT /checkout/address '{"name":"Ann","street":"1 High St","city":"London","postcode":"N1 9GU","country":"GB"}'
call $A PUT /checkout/delivery '{"methods":{"north.parcel":"post"}}'
call $A PUT /checkout/coupon '{"code":"hello"}'
call $A PUT /checkout/payment '{"card":"test_approved","billing":{"country":"GB","postcode":"N1 9GU"}}'
call $A PUT /checkout/confirmation '{"total_cents":2640}'
call $A POST /orders
```

## Routes
Amounts are whole cents, and prices don't include tax. A field with `?` may be left out. A list is
`{items, next}`, and takes `?limit=` and `?from=NEXT`. An error is `{error, message}`. A write that
repeats an `idempotency-key` header gets its first response.

| Anyone | Body |
|-|-|
| `POST /join`, `POST /login` | `name`, `password`. The reply has a bearer `token` |
| `GET /products`, `GET /healthz` | |

| A shopper | Body |
|-|-|
| `GET /checkout` | |
| `PUT`, `DELETE /checkout/cart/:sku` | `quantity` |
| `PUT /checkout/address` | `name`, `street`, `city`, `postcode`, `country` |
| `PUT`, `DELETE /checkout/delivery` | `methods`, from shipment ids to methods |
| `PUT /checkout/age` | `birth_date`, such as `"1990-05-17"` |
| `PUT /checkout/payment` | `card` (`test_approved` or `test_declined`), `billing: {country, postcode}` |
| `PUT`, `DELETE /checkout/coupon` | `code` |
| `PUT /checkout/confirmation` | `total_cents`, which gets 409 unless it's the quote's |
| `POST /orders` | None. It gets 201, 409 if a step isn't done, or 402 if the card is declined |
| `GET /orders`, `GET /orders/:id` | |
| `POST /logout`, `DELETE /me` | `password`, to leave more than ten minutes after logging in |

Each /checkout route replies with the whole checkout: her answers, `next_step` (null when she can
order), the `steps` that her cart calls for, the `shipments` with their delivery `options`, and a
`quote` once all of the cart can be sent. A step is `done`, `waiting` for an earlier one, or `open`
with a `reason`.

| Step | Called for when | Open because |
|-|-|-|
| `cart` | Always | `cart_is_empty`, or `item_unavailable`, and the line's `problem` says why |
| `address` | Something ships | `unanswered`, `no_delivery_there` |
| `delivery` | Something ships | `unanswered`, `method_not_offered` |
| `age` | Something has a minimum age | `unanswered`, `too_young` |
| `payment` | The order isn't free | `unanswered`, `card_declined` |
| `confirmation` | The cart isn't empty | `unanswered`, `order_changed` |

| The manager | Body |
|-|-|
| `PUT /manage/products/:sku` | `name`, `kind` (`parcel`, `bulky` or `download`), `price_cents`, `tax_class?` (`standard`, `reduced` or `exempt`), `minimum_age?`, `is_for_sale?` |
| `PUT /manage/stock/:sku/:warehouse` | `units`, which replaces the count |
| `POST /manage/stock/:sku/:warehouse/receipts` | `units`, which adds to it |
| `PUT`, `DELETE /manage/zones/:id` | `areas: [{country, postcode_prefix?}]`, `services: [{warehouse, kind, method, days, base_cents, per_unit_cents?}]` |
| `PUT /manage/tax-rates/:country` | `rates: [{postcode_prefix?, standard_percent, reduced_percent?}]` |
| `PUT`, `DELETE /manage/coupons/:code` | `discount` (`{percent}` or `{cents}`), `only_skus?`, `minimum_cents?`, `expires_at?`, `max_uses?` |
| `GET /manage/stock`, `zones`, `tax-rates`, `coupons`, `orders` | |

A sku, a warehouse, a zone, a method or a coupon is named by up to 40 of `a-z`, `0-9`, `-` and `_`.

## How sure it is
**Proved,** taking the server library's store and sign-in on trust:
- Whichever route records a charge, it's for the total that the shopper last confirmed, and it uses
  up that confirmation. That the confirmation is the total that her request named is only tested.
- A quote that's cleared for ordering has each unit of the cart in exactly one shipment or download,
  and nothing else. It has nothing that she's too young for, by the date that she gave. That a
  finished checkout is cleared, and its order saves that quote, is only tested.
- A quote's total is the sum of its lines and shipments. The lines' discounts add up to its discount,
  and none is more than its line's price. Which coupon and tax rate apply is only tested.
- The split reports as missing just what the warehouses lack between them. Finding the warehouses
  that reach the address, and their stock, is only tested.
- A shopper can change only her own checkout. Checkouts and orders can be opened only as their
  signed-in owner, apart from the manager's list of orders and the checks below.

**Checked on every change,** which is refused if it breaks one: only the manager changes products,
zones, tax rates and coupons; an order is paid in full and never changes; stock never goes below
zero, and a shopper's change lowers its total by just what she ordered; a coupon's count of uses
stays within its limit.

**Tested:** which steps a cart calls for, and that valid choices survive edits, by examples and by
generated shopping trips against a model; zones, tax and coupons; orders that race for the last unit
or a coupon's last use; crashes and disk faults during an order; that every route keeps shoppers
apart; and the largest order, on the built server.
