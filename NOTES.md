# Notes

## What must always hold
1. I'm never charged a total other than the one I last confirmed, and never twice for one order. An
   order's quote and its charge never change.
2. Everything I buy is billed once at the shop's price, and is in exactly one shipment or download
   of its own kind. Nothing else is.
3. My discount is what my coupon is worth. The discounts on the lines that it covers add up to that
   to the cent, and no line costs less than nothing.
4. I'm asked only for the steps that my cart calls for, and no order is placed while one is open. So
   nothing goes to someone too young for it, or to a place that the shop doesn't deliver to.
5. A choice that's still valid survives any edit. So goods that I picked a delivery for stay in that
   shipment while it can still carry them, unless I've confirmed other shipments that still stand.
   Once I clear my picks, none that I confirmed before then do.
6. A British address never gets a zone or a tax rate that was set for another district.
7. No other shopper can see or change my checkout or my orders. Only the manager can change the shop
   or give goodwill, though my orders and cancellations move its stock and its coupons' uses. A
   manager who has been replaced can't see or change anything as a manager.
8. When the manager edits a product or a coupon, only what she sent changes.
9. The shop never sells stock that it doesn't have, or honors a coupon more often than it allows.
   After a count by `on_shelf`, the stock plus the waiting units is just what was counted, even when
   orders arrive at the same time.
10. No unit is both sent and cancelled, or refunded twice, even when requests arrive together. Stock
    comes back only for units that were cancelled or returned, once, to the warehouse that they were
    taken from.
11. An order's refunds, goodwill included, never add up to more than its charge. Once all of it is
    cancelled, in however many pieces and after whatever goodwill, they're exactly its charge. Their
    tax is then exactly its tax, unless an older build had already cut some of that short.
12. Giving goodwill changes no shipment, no stock, no coupon's uses and no earlier refund.

## Other rules
**Answers**
- A well-formed address or date of birth is saved even if it won't do, and its step says why. So is
  a cart line that's out of stock. A delivery method has to be on offer when it's picked.
- A method stays picked when its price changes. The new price reopens only the confirmation.
- Age goes by the date in UTC. Someone born on February 29 ages on March 1.
- A declined card keeps the payment step open until she gives a card again. It leaves no charge.
- An order clears the cart, the coupon, the delivery picks and holds, and the confirmation.
- Any difference in the priced order reopens the confirmation, even one that leaves the total the
  same, such as another street. A different card alone doesn't, and nor does clearing her picks if
  the order then comes out the same.
- Deleting an account deletes its checkout. Its orders and charges stay, addresses included.

**The manager**
- She's a shopper like any other on the routes outside /manage. If she's replaced, she stays signed
  in, with her own checkout and orders, and gets 403 under /manage.
- She may delete her own account, which leaves the shop without one until it's started with a new
  name.
- Starting with a manager's name doesn't test or change her password.
- Starting with a shopper's name uses that name up, so it adds no manager even after she has left.

**Shipments**
- An item is a unit, so five mugs may go as three from one warehouse and two from another.
- Stock isn't reserved. It's taken when the order is placed, so the first to pay gets the last unit,
  and the other shopper's cart step reopens.
- Each warehouse sends at most one shipment of parcels and one of bulky goods.
- A shipment costs its service's `base_cents`, and `per_unit_cents` for each unit.
- The shipments that she confirmed come before her holds. If she cleared her picks and picked again
  under an older build, she has to clear them once more to set those shipments aside.
- Each pick replaces her earlier holds. A request that names no shipment isn't a pick. Picks that
  were saved before there were holds have none until she picks again.
- Held units that had to leave their shipment return to it when that change is undone.
- The units that aren't held are split over the remaining stock. The warehouse that can send the
  most of them goes first, which makes few shipments but not always the fewest. A tie goes to one
  that she has picked a method for, and then to the one that the zone lists first.
- No other warehouse is brought in while those that she has picked for can fill the cart.

**Zones and tax**
- A GB prefix of over four characters that an older build saved matches nothing, and has to be left
  out when its zone or rates are next put.
- No area is in two zones. A zone with no services is a place that the shop doesn't deliver to.
- A place with no tax rate is untaxed. Reduced goods pay the standard rate if there's no reduced
  one.
- Tax is worked out on each line after its discount, and on each delivery at the standard rate. Half
  a cent rounds up.
- Downloads alone are quoted without tax until she gives a card.
- An order has `taxed_at` even if that place has no tax, or the order is free. It isn't part of what
  she confirms.

**Coupons**
- A checkout has one coupon, typed in any case. While it doesn't apply, the quote is without it and
  `coupon_problem` says why, but no step is held open.
- Codes aren't secret. Anyone who joins can try them, and one shopper can take all of a coupon's
  uses.
- A coupon never discounts delivery, and its minimum counts only the products that it covers.
- The discount's odd cents go to the lines that lost the most by rounding down, and then in the
  order of their skus.
- `max_uses` counts all shoppers' orders. Editing a coupon keeps its count, and deleting it resets
  it.
- An order with a download, or with a shipment that was sent, never gives its coupon's use back. Nor
  does one whose coupon was deleted and then entered again.

**After an order**
- Sending, cancelling, returning and goodwill edit nobody's checkout, and still work for the manager
  once the shopper has deleted her account.
- Each cancellation or return makes one refund, even of 0, by the order as it was placed. What she
  keeps retains its discount, even below the coupon's minimum.
- A line's units are counted together, whichever shipments they're in.
- Units go back to their warehouse even if the product is now off sale or a download, or the
  warehouse is no longer in a zone. A refunded download moves no stock.
- Naming a product that isn't in the shipment, such as a download, gets `too_many_units`.
- `null` for `shipment`, `items` or `restock` gets 400, so that a slip can't cancel more than was
  meant.
- The manager may give goodwill any number of times, on any order, whether or not anything has been
  sent.

**Limits**
- A cart has up to 100 products, and 999 units of each.
- Cancelled orders count toward an account's 10,000, and goodwill counts toward the 100 refunds
  after which a shopper can cancel only whole shipments.
- A price is at most 100,000,000 cents.
- A zone has up to 1,000 areas and 100 services, a country 1,000 tax rates, and a coupon 1,000 skus.
- A product can be taken off sale, but not deleted. It stays in the catalog, marked as such.
