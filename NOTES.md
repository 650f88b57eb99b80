# Notes

## Open questions
None. REVIEWS.md has the reviewers' questions for the owner.

## What must always hold
1. I'm never charged a total other than the one I last confirmed, and never twice for one order.
2. Everything I buy is billed once at the shop's price, and is in exactly one shipment or download
   of its own kind. Nothing else is.
3. My discount is what my coupon is worth. The discounts on the lines that it covers add up to that
   to the cent, and no line costs less than nothing.
4. I'm asked only for the steps that my cart calls for, and a choice that's still valid survives
   any edit.
5. No order is placed while a step is open: nothing goes to someone too young for it, or to a place
   that the shop doesn't deliver to.
6. The shop never sells stock that it doesn't have, or honors a coupon more often than it allows.
7. No other shopper can see or change my checkout or my orders. Only the manager can change the
   shop, though my orders and cancellations move its stock and its coupons' uses.
8. Goods that I picked a delivery for stay in that shipment while it can still carry them, unless
   I've confirmed other shipments that still stand. Once I clear my picks, none that I confirmed
   before then do.
9. A British address never gets a zone or a tax rate that was set for another district.
10. Editing a product or a coupon changes only what I sent.
11. An order's refunds never add up to more than its charge. Cancelling all of it refunds exactly
    the charge, in however many pieces. Both count goodwill. Its quote and its charge never change.
12. No unit is both sent and cancelled, or refunded twice, even when requests arrive together.
13. Stock comes back only for units that were cancelled or returned, once, to the warehouse that
    they were taken from.
14. Only the manager can give a goodwill refund.
15. Giving one changes no shipment, no stock, no coupon's uses and no earlier refund.
16. A manager whom I've replaced can't see or change anything as a manager.
17. After a count by `on_shelf`, the stock plus the waiting units is just what I counted, even when
    orders arrive at the same time.
18. Cancelling all of a new order refunds exactly its tax, whatever goodwill was given, and in
    however many pieces.

## Other rules
**Answers**
- A well-formed address or date of birth is saved even if it won't do, and its step says why. So is
  a cart line that's out of stock. A delivery method has to be on offer when it's picked.
- A method stays picked when its price changes. The new price reopens only the confirmation.
- Age is self-declared, and goes by the date in UTC. Someone born on February 29 ages on March 1.
- A declined card keeps the payment step open until she gives a card again. It leaves no charge.
- An order clears the cart, the coupon, the delivery picks and holds, and the confirmation. Her
  address, date of birth and card stay for the next one.
- She confirms by sending just the total. If the order changed after she read it and the total
  didn't, she confirms the new one, which the reply shows.
- Any difference in the priced order reopens the confirmation, even one that leaves the total the
  same, such as another street. A different card alone doesn't.
- Deleting an account deletes its checkout. Its orders and charges stay, addresses included.

**The manager**
- She may delete her own account, which leaves the shop without one until it's started with a new
  name.
- One who is replaced stays signed in as a shopper, with her own checkout and orders. She gets 403
  under /manage.
- Starting with a manager's name doesn't test or change her password.
- Starting with a shopper's name uses that name up, so it adds no manager even after she has left.

**Shipments**
- An item is a unit, so five mugs may go as three from one warehouse and two from another.
- Stock isn't reserved. It's taken when the order is placed, so the first to pay gets the last unit,
  and the other shopper's cart step reopens.
- Each warehouse sends at most one shipment of parcels and one of bulky goods.
- Once she has confirmed, and until she clears her picks, those shipments are used whenever they carry
  just the cart's goods, each warehouse has its units, and she has a valid pick for each. Otherwise
  the cart is split as below. If she cleared them and picked again under an older build, that wasn't
  recorded, and she has to clear them once more.
- Each time she picks, the goods then in every shipment that has a method, or is getting one, become
  held there. That replaces earlier holds, and reserves no stock. A request that names no shipment
  isn't a pick. Picks that were saved before there were holds have none until she picks again.
- Held units stay in their shipment as far as her cart has them, they're on sale and in that
  warehouse, and its method is on offer. They return when such a change is undone. If she lowers a
  quantity, shipments keep their units in the order of their ids.
- The other units are split over the remaining stock. The warehouse that can send the most of them
  goes first, which makes few shipments but not always the fewest or the cheapest. A tie goes to one
  that she has picked a method for, and then to the one that the zone lists first.
- No other warehouse is brought in while those that she has picked for can fill the cart.
  `DELETE /checkout/delivery` forgets her picks and holds, and so splits the cart afresh. Her
  confirmation still stands if the order comes out the same.
- A shipment costs its service's `base_cents`, and `per_unit_cents` for each unit.

**Zones and tax**
- The longest matching postcode prefix decides the zone, and likewise the tax rate. Case, spaces and
  hyphens in a postcode are ignored. README.md gives the rule for British postcodes. Addresses aren't
  verified.
- A GB prefix of over four characters is refused, since no district is that long. One that was
  saved earlier stays and matches nothing, and has to be left out when its zone or rates are next
  put.
- No area is in two zones. A zone with no services is a place that the shop doesn't deliver to.
- A place with no tax rate is untaxed. Reduced goods pay the standard rate if there's no reduced one.
- Tax is worked out on each line after its discount, and on each delivery at the standard rate. Half
  a cent rounds up.
- A cart that ships anything is taxed, all of it, at the delivery address. Downloads alone are taxed
  at the card's billing address, and quoted without tax until she gives a card.
- An order has `taxed_at` even if that place has no tax, or the order is free. It isn't part of what
  she confirms.

**Coupons**
- A checkout has one coupon, typed in any case. While it doesn't apply, the quote is without it and
  `coupon_problem` says why, but no step is held open.
- Codes aren't secret. Anyone who joins can try them, and one shopper can take all of a coupon's
  uses.
- A coupon never discounts delivery, and its minimum counts only the products that it covers.
- The discount is spread in proportion to the lines' prices. Odd cents go to the lines that lost the
  most by rounding down, and then in the order of their skus.
- `max_uses` counts all shoppers' orders. Editing a coupon keeps its count, and deleting it resets
  it.
- An order gives its use back when every unit of it has been cancelled, unless the coupon has been
  deleted since, even if it was entered again. So an order with a download, or with a shipment that
  was sent, never does.

**Sending, cancelling and returns**
- Shipments of orders from before these were tracked count as sent, and can be returned.
- Sending, cancelling, returning and goodwill edit nobody's checkout, and still work for the manager
  once the shopper has deleted her account.
- Each cancellation or return makes one refund, even of 0, by the order as it was placed. What she
  keeps retains its discount, even below the coupon's minimum.
- A line's units are counted together, whichever shipments they're in and whether they're cancelled
  or returned.
- Units go back to their warehouse even if the product is now off sale or a download, or the
  warehouse is no longer in a zone. A refunded download moves no stock.
- Naming a product that isn't in the shipment, such as a download, gets `too_many_units`.
- `null` for `shipment`, `items` or `restock` gets 400, so that a slip can't cancel more than was
  meant.
- The manager is a shopper like any other on the routes outside /manage.

**Goodwill**
- The manager may give it any number of times, on any order, whether or not anything has been sent.
  It's refused if it's more than what's left of the charge after the earlier refunds.
- A later cancellation or return refunds its usual amount, or what's left of the charge if that's
  less, even 0. Its tax, its units, its stock and its coupon's use go back as usual.

**Limits**
- A cart has up to 100 products and 999 units of each, and an account up to 10,000 orders,
  cancelled ones included.
- Once an order has 100 refunds, goodwill included, its shopper can cancel only whole shipments. The
  manager has no limit.
- A price is at most 100,000,000 cents, and a warehouse holds up to a billion units of a product.
- A zone has up to 1,000 areas and 100 services, a country 1,000 tax rates, and a coupon 1,000 skus.
- A product can be taken off sale, but not deleted. It stays in the catalog, marked as such.
