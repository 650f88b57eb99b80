# Notes

## Open questions
SPEC.md is a short brief. These are the guesses that its owner is likeliest to want changed.

- **Is an "item" a unit or a cart line?** A unit. Five mugs may go as three from one warehouse and
  two from another, since refusing them would lose a sale that the shop can fill.
- **Where is a cart of downloads taxed, since it has no address step?** At the card's billing
  address. A cart that ships anything is taxed, all of it, at the delivery address.
- **What spoils a confirmation?** Any difference in the priced order, even one that leaves the total
  the same, such as another street. A different card alone doesn't.
- **Is stock held during checkout?** No. It's taken when the order is placed, so the first to pay
  gets the last unit, and the other shopper's cart step reopens.

## What must always hold
1. I'm never charged a total other than the one I last confirmed, and never twice for one order.
2. Everything I buy is in exactly one shipment or download, and nothing else is.
3. The discounts on my lines add up to my discount to the cent, and no line costs less than nothing.
4. I'm asked only for the steps that my cart calls for, and a choice that's still valid survives
   any edit.
5. No order is placed while a step is open: nothing goes to someone too young for it, or to a place
   that the shop doesn't deliver to.
6. The shop never sells stock that it doesn't have, or honors a coupon more often than it allows.
7. No other shopper can see or change my checkout or my orders, and only the manager can change the
   shop.
