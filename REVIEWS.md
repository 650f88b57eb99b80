# Reviews

## 2027-01-07, of f08ca25
**No bug found.**

### What was tried, on the built server
- 120,000 random steps by two shoppers and the manager, with kills and restarts, against a separate
  model written for this review. It compared every step, split, discount, tax, refund, stock level,
  coupon count and paged list, over about 7,700 orders. They never differed.
- Odd requests: empty, misspelled, null and doubled fields, amounts up to 2^64, dates from year 0 to
  9999, odd names and postcodes, and another caller's page cursor.
- Strangers and other shoppers on the manager's routes and on someone's order. Joining under the name
  of a shopper or a manager who had left. An `idempotency-key` repeated after a restart, after a
  decline, and on another order.
- 16 shoppers racing for a coupon's four uses, and 200 orders that each got 14 cancellations,
  dispatches, returns and goodwill refunds at once. A kill during a rush lost no accepted order.
- A data file cut short (refused at startup, unless no order was lost), a second server on the same
  data (refused), data behind a link, and goodwill on an order that an older build wrote.
- 100 orders of 100 lines over 100 warehouses at the highest prices, 100 refunds on one of them, and
  an account with 10,000 orders. Placing or cancelling the largest order took under 0.2 s.

### For the owner to decide
Each was seen, and breaks no written rule, but could hurt someone. The worst is first.

1. **A replaced manager keeps all of her powers.** README.md says to replace a lost account or
   password by starting with a new name. After that, the old password still logged in, and an old
   token still gave goodwill. No route changes a password or removes someone else's account, so
   whoever finds the lost one can run the shop. Should a new manager end the old one's access?
2. **Counting the shelf can sell the same goods twice.** North has 3 mugs, and Ann orders them. Before
   they're sent, the manager sees 3 on the shelf and puts `{"units":3}`. Bea orders 3 too, and north
   has 6 to send. A count has to leave out waiting units, and nothing says so. Should it say so, or
   should the shop take them off?
3. **A mistyped billing country makes a download tax-free.** With GB at 20 percent, a book at 1000
   costs 1200 billed to `GB`, and 1000 billed to `UK` or `ZZ` with the same postcode. The `UK` order
   was accepted. Should a code that's no country's be refused?
4. **Goodwill can leave tax on an order that was refunded in full.** On a charge of 6360 with 1060 of
   tax, give 6000 and then cancel everything. All of the money is back, but the refunds show only 360
   of tax, so the books still show 700. The cancellation refunds 360, and nothing on it says that it
   was cut short. Both are open questions in NOTES.md.
5. **An old confirmation overrides a fresh, cheaper split.** North charges 100 a unit and south 500.
   Bea confirms 5 mugs, as 1 from north and 4 from south, for 7100. North gets more. She sends
   `DELETE /checkout/delivery`, and is shown 4 and 1, which would cost 5900. When she picks methods
   for those, it goes back to 1 and 4 for 7100, already confirmed. Rule 8 allows this. Should clearing
   her picks also forget the shipments that she confirmed?
6. **Outside Britain, an odd postcode gets into a place that was cut out.** With Spain served and its
   prefix `35` cut out, `35001` gets `no_delivery_there`, but `E-35001` and an empty postcode pass.
7. **Cancelling part of an order keeps its terms,** as the owner chose. With half off from 10000, Ann
   orders 10 mugs and cancels 9, and so gets one at half price. She also still pays the delivery's
   `per_unit_cents` for the 9 that were never sent.
