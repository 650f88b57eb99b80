# Reviews

## 2027-01-07, of f08ca25
**No bug found.**

### What was tried, on the built server
- 120,000 random steps by two shoppers and the manager, with kills and restarts, against a separate
  model written for this review. It compared every step, split, discount, tax, refund, stock level,
  coupon count and paged list, over about 7,700 orders. They never differed.
- Odd requests: empty, misspelled, null and doubled fields, amounts up to 2^64, dates from year 0 to
  9999, odd names and postcodes, and another caller's page cursor.
- Strangers and other shoppers on the manager's routes and on someone's order. Joining under the name
  of a shopper or a manager who had left. An `idempotency-key` repeated after a restart, after a
  decline, and on another order.
- 16 shoppers racing for a coupon's four uses, and 200 orders that each got 14 cancellations,
  dispatches, returns and goodwill refunds at once. A kill during a rush lost no accepted order.
- A data file cut short (refused at startup, unless no order was lost), a second server on the same
  data (refused), data behind a link, and goodwill on an order that an older build wrote.
- 100 orders of 100 lines over 100 warehouses at the highest prices, 100 refunds on one of them, and
  an account with 10,000 orders. Placing or cancelling the largest order took under 0.2 s.

### For the owner to decide
Each was seen, and breaks no written rule, but could hurt someone. The worst is first.

1. **A replaced manager keeps all of her powers.** README.md says to replace a lost account or
   password by starting with a new name. After that, the old password still logged in, and an old
   token still gave goodwill. No route changes a password or removes someone else's account, so
   whoever finds the lost one can run the shop. Should a new manager end the old one's access?
2. **Counting the shelf can sell the same goods twice.** North has 3 mugs, and Ann orders them. Before
   they're sent, the manager sees 3 on the shelf and puts `{"units":3}`. Bea orders 3 too, and north
   has 6 to send. A count has to leave out waiting units, and nothing says so. Should it say so, or
   should the shop take them off?
3. **A mistyped billing country makes a download tax-free.** With GB at 20 percent, a book at 1000
   costs 1200 billed to `GB`, and 1000 billed to `UK` or `ZZ` with the same postcode. The `UK` order
   was accepted. Should a code that's no country's be refused?
4. **Goodwill can leave tax on an order that was refunded in full.** On a charge of 6360 with 1060 of
   tax, give 6000 and then cancel everything. All of the money is back, but the refunds show only 360
   of tax, so the books still show 700. The cancellation refunds 360, and nothing on it says that it
   was cut short. Both are open questions in NOTES.md.
5. **An old confirmation overrides a fresh, cheaper split.** North charges 100 a unit and south 500.
   Bea confirms 5 mugs, as 1 from north and 4 from south, for 7100. North gets more. She sends
   `DELETE /checkout/delivery`, and is shown 4 and 1, which would cost 5900. When she picks methods
   for those, it goes back to 1 and 4 for 7100, already confirmed. Rule 8 allows this. Should clearing
   her picks also forget the shipments that she confirmed?
6. **Outside Britain, an odd postcode gets into a place that was cut out.** With Spain served and its
   prefix `35` cut out, `35001` gets `no_delivery_there`, but `E-35001` and an empty postcode pass.
7. **Cancelling part of an order keeps its terms,** as the owner chose. With half off from 10000, Ann
   orders 10 mugs and cancels 9, and so gets one at half price. She also still pays the delivery's
   `per_unit_cents` for the 9 that were never sent.

## 2027-01-07, of 8762579
A second review of the same code, which looked where the one above didn't. **No bug found.**

### What was tried, on the built server
- Bodies that could be mistaken for `{}` and so cancel everything: none, cut off, a form, gzip,
  UTF-16, and two in a row. Each was refused. Also odd paths, idempotency keys, percentages, control
  characters, and expiry times with offsets, leap seconds and years past 9999.
- A coupon that expired between confirming and ordering. The day before an 18th birthday, and the day.
- Paging through orders, coupons and a warehouse's list while they were added to, deleted or sent,
  and through orders across a kill. Nothing was skipped or listed twice.
- 150 shoppers who each left while ordering and editing. The orders and the stock matched the replies.
- Upgrading data that 6c23b97 wrote, with its tokens, a confirmed checkout and an order's key. Then
  going back to 6c23b97 and e4d835b, which both refused to start and left the data whole.
- Files that couldn't grow (507, and no accepted order lost), and a shopper who filled a 256 MB server
  with idempotency keys (she got 507, and the others could still join, order and cancel).
- An order taken apart in 2,997 one-unit refunds, which came to its charge less the delivery that was
  made. Sending and returning each shipment of the largest order. 20,000 warehouses, and 100 zones of
  1,000 areas.

### For the owner to decide
Each was seen, and breaks no written rule, but could hurt someone. Most are gaps that README.md or
NOTES.md names. The worst is first.

1. **A parcel that she cancels can make a download tax-free.** GB is at 20 percent and its prefix `JE`
   at 0. Billed to `N1 9GU`, a download at 50000 costs 60000. With the same card she adds a mug for
   `JE2 3AB`, orders, and cancels the mug. She gets its price and delivery back, and has paid 50000.
   Should downloads always be taxed at the billing address?
2. **One shopper can find a coupon and use it up.** She tried 20,000 codes in 3 seconds, and was never
   slowed. A code for 1000 off with `max_uses` of 5 gave one account five free books. Should guesses,
   or each shopper's uses, be limited?
3. **She can confirm terms that she never saw.** Ann reads a quote of 2280 with delivery in 3 days.
   The manager changes that to 30 days at the same price. Ann confirms 2280, and her order says 30.
   Should a confirmation name the quote, and not just its total?
4. **An upgrade changes two things without warning.** An order that hadn't been packed yet shows as
   `sent`, is in no warehouse's list, and can't be cancelled. And a place that was cut out by the prefix
   `IV519` is served again, so an order to `IV51 9EJ` went through. Should the manager be told of each?
5. **A mistyped British postcode gets into a place that was cut out.** With `BT` and `IV` cut out,
   `BTI 1AA` (the letter I) and `1V1 1AA` (the digit 1) pass, as does `123 4AB`. The first was ordered at
   the mainland's price. Should a district have to be shaped like a real one?
6. **She can't choose a cheaper warehouse.** Far sends for 9000 and north for 400, both have the mug,
   and the zone lists far first. She's offered only far, and picking north gets `no_such_shipment`.
   Should a tie go to the cheaper one?
7. **The shop can go on selling with no manager.** After the only manager's `DELETE /me`, a restart
   with her name didn't bring her back, and orders were still charged. Starting with a new name also
   adds nobody if a shopper has that name. Only the log says so. Should the last manager have to stay?
8. **Leaving doesn't stop a waiting order.** She deletes her account with no warning, and can no longer
   cancel it. It stays in the warehouse's list, with her address. Should she be warned, or refused?
9. **A slip in the year passes the age step.** For goods with a limit of 18, `2009-01-08` got
   `too_young`, and then `0209-01-08` was accepted. Should an impossible age be refused?
