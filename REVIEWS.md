# Reviews

## 2027-01-09, of c6e05b5
**No bug found.** The gaps below all follow README.md and NOTES.md, but could hurt a user.

### What was tried, on the built server
- 38,000 random steps in 109 factories, with restarts. After each, a separate model checked consent,
  order, stock, the list of orders and every notice's `first_changed`. Each approval added just the
  purchases that were signed for.
- Strangers, people with no role and customers on the maker's routes. Paging one row at a time, and
  forged cursors. A repeated idempotency key, also from another caller and after a change of role.
- Two approvals racing for the same stock, and four receipts of one delivery at once, 60 times each.
- Repeated JSON keys, odd decimals and titles, the years 0 and 9999, and over a billion of a new
  part.
- A kill, a second server on the same folder, and the data of all five folders in src/old_*/.
- A journal cut in half. The server refused to start after a clean stop, and after a kill that came
  70 s after the last write. After a kill 1 s after it, it started with 113 of 300 parts, and logged
  only a torn line. That's the store's way of starting.
- 500 approved changes that 20 customers signed, in all of 2,000 batches: an edit took 1.4 s.

### For the owner to decide, worst first
Day N is N days from today. A module takes one of its part, and a batch is 100 unless it says.

1. **Should orders follow the plan after a changeover has begun?** C swaps OLD for NEW at T0 on
   day 0, with 100 NEW in stock, and orders 100 each for T1 (day 30) and T2 (day 60). T0 is built.
   T1 is moved to day 10 and raised to 500, and T2 is cancelled. Both edits are accepted. T1 is 500
   short, which only the part's projection shows, and `GET /orders` still has the two old orders.
   Orders that were pooled under C stay too: one for a second changeover's batch was still listed
   after that changeover was withdrawn, and another was doubled when its batch was moved earlier.
2. **Should an approval count on an order that can no longer be placed?** C has an unplaced order of
   1,000 NEW, and NEW's `last_order_date` is then set to yesterday. D, which needs 100 of those, is
   shown as possible with no shortage, and is approved. No NEW can ever come. The only sign is
   `is_late` in `GET /orders`. A final purchase that has become too late counts in the same way.
3. **Should one small batch hide all of the scrap?** There are 1,000 OLD at 10 yuan, and T1, T2 and
   T3 are 400 each. The best start is T3, which scraps 2,000 yuan, against T1's 10,000. Add one
   batch of 1 of another module that uses OLD. Now every start shows no scrap, and the best is T1,
   which leaves 999 OLD that nothing planned will use.
4. **Should orders that nothing needs stay in the list?** C orders 100 NEW for each of T1, T2 and
   T3. D, from NEW to NEWER, is then approved at T2. All three orders stay until a batch is next
   edited. D's ranking also counted the two that needn't be placed as 2,000 yuan of scrap, and so
   preferred T3. An unplaced final purchase stayed even after its only batch was cancelled.
5. **Should a planner alone be able to change the scrap that was signed for?** With 200 OLD at 10
   yuan, C is approved at T3, after T1 and T2, with no scrap. T3 is moved in front of them. That
   strands all 2,000 yuan, and the changeover is still approved and still shows none.
6. **Should a notice show a batch whose change was undone?** (This is open in NOTES.md too.) C swaps
   OLD for NEW at BOLT's T1, and D swaps it back at ACME's T2. ACME's notice of C shows T2, which
   has no NEW in it, though the ticket says that the batch "really has that change".
7. **Is it enough to warn of what earlier releases saved?** In src/old_data, BOLT approved lot L1,
   was then sent L2, and can still be given a new changed batch. ACME's answer covers PR, which
   joined their contract after they gave it. In src/old_purchase, a final purchase counts as placed
   and isn't in `GET /orders`. In src/old_begun, ACME is shown no batch, though P2 is still to come.
8. **Should purchasing's edit of an unplaced order be protected?** They raise one from 100 to 500.
   The planner puts its batch again, unchanged, and it's replaced by one of 100. `place` gets 404.
   If they repeat their `PUT`, there's a placed 500 and an unplaced 100 beside it.
9. **Should a customer's no outlast a looser contract?** BOLT says no under `samples`. The
   administrator changes that to `notice`, and the changeover is approved for BOLT's batch.
10. **Should every affected customer see the same title?** BOLT, who buys only PR, was shown
    "Cheaper part for ACME TH" for a changeover of both modules.
11. **Should a start that can never be approved be shown as possible?** One with 100,000 new
    purchases (50 parts, daily) is proposed as the best. Its second signature gets 409 "That table
    is full", which doesn't say which table.
