# Reviews

## 2027-01-09, of c6e05b5
**No bug found.** The gaps below all follow README.md and NOTES.md, but could hurt a user.

### What was tried, on the built server
- 38,000 random steps in 109 factories, with restarts. After each, a separate model checked consent,
  order, stock, the list of orders and every notice's `first_changed`. Each approval added just the
  purchases that were signed for.
- Strangers, people with no role and customers on the maker's routes. Paging one row at a time, and
  forged cursors. A repeated idempotency key, also from another caller and after a change of role.
- Two approvals racing for the same stock, and four receipts of one delivery at once, 60 times each.
- Repeated JSON keys, odd decimals and titles, the years 0 and 9999, and over a billion of a new
  part.
- A kill, a second server on the same folder, and the data of all five folders in src/old_*/.
- A journal cut in half. The server refused to start after a clean stop, and after a kill that came
  70 s after the last write. After a kill 1 s after it, it started with 113 of 300 parts, and logged
  only a torn line. That's the store's way of starting.
- 500 approved changes that 20 customers signed, in all of 2,000 batches: an edit took 1.4 s.

### For the owner to decide, worst first
Day N is N days from today. A module takes one of its part, and a batch is 100 unless it says.

1. **Should orders follow the plan after a changeover has begun?** C swaps OLD for NEW at T0 on
   day 0, with 100 NEW in stock, and orders 100 each for T1 (day 30) and T2 (day 60). T0 is built.
   T1 is moved to day 10 and raised to 500, and T2 is cancelled. Both edits are accepted. T1 is 500
   short, which only the part's projection shows, and `GET /orders` still has the two old orders.
   Orders that were pooled under C stay too: one for a second changeover's batch was still listed
   after that changeover was withdrawn, and another was doubled when its batch was moved earlier.
2. **Should an approval count on an order that can no longer be placed?** C has an unplaced order of
   1,000 NEW, and NEW's `last_order_date` is then set to yesterday. D, which needs 100 of those, is
   shown as possible with no shortage, and is approved. No NEW can ever come. The only sign is
   `is_late` in `GET /orders`. A final purchase that has become too late counts in the same way.
3. **Should one small batch hide all of the scrap?** There are 1,000 OLD at 10 yuan, and T1, T2 and
   T3 are 400 each. The best start is T3, which scraps 2,000 yuan, against T1's 10,000. Add one
   batch of 1 of another module that uses OLD. Now every start shows no scrap, and the best is T1,
   which leaves 999 OLD that nothing planned will use.
4. **Should orders that nothing needs stay in the list?** C orders 100 NEW for each of T1, T2 and
   T3. D, from NEW to NEWER, is then approved at T2. All three orders stay until a batch is next
   edited. D's ranking also counted the two that needn't be placed as 2,000 yuan of scrap, and so
   preferred T3. An unplaced final purchase stayed even after its only batch was cancelled.
5. **Should a planner alone be able to change the scrap that was signed for?** With 200 OLD at 10
   yuan, C is approved at T3, after T1 and T2, with no scrap. T3 is moved in front of them. That
   strands all 2,000 yuan, and the changeover is still approved and still shows none.
6. **Should a notice show a batch whose change was undone?** (This is open in NOTES.md too.) C swaps
   OLD for NEW at BOLT's T1, and D swaps it back at ACME's T2. ACME's notice of C shows T2, which
   has no NEW in it, though the ticket says that the batch "really has that change".
7. **Is it enough to warn of what earlier releases saved?** In src/old_data, BOLT approved lot L1,
   was then sent L2, and can still be given a new changed batch. ACME's answer covers PR, which
   joined their contract after they gave it. In src/old_purchase, a final purchase counts as placed
   and isn't in `GET /orders`. In src/old_begun, ACME is shown no batch, though P2 is still to come.
8. **Should purchasing's edit of an unplaced order be protected?** They raise one from 100 to 500.
   The planner puts its batch again, unchanged, and it's replaced by one of 100. `place` gets 404.
   If they repeat their `PUT`, there's a placed 500 and an unplaced 100 beside it.
9. **Should a customer's no outlast a looser contract?** BOLT says no under `samples`. The
   administrator changes that to `notice`, and the changeover is approved for BOLT's batch.
10. **Should every affected customer see the same title?** BOLT, who buys only PR, was shown
    "Cheaper part for ACME TH" for a changeover of both modules.
11. **Should a start that can never be approved be shown as possible?** One with 100,000 new
    purchases (50 parts, daily) is proposed as the best. Its second signature gets 409 "That table
    is full", which doesn't say which table.

## 2027-01-09, of 1468678
**One bug, which only shows at the quotas.** This review looked where the one above didn't.

### The bug: a valid edit of a plan within the quotas gets 422 `over_cpu`
**Input.** Day N is N days from today.
- OLD has a billion in stock. NEW has none, and `cover_days` 30. Neither has a lead time.
- Module TH-SENSOR takes 600 OLD. CUSTOMER-0000 to CUSTOMER-0199 each have it with `"samples"`.
- 500 changeovers each swap one OLD for one NEW in it. For each of them, every customer is sent
  LOT-1 and approves it.
- B0000 to B1999 are 10 each, on days 1 to 2,000. Batch number N names 20 customers in a row, from
  number 20 × N mod 200.
- All 500 are approved at B1999. The planner then puts B1999 on day 0, for the first 20 customers.

**The right answer** is 200. Everyone has consented, NEW can be ordered in time, and no quota in
NOTES.md is passed. The same move takes 1.5 s with 20 customers in all, and short codes.

**What it did.** It answered 422 `over_cpu` after 5 s, in each of two factories, and saved nothing.
Moving B1999 forward 100 days at a time got as far as day 200. There, 6 of the next 12 edits got
`over_cpu` too: a stock count, an unrelated new part, a customer's answer, and all three attempts to
reopen one changeover. Reopening 250 together was accepted. No data was lost.

The threshold goes by the machine. With codes like C000 and TH, the move took 4.4 s when it ran
alone. Beside two other such servers, it was refused already at day 1,000.

### What else was tried, on the built server
- 178,000 random steps in 892 factories. A separate model worked out all 595,000 starts in full,
  with `refused_by`, `must_follow`, `misfits`, `awaits` and the ranking. It also checked staleness,
  the order of instructions, `first_batches`, `order_by`, `is_late` and the replanned purchases.
- Half of those factories began on one to three of the six earlier releases, built from the history.
  Each upgrade kept every field, and left a plan that could be edited.
- The other half began on copies whose date was set 30, 15 and 5 days back, so that orders became
  late and batches overdue as days passed.
- Going back to an earlier release. It's refused once a batch has been built, and the one before
  orders refuses an unplaced order. With nothing to lose it starts, though README.md says it won't.
- 100 races each of a yes against a new lot, `place` against a move, and a build against a
  reopening. 25 kills while four callers put and built batches.
- A journal that can't grow (507, and nothing lost), and a linked data folder. When the folder was
  swapped for a copy while in use, one more write got 200 and wasn't in the copy. Later ones got
  503.
- Reopening 500 changeovers that all rely on one another, and 50 new parts that are each short by
  over a billion (up to 4.2 s). Misspelt fields, odd dates and paths, and README.md's example.

### More for the owner to decide, worst first
A module takes one of its part, and a batch is 100 unless it says.

12. **Should `receive` and `build` refuse a body?** Elsewhere an unknown field gets 400, but these
    ignore it. Receiving a delivery of 1,000 NEW with `{"quantity":400}` gets 200 and adds 1,000 to
    the stock, and a changeover that needs all 1,000 is then approved. Building a batch with
    `{"quantity":40}` records 100, for good. Likewise `POST …/proposal?batch=T2` with `{}` ignores
    the query, and proposes the best start.
13. **Should a received delivery's code be usable again?** Purchasing puts PO and receives it. The
    same `PUT` then enters it afresh, and receiving that makes the stock 2,000 where 1,000 came.
    Nothing lists received deliveries. A built batch's code is refused in that case.
14. **Should reopening remove an order that a begun changeover's batches need?** D has begun to use
    NEW in PR, and none is left. C, which puts NEW in TH, is approved with one order of 200, for P2
    and T1. Reopening C removes it all. P2 is 100 short, and only the projection shows it. If D were
    only approved, the order would be worked out afresh for it.
15. **Should samples for one module hold up consent for another?** ACME's contract has TH with
    `signature` and PR with `samples`. C changes both, and only TH is planned. ACME's yes gets 409
    `needs_samples`, so C waits for samples that no planned batch needs.
16. **Should a customer's no be shown as a changed plan?** After a no, the proposal has `is_stale`,
    and `waiting_for` names no customer. The reason is only in `answers` and the starts.
17. **Should the limit of 64 KB on a body be among the quotas?** A contract for 1,998 modules with
    codes of 21 characters gets 413, and a contract can't be sent in parts.
