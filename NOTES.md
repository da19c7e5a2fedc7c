# Notes

## Rules that must always hold
1. No customer is assigned a changed module before giving the consent that their contract requires,
   in a yes that names that module. Where the contract asks for samples, that yes is to the lot that
   they were last sent. Consent for one module still counts when another joins their contract.
   Answers that earlier releases saved are the only exception (README.md, Upgrading).
2. Changes that accompany one another start together, and none starts before one that it depends on.
3. An approved changeover never leaves a part's projected stock below zero.
4. Nothing is approved until purchasing and quality have both signed that very proposal.
5. Only a customer's own people answer for it, and no customer sees another's business, or the
   maker's stock and costs. The one exception is that a customer sees `proposed` and `approved`
   apart, and so can tell that something besides their yes is in the way, though not what.
6. A module's parts change only through an approved changeover.
7. An approved changeover's instruction shows every final purchase of its old parts that's still to
   arrive.
8. Every purchase that the service adds is in whole packs, is needed by a planned batch, and can
   still be ordered in time on the day that it's added, for a begun changeover too.
9. Only purchasing places an order, or changes or removes a placed one.
10. Every unplaced purchase is in the list of orders, once.
11. A notice shows the customer's own first changed batch of each module: it has the change, and
    no earlier batch of theirs does. It counts as having it, as it does for consent, even if the
    change was later replaced or undone.
12. No edit of the factory's data is accepted with a field that the service ignores.
13. No start that needs a late, unplaced order is proposed or approved.

## Other rules
- After an approval, an edit that would break one of rules 1 to 3 is refused, even if it reports a
  fact such as a late delivery. The refusal names the changeover. Someone reopens that, records the
  fact, and has it signed again.
- A changeover answers for the stock of each part that it removes or adds, across all modules and
  all planned batches, and for no other. Once its first batch is built, a shortage is accepted, and
  shown in the part's projection.
- A customer whose contract asks for nothing can read about a change, but isn't waited for, and
  can't block it.
- A new customer has to consent to changes from before their contract, if it asks for consent.
- Every count is a whole number of parts. No allowance is made for parts that are lost in assembly.
- Batches are built by date, and those of one day in the order of their codes, so B10 precedes B9.
- A batch is recorded as built only in its turn, from its date on, and if the stock covers it. To
  build one early or out of turn, move it first. A built batch can't be edited, or its code reused.
- Every batch names its customers, and each must have that module in their contract.
- "Today" is the date in Shenzhen. A delivery counts from its own date, even if it's overdue, until
  purchasing moves or cancels it.
- A module's parts can't be edited once it's added. Parts, modules and customers are never removed.
- A changeover has one start in the order of production. Each of its changes begins with its
  module's first batch from there on.
- A changeover can be proposed only once those that it follows are approved. If one of those is
  withdrawn, it has to be submitted again. What was submitted is never edited.
- Starts that are possible rank first. Then it goes by units short, value scrapped, the cost of
  final purchases, and the earliest batch. Consent that's still awaited doesn't lower a rank.
- `late_orders` has all of a short part's late orders, even one that's due after the last batch.
  They still count in that start's shortages, purchases and scrap.
- Leftover old parts, with any still to arrive, are scrap beyond the limit that README.md gives.
  They're valued at today's unit cost. A module that would be left with fewer than none of a part,
  in a start that misfits, adds nothing to that limit.
- A final purchase covers an old part's whole shortage, in whole packs, and is due on the day of the
  first batch that would be short. If it can't be ordered in time, that start is impossible.
- A part gets no final purchase if the changeover puts more of it into a module with a planned
  batch. If it also takes that part out of another, there are no new purchases of it either: its
  shortage is reported, and purchasing enters a delivery.
- A changeover may buy a part as new if the part has `cover_days`, and the changeover adds it and
  doesn't remove it. New purchases cover all planned batches, even of other modules or before the
  start. One can't be made if it's too late to order, or would be over a billion.
- A begun changeover may buy its part for any module, even if a later one took it out of its own.
- Approval adds the final and new purchases to the deliveries, unplaced. If purchasing edits one,
  even to another part, it stays the same kind of purchase for the same changeover. An edit doesn't
  protect an unplaced new purchase from being worked out afresh.
- An order isn't protected while purchasing is placing it. If an edit or an approval has replaced
  it, `place` gets 404, and a `PUT` of its code enters a placed delivery beside the replacement.
- Reopening removes a changeover's unplaced purchases, even late ones, and leaves the placed ones.
  It's refused if another approved changeover would then be short, until the purchase that it counts
  on is placed, or both are reopened together.
- Only a reopening, a batch that's put or cancelled, or an approval that removes the part has new
  purchases worked out afresh. Building a batch, or an edit of stock, terms or deliveries, doesn't.
  Nor are final purchases ever redone.
- If no approved or begun changeover may buy a part any longer, its orders stay, and count toward a
  start's scrap as they are. A start's shortages and final purchases always go by today's orders.
- An approval may use the room in the deliveries that's freed by the orders that it drops.
- When the deliveries are nearly full, the parts that take the least extra room are redone first,
  and then it goes by code. Of two unplaced purchases that both match a fresh one, the lower code is
  kept.
- An `order_by` that would fall before the year 0 is shown as 0000-01-01.
- Only its own final purchases keep a begun changeover's instruction listed. The list of orders
  shows what's left to order.
- `GET /instructions` is one reply, in which a final purchase appears under each changeover that
  removes its part. With 1,000 instructions that each show 1,000 purchases, it gets 507.
- A proposal goes stale, and can't be signed or approved, while its start is impossible or its date,
  purchases or scrap differ from what was proposed, as they do if they've become too large to add
  up. A new proposal drops the signatures.
- Approval is tried at each signature and each customer's answer. If an edit of the plan removes the
  last obstacle, either department signs again to complete it. An answer is saved even if the
  deliveries have no room for the purchases, and the approval then waits in the same way.
- After approval the start follows its batch, if that's moved. Edits that keep rules 1 to 3 need no
  new signatures, even if they alter the scrap.
- Consent is to the changeover and not to a start, so it outlasts a new proposal or a reopening. A
  customer's `from` is compared with a batch's planned date.
- An answer, yes or no, covers the modules that it names, whatever the contract required for each.
  No edit of the contract alters that. For any other module they count as having said nothing.
- Of the refusals of an answer, `withdrawn` comes first, then `notice_changed`, and then those about
  samples.
- A customer can change their answer until a planned batch with the approved change relies on it.
  The new one replaces the old whole, so it doesn't cover a module that has left their contract.
- A customer who rules out a start is in its `refused_by`, and not also in its `awaits`.
- A customer approves samples by naming the lot that quality last recorded for them. One lot covers
  the whole changeover. If quality goes back to the lot that a yes names, that yes counts again, and
  either department signs again to complete an approval that waited for it.
- A customer sees the title and status of each changeover that touches a module in their contract,
  and the changes to those modules alone.
- A notice's `first_changed` is chosen from the batches that name its customer, whoever else they
  name. If a module leaves their contract and comes back, so does its built entry.
- The administrator gives roles and records contracts, and can't take a role. They're trusted to
  know whose account they're giving a role to. Signatures stand after their signer loses the role.
- Quotas: 20,000 parts, 2,000 modules of up to 200 parts, 2,000 customers, 2,000 planned batches of
  up to 20 customers, 500,000 built ones, 5,000 deliveries, and 20,000 changeovers of up to 50
  changes. At most 500 changes are proposed or approved at once. A module takes up to 1,000 of a
  part, and a stock or a delivery is at most a billion. A value too large to add up gets 422.
  The 200 parts are counted as a module is added, and a changeover may take it past them.
