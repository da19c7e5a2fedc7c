# Notes

## Rules that must always hold
1. No customer is assigned a changed module before giving the consent that their contract requires,
   in a yes that names that module. Where the contract asks for samples, that yes is to the lot that
   they were last sent. Consent for one module still counts when another joins their contract.
   Answers that earlier releases saved are the only exception (README.md, Upgrading).
2. Changes that accompany one another start together, and none starts before one that it depends on.
3. An approved changeover never leaves a part's projected stock below zero.
4. Nothing is approved until purchasing and quality have both signed that very proposal.
5. Only a customer's own people answer for it, and no customer sees another's business, or the
   maker's stock and costs. The one exception is that a customer sees `proposed` and `approved`
   apart, and so can tell that something besides their yes is in the way, though not what.
6. A module's parts change only through an approved changeover.
7. An approved changeover's instruction shows every final purchase of its old parts that's still to
   arrive.
8. Every purchase that the service adds is in whole packs, is needed by a planned batch, and can
   still be ordered in time on the day that it's added.
9. Only purchasing places an order, or changes or removes a placed one.
10. Every unplaced purchase is in the list of orders, once.
11. A notice shows the customer's own first changed batch of each module: it has the change, and
    no earlier batch of theirs does. It counts as having it, as it does for consent, even if the
    change was later replaced or undone.
12. No edit of the factory's data is accepted with a field that the service ignores.
13. No start that needs a late, unplaced order is proposed or approved.

## Other rules
These are the rules that neither SPEC.md nor README.md gives.

### The plan
- "Today" is the date in Shenzhen. A delivery can be used from its own date on.
- Every count is a whole number of parts. No allowance is made for parts that are lost in assembly.
- Every batch names its customers, and each must have that module in their contract. One who is
  named twice counts once.
- Batches are built by date, and those of one day in the order of their codes, so B10 precedes B9.
  One is recorded as built only in its turn, from its date on, and if the stock covers it. To build
  it early or out of turn, move it first. A built batch can't be edited, or its code reused.
- A module is added with at least one part, but changeovers may leave it with none.
- An approved changeover answers for the stock of each part that it removes or adds, across all
  modules and planned batches, and for no other. An edit that would break one of rules 1 to 3 is
  refused, even if it reports a fact such as a late delivery. Someone then reopens the changeover
  that the refusal names, records the fact, and has it signed again.

### Starts and approval
- A changeover has one start in the order of production. Each of its changes begins with its
  module's first batch from there on. After approval the start follows its batch, if that's moved,
  and edits that keep rules 1 to 3 need no new signatures, even if they alter the scrap.
- A changeover can be proposed only once those that it follows are approved. If one of those is
  withdrawn, it has to be submitted again.
- A customer who rules out a start is in its `refused_by`, and not also in its `awaits`.
- Scrap is valued at today's unit cost. In a start that misfits, a module that would be left with
  fewer than none of a part counts as using none.
- A proposal goes stale, and can't be signed or approved, while its start is impossible or its date,
  purchases or scrap differ from what was proposed, as they do if they've become too large to add
  up. It then waits for nobody. A new proposal drops the signatures, but going stale doesn't.
- Approval is tried at each signature and each customer's answer. If anything else removes the last
  obstacle, either department signs again to complete it. An answer is saved even if the deliveries
  have no room for the purchases, and the approval then waits in the same way.

### Buying
- A part that a changeover both removes and adds gets a final purchase only if no planned batch
  would take more of it, and never gets new purchases. Otherwise its shortage is reported, and
  purchasing enters a delivery.
- New purchases cover all planned batches, even of other modules or before the start. That holds for
  a begun changeover too, even if a later one took the part out of its own module. One can't be made
  if it's too late to order, or would be over a billion.
- Only the events that README.md lists have orders worked out afresh. Building a batch, or an edit
  of stock, terms or deliveries, doesn't. Final purchases are never redone, nor are the orders of a
  part that no changeover may buy any longer, and those count toward scrap as they are. A start's
  shortages and final purchases always go by today's orders.
- When the deliveries are nearly full, the parts that take the least extra room are redone first,
  and then it goes by code. An approval may use the room that its dropped orders free. Of two orders
  that both match a fresh purchase, the one with the lower code is kept.
- If purchasing edits a purchase, even to another part, it stays the same kind of purchase for the
  same changeover, and an unplaced new one can still be replaced. If it has been replaced, a `PUT`
  of its code enters a placed delivery beside the replacement.
- Reopening removes a changeover's orders even if they're late. It's refused if another approved
  changeover would then be short, until the order that it counts on is placed, or both are reopened
  together.
- An `order_by` that would fall before the year 0 is shown as 0000-01-01.

### Consent
- A customer sees the title and status of each changeover that touches a module in their contract,
  and the changes to those modules alone. If the contract asks only for a notice, they aren't waited
  for, and can't block it.
- Consent is to the changeover and not to a start, so it outlasts a new proposal or a reopening. A
  new customer has to consent to changes from before their contract, if it asks for consent. A
  customer's `from` is compared with a batch's planned date.
- An answer, yes or no, covers the modules that it names, whatever the contract required for each,
  and no edit of the contract alters that. For any other module the customer has said nothing. They
  can replace the answer, whole, until a planned batch with the approved change relies on it.
- Of the refusals of an answer, `withdrawn` comes first, then `notice_changed`, and then those about
  samples.
- One lot of samples covers the whole changeover. If quality goes back to the lot that a yes names,
  that yes counts again.
- A notice's `first_changed` is chosen from the batches that name its customer, whoever else they
  name. If a module leaves their contract and comes back, so does its built entry.

### Access and quotas
- The administrator can't take a role, and is trusted to know whose account they're giving one to.
  Signatures stand after their signer loses the role.
- A field or a query name that a route doesn't take gets 400 before a wrong role gets 403.
- The quotas are 20,000 parts, 2,000 modules, 2,000 customers, 2,000 planned batches of up to 20
  customers, 500,000 built ones, 5,000 deliveries, and 20,000 changeovers of up to 50 changes. At
  most 500 changes are proposed or approved at once.
- A module is added with up to 200 parts, though a changeover may take it past that, and takes up to
  1,000 of each. A stock or a delivery is at most a billion. A value too large to add up gets 422.
- `GET /instructions` is one reply, so with 1,000 instructions that each show 1,000 purchases, it
  gets 507.
