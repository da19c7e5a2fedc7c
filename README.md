# Changeover

This is an HTTP service for a maker of sensor modules who wants to replace a component. Old stock
remains, and some customers have to agree first. The service finds the production batch where the
change can begin, collects the approvals, and says what to buy.

1. An engineer submits a *changeover*: changes that begin together, and any earlier changeovers
   that they have to follow.
2. The service walks through the planned batches, stock and deliveries. It ranks every starting
   batch by shortages and scrapped value, and works out what to buy of the old parts and the new.
3. A start is proposed. Purchasing and quality sign it, and each customer who would get a changed
   batch gives the consent that their contract requires. The last of those approves it.
4. The planner gets the batch and the final purchase, and purchasing gets a list of orders to place.
   Until that batch is built, an edit that would break the changeover is refused. When it's built,
   the module's parts change for good. The orders of new parts follow the plan, before and after.

This page shows how to run it and use it, and ends with what is proved and what is only tested.
NOTES.md has the rules that must always hold, the quotas and the smaller rules.

## Running it
Build the server and start it:

    stet build
    ADMIN_NAME=admin ADMIN_PASSWORD='admin password' tmp/main

It listens on `HOST` and `PORT` (127.0.0.1:8080), and keeps its data in the folder `DATA` (data/).
In a second shell, this takes one change from its submission to its approval, on an empty server:

```sh
call() { curl -s -X "$2" "127.0.0.1:8080$3" -H "Authorization: Bearer $1" ${4:+--json "$4"}; echo; }
field() { grep -o "\"$1\":\"[^\"]*" | tail -1 | cut -d'"' -f4; }
enter() { curl -s "127.0.0.1:8080/$1" -d "name=$2&password=$2+password"; }
hire() {  # Someone joins, and the administrator gives them a role. It prints their token.
  member=$(enter join "$1")
  call "$admin" PUT "/people/$(echo "$member" | field id)/role" "{\"role\":$2}" >/dev/null
  echo "$member" | field token
}

admin=$(enter login admin | field token)
eve=$(hire eve '"engineer"'); pat=$(hire pat '"planner"')
bea=$(hire bea '"purchasing"'); quinn=$(hire quinn '"quality"')

call $bea PUT /parts/SHT30 '{"unit_cost":6.5,"lead_days":21,"pack_size":40}'
call $bea PUT /parts/SHT30/stock '{"stock":170}'
call $bea PUT /parts/SHT40 '{"unit_cost":5,"lead_days":14}'
call $bea PUT /deliveries/PO-1 '{"part":"SHT40","date":"2040-02-01","quantity":500}'
call $eve PUT /modules/TH-1 '{"parts":{"SHT30":1}}'
call $admin PUT /customers/ACME '{"modules":{"TH-1":"samples"}}'
acme=$(hire ann '{"customer":"ACME"}')
for n in 1 2 3; do
  call $pat PUT /batches/B$n '{"module":"TH-1","date":"2040-0'$n'-10","quantity":100,"customers":["ACME"]}'
done

id=$(call $eve POST /changeovers '{"title":"Move to the SHT40","changes":[{"module":"TH-1",
  "remove":{"part":"SHT30","quantity":1},"add":{"part":"SHT40","quantity":1}}]}' | field id)
call $eve GET /changeovers/$id/starts     # B3 scraps least, B2 more, and B1 is short of SHT40.
proposal=$(call $pat POST /changeovers/$id/proposal '{}' | field id)
call $bea POST /changeovers/$id/signatures '{"proposal":"'$proposal'"}'
call $quinn POST /changeovers/$id/signatures '{"proposal":"'$proposal'"}'
call $quinn PUT /changeovers/$id/samples/ACME '{"lot":"S-1"}'
call $acme PUT /notices/$id/answer '{"agrees":true,"modules":["TH-1"],"samples":"S-1"}'
call $acme GET /notices/$id               # Their first changed batch is B3.
call $pat GET /instructions               # Start with B3, and buy 40 more SHT30.
call $bea GET /orders                     # That order has still to be placed.
```

## Routes
Bodies are JSON, money is in yuan, and `?` marks an optional field. The maker's people and the
administrator may use every GET but those marked. Lists take `limit`, and a page's `next` as `from`.

| Route | Who | Body or query |
|-|-|-|
| `POST /join`, `/login` | anyone | `name`, `password` |
| `POST /logout`, `/password` | any member | for the second, `old_password`, `new_password` |
| `GET /people`, `PUT DELETE /people/:id/role` | administrator | for `PUT`, `role`: `"engineer"`, `"planner"`, `"purchasing"`, `"quality"` or `{"customer": code}` |
| `PUT /customers/:code` | administrator | `modules`: each to `"notice"`, `"signature"` or `"samples"` |
| `PUT /parts/:code` | purchasing | `unit_cost`, `lead_days`, `pack_size?`, `last_order_date?`, `cover_days?` |
| `PUT /parts/:code/stock` | purchasing | `stock` |
| `PUT /deliveries/:code` | purchasing | `part`, `date`, `quantity` |
| `DELETE /deliveries/:code`, `POST …/place`, `POST …/receive` | purchasing | |
| `GET /orders` | | what purchasing has still to place |
| `PUT /modules/:code` | engineer | `parts`: each to its count |
| `PUT /batches/:code` | planner | `module`, `date`, `quantity`, `customers` |
| `DELETE /batches/:code`, `POST …/build` | planner | |
| `GET /parts`, `/modules`, `/customers`, `/batches`, `/built`, `/deliveries` | | |
| `GET /parts/:code/projection` | | the stock after each batch |
| `POST /changeovers` | engineer | `title`, `changes`, `after?` (ids) |
| `POST /changeovers/:id/withdraw` | engineer | |
| `GET /changeovers`, `/changeovers/:id` | | the second says who it's waiting for |
| `GET /changeovers/:id/starts` | | `skip?`, `limit?`; best first |
| `POST /changeovers/:id/proposal` | engineer, planner | `batch?`, or else the best |
| `POST /changeovers/:id/signatures` | purchasing, quality | `proposal` (its id) |
| `PUT /changeovers/:id/samples/:customer` | quality | `lot` |
| `POST /changeovers/:id/reopen` | the maker's people | `?also=ID`, for others to reopen with it |
| `GET /notices`, `/notices/:id`, `PUT …/answer` | a customer | `agrees`, `modules`, `samples?` (the lot), `from?` (a date) |
| `GET /instructions` | | what the planner has to start, or still buy for |

A refusal has an `error` code and a `message`. If the code is `breaks_changeover`, its `breach` says
which promise the edit would break, and where.

A POST, PUT or DELETE gets 400 if it has a body field or a query name that its route doesn't take,
and saves nothing. A route that needs no body takes none, or `{}`, but a proposal needs at least
`{}`. Joining, logging in and out, and changing a password aren't checked in this way.

## Comparing starts
`GET /changeovers/:id/starts` has a start for each planned batch of a changed module. Those that are
possible rank first. Then the ranking goes by the units short, the value scrapped, the cost of final
purchases and the earliest batch. Consent that's still awaited doesn't lower a rank.

### Buying old parts
If a part that the changeover removes would run short, the start has one of `final_purchases` for
it. That covers the whole shortage in whole packs, and is due on the day of the first batch that
would be short. If it can't be ordered in time, the shortage is reported and the start is
impossible.

### Buying new parts
A changeover may buy a part *as new* if it adds the part and doesn't also remove it, and the part
has `cover_days` (1 to 3,650). A purchase is due on the day of the first batch that would be short.
It's the fewest whole packs that prevent a shortage for `cover_days` days, counting that day. That
repeats until no batch is short. If any of a part's purchases can't be made, none is listed, and its
whole shortage is reported.

These `new_purchases` have the same form as the final ones, and come by `needed_by` and then by
part. They're part of the proposal, but their cost counts in neither `purchase_cost` nor the
ranking.

### Scrap
A start's `scrap` is of the parts that it removes. **Nobody knows the demand beyond the plan, so the
service supposes that the planned batches are all built just once more,** with this change and every
approved one made. Only the leftover beyond what those would use is scrap. So a short plan can show
scrap that would in time be used, and a module's last batches can hide some that never will.

The leftover includes what's still to arrive. If the approval would have a part's orders worked out
afresh (see "How orders follow the plan"), they count as they would then be, given room in the
deliveries.

## Customers' consent
A customer reads a *notice* of each changeover that touches a module in their contract, and answers
it. The contract says, for each module, whether they need only the notice, have to sign, or have to
approve samples too.

### Answers
Every answer, yes or no, has `modules`. These are the codes of the modules in the notice that the
customer read, in any order, and repeats don't matter. Unless they're just those that the notice
shows now, the answer gets 409 `notice_changed`, and nothing is saved. Wherever an answer is shown,
they're sorted. If another module joins the contract, the customer has to answer again to consent to
it.

### Samples
For a module that requires samples, a yes counts only while it names the lot that quality last
recorded for that customer. Otherwise the customer is awaited, and a changed batch for them is
refused. A no and a `from` still stand, as does the yes for a module that needs only a signature,
and the answer is shown as they gave it.

A new lot is refused with `breaks_changeover` if a planned batch with the approved or begun change
would lose its consent. Recording the current lot again changes nothing.

### Which batches to inspect
A notice's `first_changed` tells the customer which batches to inspect, and is in the reply to an
answer too. It's empty unless the changeover is approved or has begun. For each module in the
notice, by module code, it has the first batch **that names this customer** and has the change, as
`module`, `batch`, `date` and `is_built`. A module with no such batch has no entry.

Built batches come first, in the order that they were built, and then planned ones in the order of
production. So an entry follows the plan until its batch is built, and then stays as it is.

## The planner's instructions
Each approved changeover has an instruction, whose `status` is `"approved"`. Once it's `"begun"`, it
stays listed until every final purchase made for it has been received or cancelled. It then has the
built batch's `batch` and `date`, and an empty `first_batches`. The begun ones come first, by date
and then by batch.

An instruction's `final_purchases` are as they were signed. Its `still_to_arrive` lists each final
purchase among the deliveries that was made for that changeover, or is of a part that it removes,
whichever changeover made it. They come by date, and then by code.

## Orders and deliveries

### Placing an order
An approval adds its purchases to the deliveries, with `final_purchase_for` or `new_purchase_for`.
Each is an *order*, whose `is_placed` is false until purchasing calls `place`. That returns the
delivery, and calling it again changes nothing. Editing an order doesn't place it, and it can be
received either way. A delivery that purchasing enters is placed from the start.

`GET /orders` has every order, as `items` in one reply, by `order_by` and then by code. Each has its
delivery's fields, an `order_by` from its date and the part's current terms, and `is_late`, which is
true if that's before today.

**Call `place` before you send an order to the supplier.** Until then, an edit of the plan or an
approval can replace it. If `place` gets 404, don't send it, and read the list again.

### How orders follow the plan
When a batch is put or cancelled, or a changeover is reopened, the new purchases are worked out
afresh for each part that an approved or begun changeover may buy as new. An approval does the same
for each part that it removes and makes no final purchase of. Reopening also removes the
changeover's own orders, but its placed deliveries stay.

The fresh purchases replace the part's unplaced new purchases, except late ones. One with the same
date and quantity is kept as it is. The rest get new codes, and are for the begun changeover with
the lowest id that may buy the part. If none has begun, they're for the one that starts first, and
then has the lowest id. No new signatures are needed, and the proposal stays as it was signed.

If a part's purchases can't all be made, or the deliveries have no room for them, its old ones stay.
The edit is then checked as usual, and a refusal saves nothing. A begun changeover goes on buying a
part for as long as that has `cover_days`. **If its purchases can't be made, the edit is still
accepted,** and the shortage shows only in the part's projection.

### Late orders
A start's `late_orders` has the sorted codes of all the late orders of each part that it removes or
adds, if that part would run short without them and without the start's own purchases. **A start
with any is impossible.** Purchasing clears one by placing it, if the supplier will still take it,
or else by moving or cancelling it.

**A late order counts until purchasing moves or cancels it,** although it can no longer arrive in
time. It counts in projections, in what's bought or scrapped, and in the check of an edit. If
purchasing covers it with another delivery, the service counts both, and may drop a later order that
was in time. Cancelling the late one then gets 409 `breaks_changeover`. The way out is to move it,
with `PUT /deliveries/:code`, to the day of the batch whose order was dropped.

For example, batches of 100 on days 30, 60 and 90 each have an order. The first order becomes late,
and purchasing enters 100 more for day 30. The next edit of a batch drops the order for day 60.
Moving the late order to day 60 puts that right.

### Receiving a delivery
**`receive` books the whole delivery.** If only 400 of 1,000 arrive:
1. `place` the delivery, if it's unplaced, and `PUT` the 400 as another, with a new code.
2. `PUT` the first with the 600 that are still to come and their date, or `DELETE` it if they never
   will. If that gets `breaks_changeover`, reopen that changeover and try again.
3. `receive` the 400.

A received delivery's code can be used again. So repeating its `PUT` enters a new delivery, and
receiving that adds to the stock a second time.

## Limits and speed
- A body is at most 64 KB (65,536 bytes), and a larger one gets 413.
- An edit may use 5 s of CPU time. With 500 approved changes, 2,000 batches and 200 customers on
  samples, it's near that limit. It may then get 422 `over_cpu`, and save nothing.
- The deliveries hold 5,000. A start with more purchases than they have room for is still shown as
  possible, and its last signature gets 409.
- A start with 100,000 new purchases is a reply of 10 MB, so ask for few of those with `limit`.

These times are for the largest plans, and go by the machine. The scripts print their own.

| The plan | The request | Time | Script |
|-|-|-|-|
| Parts, modules, customers, batches and changes at their quotas | An edit or a comparison | 0.2 s | slow/largest.stet |
| 500 changes in every batch, each signed by 20 customers | An edit | 1.4 s | None |
| 2,000 begun changeovers, each signed by 20 customers | An edit | 0.2 s | slow/long_history.stet |
| The same | Reading all of a customer's notices | 0.5 s | slow/long_history.stet |
| 50 new parts, bought daily for 2,000 days | A comparison | 1.5 s | test/orders_at_quota.stet |
| The same | Replacing 5,000 orders | 0.2 s | test/orders_at_quota.stet |
| 20,000 parts that begun changeovers buy daily | Putting a batch | 2 s | slow/many_begun.stet |
| 700 instructions that each show 700 purchases | Listing them, in 75 MB | 1.2 s | test/longest_instructions.stet |

## Upgrading
**Take a backup first.** An earlier release may refuse the upgraded data, for example once a batch
has been built or an order added. It doesn't always, so don't count on it to stop a mistaken
rollback. Each note below applies only to data from a release that lacked the feature that it names.

**Changeovers that had already begun start buying again,** as soon as a batch is put or cancelled or
a changeover is reopened. To stop that for a part, take away its `cover_days` first.

A proposal goes stale if today's rules give it other scrap. An approved one stays as it was signed.

**For a changeover that an earlier release had already begun, `first_changed` is always empty.**
Those releases didn't record the order of building, so its customers still have to ask the planner.
One that was only approved shows its batches as usual.

**Every delivery that an earlier release saved counts as placed,** final purchases too. The old data
can't tell which were really ordered, so purchasing should check those once.

An answer that was saved without `modules` gets them at the first start: the changed modules in that
customer's contract at that moment, so a saved plan stays valid. **Such an answer may cover a module
that joined after it was given,** whose change the customer never saw. The old data can't tell.
One that was saved with `modules`, before customers had to send them, may likewise cover a module
that joined while they were reading.

**In data that an earlier release saved, a yes to an earlier lot of samples stands** until quality
records another lot for that customer, so a saved plan stays valid. Until then they may be assigned
a changed module without having approved the lot that they were last sent.

## What is proved, and what is only tested
The proofs take the store's word for how its tables work. They say nothing of a request that panics,
which saves nothing.

### The three promises
**Checked at run time,** before any change is saved, since an honest edit can break one:
- Each customer of a changed, planned batch has given the consent that their contract requires, in
  an answer that covers that batch's module and date. If that takes samples, it names the lot last
  sent, unless an earlier release recorded that lot.
- Each approved changeover starts with a batch that it changes, no earlier than what it depends on,
  and leaves its modules with 0 to 1,000 of each part that it removes or adds.
- None of those parts is projected below zero, until the changeover's first batch is built.

A projection is the stock, plus the deliveries so far, less what the batches so far use. **Every
delivery counts, even one that's overdue, or that was never placed and is now too late to order.**
An order that becomes late after an approval breaks no promise, so watch `GET /orders`.

**Proved** (src/saved_promises.stet): a new store keeps these promises, and the check refuses a
change exactly when it would break one. Data from an earlier release is assumed to keep them.

### Other rules on saved data
**Proved for every route** and for the upgrade, and checked at each save as well:
- Only an administrator gives roles or records contracts. No part, module or customer is removed.
- A signature is put there by someone in that department, and doesn't carry over to another
  proposal. The changes and dependencies that were submitted are never edited.
- Only a customer's own people answer for it, though the upgrade fills in an old answer's `modules`.
- An answer covers just the changed modules that are in the contract when it arrives, and can name
  only the lot that was last sent. The exception for an earlier release's lots never applies to a
  lot that's recorded now.
- A module's parts change only as a changeover begins, and by just its changes. A changeover begins
  only once it's approved and its batch is built, and for good. Only the next batch is built.
- Only someone in purchasing places an order, or changes or removes a placed one.

**Proved** of the check of an answer against its notice: the answer covers just the modules that the
customer named. It passes exactly when those are the notice's, the changeover isn't withdrawn, and
it names the right lot, if it names one or needs to. It's still refused if it takes away consent
that a planned batch relies on. That the route saves it is only tested.

**Checked at run time:** the quotas, and that an approved changeover has both signatures, by two
different people. So is each purchase that the service adds: it's in whole packs, it can still be
ordered in time, and a planned batch would be short without it.

### The comparison of starts
**Proved,** against src/advice.stet, of any comparison that isn't refused as too large to add up:
- A final purchase is of a part that the changeover removes, and never of one that it makes a
  planned module use more of. It's in whole packs, and enough for every batch, which one pack fewer
  wouldn't be. It's due on the day of the first short batch. `order_by` is the last day to order it,
  and hasn't passed.
- A new purchase is of a part with `cover_days` that the changeover adds and doesn't remove. It's
  the part's only one on the day of a batch that the earlier ones would leave short, and is the
  fewest whole packs that last for the days of cover. Its `order_by` is as above. Together they
  leave no batch short, and they come by date and then by part.
- A removed or added part that runs short gets a final purchase if one can be made, or new purchases
  if it may have them and they can be made. Otherwise the shortage is reported, with its first batch
  and its full depth, and nothing is bought. Other parts aren't looked at.
- Scrap is what's left of an old part, with what's still to arrive or be bought, beyond what the
  planned batches would use if all were built once more. Orders that the approval would work out
  afresh count as the fewest whole packs that leave no batch short, unless the first is too late.
- `late_orders` has just the orders described above, by code, and a start with any is impossible.
  That the routes then refuse to propose or approve it is only tested.
- Each cost and value is the quantity times the unit cost, and the totals are their sums.
- The ranking has each batch of a changed module once, in the order given above. The best
  start is possible, no possible one scraps less, and there's none only if none is possible.

**Checked on every call:** a new part's purchases can really be made, if no shortage of it is shown.

**Only tested:** `refused_by`, `must_follow` and `misfits`, which also decide whether a start is
possible, and `awaits`. So is buying a new part that's short by over a billion, in several orders,
and the scrap that goes with that. So are finding which parts a begun changeover may buy, and that
an approval really leaves the scrap that was shown.

### Instructions
**Proved:** the list has every approved changeover, every begun one with a final purchase of its own
still to arrive, and no other. Each one's `still_to_arrive` has just the final purchases described
above, each once and in that order. The other fields are only tested, as are the order of the
instructions and that none comes twice.

### Orders
**Proved:** the list has every unplaced delivery once, as it's saved, and no other, by `order_by`
and then by code. The values of `order_by` and `is_late` are only tested.

Following the plan uses the same proved calculation as a start's new purchases, and is proved to
leave the placed deliveries alone. **Only tested:** the stock that it's given, which purchases are
replaced or kept, whom they're for, and which ones a reopening removes. The random model predicts
every delivery. What happens when the deliveries have no room is in test/orders_at_quota.stet.

### First changed batches
**Proved** (src/first_promises.stet) of the notice that's found by its id, as it is for an answer:
- An entry's batch is of that module, names that customer, has that date, and has the change. A
  planned batch has it if the changeover has begun, or is approved to start no later. A built one
  has it if the changeover had begun by the time that it was built, or began with it. **It counts
  even if a later changeover has replaced or undone the change,** so it may not have the new part.
- No earlier batch of theirs in that module has the change. A built entry is the first that was
  built for them, whatever any route does afterward.
- Each module in the notice that has such a batch has one entry, in order, unless an earlier release
  began the changeover. There are no other entries.

**Only tested:** the entries in `GET /notices`, which come from the same function. The random model
predicts each of them.

### What a customer can learn
**Proved** (src/privacy.stet): one notice, or the refusal to show it, depends only on the customer's
own contract, samples and answer, on which of their own batches have the change and when, and on the
changeover's title, status and changes to their modules. If an answer completes an approval, that
step returns no error, and alters nothing in that changeover but its status.

**The status does depend on the maker's stock and on other customers,** which is the one exception
to the rule on privacy. The title is shown as the engineer wrote it, so keep others' business out of
it.

**Only tested:** the list of notices, the whole reply to an answer, that an answer leaves other
changeovers alone, and the other routes. Scenes are played in two worlds that differ in stock, costs
or another customer's business, and a customer has to be sent the same bytes in both. Nothing checks
how long a reply takes.

### Only tested
- A plain model predicts each refusal while contracts, stock, batches, lots, answers and several
  changeovers change at random. That tests that a valid request is accepted and saves what was sent,
  that building makes a changeover's changes and takes its parts from stock, and that an approval
  adds the purchases that were signed for.
- Scenes test that the routes pass the proved code the real caller and date, and send what it
  returns. They also test when a proposal goes stale, who may use each route, and that each edit
  refuses a field that it doesn't take.
- The upgrade is tested on data that five earlier releases saved, and filling in `modules` is tried
  with crashes.
- Other tests run races, crash the server at the last signature and as a batch is added, and search
  80,000 requests for one that gets a 500.
