# Changeover

An HTTP service that approves component changes in sensor modules, and finds the production batch
where each can begin.

1. An engineer submits a *changeover*: changes that begin together, and any earlier changeovers
   that they have to follow.
2. The service walks through the planned batches, stock and deliveries. It ranks every starting
   batch by shortages and scrapped value, and works out any final purchase of old parts.
3. A start is proposed. Purchasing and quality sign it, and each customer who would get a changed
   batch gives the consent that their contract requires. The last of those approves it.
4. The planner gets the batch and the final purchase. From then on, an edit of the plan that would
   break the changeover is refused. When its batch is built, the module's parts change for good.

## Running it

    stet build
    ADMIN_NAME=admin ADMIN_PASSWORD='admin password' tmp/main

It listens on `HOST` and `PORT` (127.0.0.1:8080), and keeps its data in the folder `DATA` (data/).
This takes one change from start to finish, in a shell with curl:

```sh
call() { curl -s -X "$2" "127.0.0.1:8080$3" -H "Authorization: Bearer $1" ${4:+--json "$4"}; echo; }
field() { grep -o "\"$1\":\"[^\"]*" | tail -1 | cut -d'"' -f4; }
enter() { curl -s "127.0.0.1:8080/$1" -d "name=$2&password=$2+password"; }
hire() {  # Someone joins, and the administrator gives them a role. It prints their token.
  member=$(enter join "$1")
  call "$admin" PUT "/people/$(echo "$member" | field id)/role" "{\"role\":$2}" >/dev/null
  echo "$member" | field token
}

admin=$(enter login admin | field token)
eve=$(hire eve '"engineer"'); pat=$(hire pat '"planner"')
bea=$(hire bea '"purchasing"'); quinn=$(hire quinn '"quality"')

call $bea PUT /parts/SHT30 '{"unit_cost":6.5,"lead_days":21,"pack_size":40}'
call $bea PUT /parts/SHT30/stock '{"stock":170}'
call $bea PUT /parts/SHT40 '{"unit_cost":5,"lead_days":14}'
call $bea PUT /deliveries/PO-1 '{"part":"SHT40","date":"2040-02-01","quantity":500}'
call $eve PUT /modules/TH-1 '{"parts":{"SHT30":1}}'
call $admin PUT /customers/ACME '{"modules":{"TH-1":"samples"}}'
acme=$(hire ann '{"customer":"ACME"}')
for n in 1 2 3; do
  call $pat PUT /batches/B$n '{"module":"TH-1","date":"2040-0'$n'-10","quantity":100,"customers":["ACME"]}'
done

id=$(call $eve POST /changeovers '{"title":"Move to the SHT40","changes":[{"module":"TH-1",
  "remove":{"part":"SHT30","quantity":1},"add":{"part":"SHT40","quantity":1}}]}' | field id)
call $eve GET /changeovers/$id/starts     # B3 scraps least, B2 more, and B1 is short of SHT40.
proposal=$(call $pat POST /changeovers/$id/proposal '{}' | field id)
call $bea POST /changeovers/$id/signatures '{"proposal":"'$proposal'"}'
call $quinn POST /changeovers/$id/signatures '{"proposal":"'$proposal'"}'
call $quinn PUT /changeovers/$id/samples/ACME '{"lot":"S-1"}'
call $acme PUT /notices/$id/answer '{"agrees":true,"samples":"S-1"}'
call $pat GET /instructions               # Start with B3, and buy 40 more SHT30.
```

## Routes
Bodies are JSON, money is in yuan, and `?` marks an optional field. The maker's people and the
administrator may use every GET but those marked. Lists take `limit`, and a page's `next` as `from`.

| Route | Who | Body or query |
|-|-|-|
| `POST /join`, `/login` | anyone | `name`, `password` |
| `POST /logout`, `/password` | any member | for the second, `old_password`, `new_password` |
| `GET /people`, `PUT DELETE /people/:id/role` | administrator | `role`: `"engineer"`, `"planner"`, `"purchasing"`, `"quality"` or `{"customer": code}` |
| `PUT /customers/:code` | administrator | `modules`: each to `"notice"`, `"signature"` or `"samples"` |
| `PUT /parts/:code` | purchasing | `unit_cost`, `lead_days`, `pack_size?`, `last_order_date?` |
| `PUT /parts/:code/stock` | purchasing | `stock` |
| `PUT DELETE /deliveries/:code`, `POST …/receive` | purchasing | `part`, `date`, `quantity` |
| `PUT /modules/:code` | engineer | `parts`: each to its count |
| `PUT DELETE /batches/:code`, `POST …/build` | planner | `module`, `date`, `quantity`, `customers` |
| `GET /parts`, `/modules`, `/customers`, `/batches`, `/built`, `/deliveries` | | |
| `GET /parts/:code/projection` | | the stock after each batch |
| `POST /changeovers`, `POST …/:id/withdraw` | engineer | `title`, `changes`, `after?` (ids) |
| `GET /changeovers`, `/changeovers/:id` | | the second says who it's waiting for |
| `GET /changeovers/:id/starts` | | `skip?`, `limit?`; best first |
| `POST /changeovers/:id/proposal` | engineer, planner | `batch?`, or else the best |
| `POST /changeovers/:id/signatures` | purchasing, quality | `proposal` (its id) |
| `PUT /changeovers/:id/samples/:customer` | quality | `lot` |
| `POST /changeovers/:id/reopen` | the maker's people | `?also=ID`, for others to reopen with it |
| `GET /notices`, `/notices/:id`, `PUT …/answer` | a customer | `agrees`, `samples?` (the lot), `from?` (a date) |
| `GET /instructions` | | the approved changeovers, for the planner |

A refusal has an `error` code and a `message`. If it's `breaks_changeover`, its `breach` says where.

Wherever an answer is shown, its `modules` has the codes that it covers, sorted. They're the changed
modules that were in the customer's contract when they gave it. If another joins the contract, they
have to answer again to consent to it.

## Upgrading
An answer that was saved without `modules` gets them at the first start: the changed modules in that
customer's contract at that moment, so a saved plan stays valid. **Such an answer may cover a module
that joined after it was given,** whose change the customer never saw. The old data can't tell.
Earlier releases refuse the upgraded data, so take a backup first.

## How sure it is
**Proved,** for any plan, against the plain statements in src/promises.stet:
- A part's projection is its stock, plus its deliveries so far, less what the batches so far use.
- The check of a plan passes exactly when all of these hold. Each customer of a changed batch has
  given the consent that their contract requires, in an answer that covers that batch's module. Each
  approved changeover starts with a batch that it changes, no earlier than what it depends on, and
  leaves its modules with 0 to 1,000 of each part that it removes or adds. None of those parts is
  projected below zero.

**Checked at run time,** before any change is saved, whichever route makes it: that check of the
plan; that an approval has both departments' signatures, by two people, on that very proposal; that
only a customer's own people answer for it; that an answer covers just the modules that their notice
shows as they give it; and that a module's parts change only by a changeover.

**Only tested:**
- Gathering the plan from the stored tables, and building a batch. An auditor checks the three
  promises through the API while everyone edits at random.
- Which changes a notice shows. A second auditor notes them at each answer while contracts change at
  random, and checks who is awaited and what is refused.
- The upgrade, on data that the earlier release saved, with crashes along the way.
- The comparison of starts. Its shortages, final purchases and scrap are compared with a day-by-day
  model, and the order of its ranking with examples.
- Who may use each route, that customers are kept apart, races, and crashes at the last signature.

With the plan at its quotas (slow/largest.stet), an edit took about 0.6 s and a comparison 0.4 s.
NOTES.md has the open questions about the spec, and the smaller rules.
