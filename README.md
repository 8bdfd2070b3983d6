# Issue entitlement fulfilment service

This HTTP service is for a small magazine that sells subscriptions as a number of issues. It keeps
each reader's balance, which is how many issues they're still owed, and says who gets each issue.

Clerks record readers, purchases, renewals and suspensions. The circulation manager schedules issues
and enters corrections. When an issue is ready to post, the manager *freezes* its list. That stores
a *label* for each reader who gets it, and charges them. A regular issue uses one issue of a
balance, and a double uses two. **A reader with one issue left still gets a double, and is charged
that one.** A report reconciles every balance with those records.

Clerks can also order a late copy of an issue that a reader missed, or a free replacement for one
that was lost. A payment that starts from a past issue orders its own late copies. Orders wait until
the manager freezes them into a *supplement*, which is a list of its own. NOTES.md has the rules.

## Running it

Build the server, give it a token for each member of staff, and start it:

    stet build
    export CLERK_TOKENS=cleo:[REDACTED] MANAGER_TOKENS=meg:[REDACTED]
    tmp/main

Each of those settings is a comma-separated list of `name:token`. Use random tokens of at least 16
bytes. To revoke one, remove it and restart. The server listens on `HOST` (127.0.0.1) and `PORT`
(8080), and keeps its data in the folder `DATA` (data). After the first start, set `DATA_THERE=1`.
Otherwise a wrong folder starts an empty magazine, with only a warning in the log.

## From a new reader to the report

This example is for a server that has no data yet. Your ids and times will differ, and the longer
replies are wrapped here. In another Bash shell, define a command for each role:

    call() { curl -s -w '\n' -H "Authorization: Bearer $1" "127.0.0.1:8080$2" "${@:3}"; }
    clerk() { call [REDACTED] "$@"; }
    manager() { call [REDACTED] "$@"; }

The clerk adds Ann, keeps her id, and records her cheque for six issues:

    ann=$(clerk /readers --json '{"name":"Ann Ash","address":"1 Elm St\nLeeds"}' | cut -d'"' -f4)
    clerk /readers/$ann/purchases --json '{"issues":6,"reference":"CHQ 41"}'

The reply has the new entry, and her balance of 6:

    {"entry":{"id":"…","kind":"purchase","issues":6,"note":"","reference":"CHQ 41","by":"cleo",
     "at":"…"},"balance":6}

The manager schedules a double issue, freezes it, and reads its list:

    manager /issues --json '{"number":1,"title":"Summer","date":"2027-07-01","kind":"double"}'
    manager /issues/1/freeze -X POST
    manager /issues/1/list

The replies are the issue, a summary of the freeze, and the list, where Ann's label shows that she
was charged 2. Repeating the freeze would give the same summary, and charge nothing more.

    {"number":1,"title":"Summer","date":"2027-07-01","kind":"double","frozen_at":null}
    {"issue":1,"copies":1,"frozen_by":"meg","frozen_at":"…"}
    {"items":[{"issue":1,"reader":"…","name":"Ann Ash","address":"1 Elm St\nLeeds","charged":2,
     "kind":"main","supplement":null}],"next":null}

Finally, the manager asks for the report:

    manager /reconciliation

It says that the records agree with every balance. Ann bought 6, was charged 2, and is owed 4:

    {"reconciled":true,"mismatched":[],
     "totals":{"bought":6,"dispatched":2,"corrections":0,"balance":4},
     "issues":[{"number":1,"copies":1,"charged":2}],"supplements":[],
     "readers":[{"id":"…","bought":6,"dispatched":2,"corrections":0,"balance":4,"difference":0}]}

## What the staff should watch for

- **A correction cancels no orders, and frees no reference.** If it reverses a payment, a clerk has
  to cancel that payment's waiting orders, and its reference still can't be used again for that
  reader.
- **Waiting orders never lapse, and reserve nothing.** So freeze a supplement before the next issue.
  Otherwise that issue may use the balance that was meant for a late copy, which then waits until
  the reader renews, however long that takes, and is charged to the renewal.

## Backups

**Stop the server before you take or restore a backup.** Send it SIGTERM, and wait for it to exit.
These commands are for the folder `data`, so use your own `DATA` if you've set one.

To take a backup, copy the whole folder under a new name, and then start the server again:

    cp -a data/. backup-2027-07-01 && sync

Keep a copy on another machine, and keep it private, since it has the readers' addresses. The tokens
aren't in it.

To restore one, move the current folder aside, so that their files don't mix, and copy the backup
into its place:

    mv data data-before-restore && cp -a backup-2027-07-01 data && sync

Start the server with `DATA_THERE=1`, and check the totals in `GET /reconciliation`. Whatever was
recorded after the backup is gone, including freezes, and has to be entered again.

**Take a backup before you first run this on data from before supplements.** That start upgrades the
stored lists, and takes about twice as long as usual. An older build then won't open the data. Nor
will a build from before changes of name and address were kept, once one has been recorded.

## Routes

| Route | Who | What it takes, or gives |
|-|-|-|
| `POST /readers` | clerk | `name`, and an `address` whose lines end in LF or CR LF |
| `PATCH /readers/:id` | clerk | Either of those. The old details stay on record |
| `POST /readers/:id/purchases`, `/renewals` | clerk | `issues`, and optionally `note`, the payment's `reference` and a `start_issue` |
| `POST /readers/:id/suspensions`, `/resumptions` | clerk | `{}`, or a `note` |
| `POST /readers/:id/corrections` | manager | `issues` to add, or to remove if negative, and `note` |
| `POST /issues` | manager | `number`, `title`, `date`, and `kind`: `regular` (the default) or `double` |
| `PATCH /issues/:number` | manager | Any of `title`, `date` and `kind`, until it's frozen |
| `DELETE /issues/:number` | manager | Cancels an issue that isn't frozen |
| `POST /issues/:number/freeze` | manager | 201 the first time, and then 200 with the same summary. 409 while an earlier issue is open |
| `POST /readers/:id/orders` | clerk | A frozen `issue`, `kind`: `late` or `replacement`, and optionally `note` |
| `DELETE /orders/:id` | clerk | Cancels an order that's waiting. It stays on record |
| `POST /supplements/:number/freeze` | manager | Takes every waiting order that can go. 201 the first time, and then 200 with the same summary. 409 if it skips a number, or nothing can go |
| `GET /readers`, `/readers/:id` | both | Details, `balance` and `suspended`. `?name=` searches the list |
| `GET /readers/:id/entries` | both | What was recorded for the reader, by whom and when, with its `reference` or null |
| `GET /readers/:id/changes` | both | Each change of name or address, oldest first: `old_name`, `old_address`, `name`, `address`, `by` and `at` |
| `GET /readers/:id/dispatches` | both | The reader's labels in the lists and supplements, by issue number and then oldest first |
| `GET /issues`, `/issues/:number` | both | The schedule, with each issue's `frozen_at` |
| `GET /issues/:number/list` | both | The labels of the issue's own freeze, without any supplement's |
| `GET /orders`, `/readers/:id/orders` | both | Oldest first. `?status=` keeps just the `waiting`, `sent` or `cancelled` |
| `GET /supplements` | both | Each `supplement`, with its `copies`, `frozen_by` and `frozen_at` |
| `GET /supplements/:number/list` | both | Its labels, by issue number and then in the readers' order |
| `GET /reconciliation` | both | `reconciled`, any `mismatched` readers, `totals`, and a line for each frozen issue, supplement and reader. An issue's line covers only its own list |
| `GET /healthz` | anyone | 200 while the server is up |

- A label has its `issue`, `reader`, `name`, `address`, the issues `charged`, its `kind` (`main`,
  `late` or `replacement`) and its `supplement`, which is null for `main`.
- An order has its `id`, `reader`, `issue`, `kind`, `note`, `status`, `made_by` and `made_at`. Its
  `supplement` is null until it's sent, and its `cancelled_by` and `cancelled_at` until it's
  cancelled.
- Lists come in pages, as `{"items":[…],"next":…}`. Pass `next` as `?from=` until it's null.
  `?limit=` is 100 by default, and at most 1,000. A `from` that isn't one of that list's own gets
  the first page again, and not an error.
- A list takes `from`, `limit` and any filter in its row above, and other reads take no parameters.
  Any other gets 400, even if it's empty. That comes after 401, and before 404 or 409. Only
  `/healthz` ignores its query.
- No write takes query parameters. A freeze or a cancellation takes no body, or `{}`. Anything else
  gets 400, as an unknown field does.
- An error is `{"error":"code","message":"…"}`, with a status such as 400, 403, 404 or 409.
- Send an `Idempotency-Key` header with a write, and the same person's retry within a day won't be
  recorded twice. The key doesn't stop someone else from entering the same thing. A freeze needs
  none.
- Give a payment a `reference`, such as its cheque's number, and nobody can credit it to that reader
  again. They get 409 `duplicate_payment`, with the first entry's id.
- Give a payment a `start_issue`, the number of a frozen issue, and it also orders late copies of
  that issue and the frozen ones after it, until they would use up the payment. Rule 13 in NOTES.md
  says how they're counted, and the reply's `orders` shows the new ones. If they would leave more
  than 10,000 waiting, the payment is refused whole, with 409 `too_many_orders` and a message that
  says it wasn't recorded.

## What's proved, and what's only tested

`stet prove` checks the proofs, and lists every one with `--list-claims`. They trust the store's
library, and take the data that's already stored to be right. They're about calls that return, and a
change that panics saves nothing. `stet test --scripts` runs the tests.

**It's proved that no route can break these rules,** which are also checked as each change is saved:
- **Balances.** A balance is what the reader bought, less what they were charged, plus corrections.
  Nobody is charged twice for an issue, or credited again under a reference that they've used.
- **Lists.** An issue's list has exactly the readers who had issues left and weren't suspended, each
  with their address at the time and the right charge. A reader is suspended just when their entries
  say so. No issue is frozen while an earlier one is open.
- **Orders.** An order is for a frozen issue, and for a late copy or a replacement as the reader
  missed it or was sent it. A reader has at most one waiting for an issue, and at most 10,000 wait.
- **Supplements.** They're numbered in turn, and none is empty. Each takes every waiting order that
  can go, and sends it once, to the reader's address at the time. None goes to a suspended reader.
  A replacement is free. A late double costs one only if the reader then has nothing left.
- **Records.** Entries and whatever is frozen never change. Readers, orders and earlier names and
  addresses are never removed. Each entry, change of details, freeze, order and cancellation says
  who made it and when. No new name, address, title, reference or correction's reason is blank.
- **Roles.** Only a clerk makes a clerk's changes, and only the manager makes the manager's.

**Some single steps are proved too.** That the routes join them up, and reply with what they found,
is only tested.
- The report's figures are the true sums of the stored rows, and it names just the readers whose
  balance is wrong.
- No charge or entry overdraws an account, and an account refuses a correction just when it would.
- A supplement never sends a reader's late copy while their late copy of an earlier issue is left
  waiting.
- The issues that are chosen for a payment with a `start_issue` are just those of rule 13 in
  NOTES.md. Turning them into that reader's orders is only tested.
- Every route but `/healthz` needs a caller who has signed in. No write with a query reaches the
  data, and no read does until its parameters have been checked.

**These things are only tested:**
- that a valid request is accepted, that what's saved is what was sent, and which refusal any other
  request gets;
- which name and role a token gets, and that no token or address is logged;
- what the reads show, with their paging and the search, and which parameters they refuse;
- which spellings of a reference match, and which characters count as blank;
- that a payment and its orders are saved together, and what happens when requests race, the disk
  fails or the power is cut;
- upgrading data from before supplements.

The limit of 100,000 readers, and those on each text and number, are checked at run time. So is the
rule that no balance is negative, for any code that edits an account directly.

The tests compare the server with a plain model (src/model.tests), break each stored rule on purpose
(src/state.tests), and follow the owner's examples (src/worked_examples/). The scripts in test/ take
the built server to 100,000 readers and 10,000 orders. Those in slow/, which are run by hand, do
that with the longest names and addresses, and with one payment that orders 10,000 issues.

## Size

All rows are held in memory. With 10,000 readers and 240 frozen issues, the server used about 500
MB, and took 0.3 s to freeze a list, 1 s to reconcile and 9 s to start. With 100,000 readers who all
have the longest names and addresses, a freeze took 3 to 9 s, and other writes wait for it. A
supplement of 10,000 orders took under 1 s, and so did a payment that made 10,000.

Every list is kept for good, so the server needs more each year. With 100,000 ordinary readers and
120 frozen issues, it used 1.8 GB, and took 14 s to reconcile and 96 s to start. If memory runs
short, a freeze can fail with 500 while smaller writes still work. It's safe to try it again.
