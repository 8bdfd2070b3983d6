# Issue entitlement fulfilment service

An HTTP service for a small magazine that sells subscriptions as a number of issues. Clerks record
readers, purchases, renewals and suspensions. The circulation manager schedules issues, freezes each
one's dispatch list and enters corrections. Clerks also order late copies and replacements of past
issues, which the manager freezes into supplements. A payment can start from a past issue, and then
orders its own late copies. A report reconciles every balance with those records.

A regular issue uses one issue of a balance, and a double uses two. **A reader with one issue left
still gets a double, and is charged that one.** NOTES.md has the other rules and decisions.

## Running it

    stet build
    export CLERK_TOKENS=cleo:[REDACTED] MANAGER_TOKENS=meg:[REDACTED]
    tmp/main

Each of those settings is a comma-separated list of `name:token`. Use random tokens of at least 16
bytes. To revoke one, remove it and restart. The server listens on `HOST` (127.0.0.1) and `PORT`
(8080), and keeps its data in the folder `DATA` (data). After the first start, set `DATA_THERE=1`.
Otherwise a wrong folder starts an empty magazine, with only a warning in the log.

**Take a backup before you first run this on data from before supplements.** That start upgrades the
stored lists, and takes about twice as long as usual. An older build then won't open the data. Nor
will a build from before changes of name and address were kept, once one has been recorded.

In another shell:

    clerk() { curl -s -H 'Authorization: Bearer [REDACTED]' "127.0.0.1:8080$@"; }
    manager() { curl -s -H 'Authorization: Bearer [REDACTED]' "127.0.0.1:8080$@"; }

    ann=$(clerk /readers --json '{"name":"Ann Ash","address":"1 Elm St\nLeeds"}' | cut -d'"' -f4)
    clerk /readers/$ann/purchases --json '{"issues":6,"reference":"CHQ 41"}' \
      -H 'Idempotency-Key: sale-1'
    manager /issues --json '{"number":1,"title":"Summer","date":"2027-07-01","kind":"double"}'
    manager /issues/1/freeze -X POST
    manager /issues/1/list
    clerk /readers/$ann/orders --json '{"issue":1,"kind":"replacement","note":"Lost in the post"}'
    manager /supplements/1/freeze -X POST
    manager /supplements/1/list
    manager /readers/$ann/corrections --json '{"issues":2,"note":"The cheque was for eight"}'
    manager /reconciliation

## What the staff should watch for

- **A correction cancels no orders, and frees no reference.** If it reverses a payment, a clerk has
  to cancel that payment's waiting orders, and its reference still can't be used again for that
  reader.
- **Waiting orders never lapse, and reserve nothing.** So freeze a supplement before the next issue.
  Otherwise that issue may use the balance that was meant for a late copy, which then waits until
  the reader renews, however long that takes, and is charged to the renewal.

## Backups

**Stop the server before you take or restore a backup.** Send it SIGTERM, and wait for it to exit.
These commands are for the folder `data`, so use your own `DATA` if you've set one.

To take a backup, copy the whole folder under a new name, and then start the server again:

    cp -a data/. backup-2027-07-01 && sync

Keep a copy on another machine, and keep it private, since it has the readers' addresses. The tokens
aren't in it.

To restore one, move the current folder aside, so that their files don't mix, and copy the backup
into its place:

    mv data data-before-restore && cp -a backup-2027-07-01 data && sync

Start the server with `DATA_THERE=1`, and check the totals in `GET /reconciliation`. Whatever was
recorded after the backup is gone, including freezes, and has to be entered again.

## Routes

| Route | Who | What it takes, or gives |
|-|-|-|
| `POST /readers` | clerk | `name`, and an `address` whose lines end in LF or CR LF |
| `PATCH /readers/:id` | clerk | Either of those. The old details stay on record |
| `POST /readers/:id/purchases`, `/renewals` | clerk | `issues`, and optionally `note`, the payment's `reference` and a `start_issue` |
| `POST /readers/:id/suspensions`, `/resumptions` | clerk | `{}`, or a `note` |
| `POST /readers/:id/corrections` | manager | `issues` to add, or to remove if negative, and `note` |
| `POST /issues` | manager | `number`, `title`, `date`, and `kind`: `regular` (the default) or `double` |
| `PATCH /issues/:number` | manager | Any of `title`, `date` and `kind`, until it's frozen |
| `DELETE /issues/:number` | manager | Cancels an issue that isn't frozen |
| `POST /issues/:number/freeze` | manager | 201 the first time, and then 200 with the same summary. 409 while an earlier issue is open |
| `POST /readers/:id/orders` | clerk | A frozen `issue`, `kind`: `late` or `replacement`, and optionally `note` |
| `DELETE /orders/:id` | clerk | Cancels an order that's waiting. It stays on record |
| `POST /supplements/:number/freeze` | manager | Takes every waiting order that can go. 201 the first time, and then 200 with the same summary. 409 if it skips a number, or nothing can go |
| `GET /readers`, `/readers/:id` | both | Details, `balance` and `suspended`. `?name=` searches the list |
| `GET /readers/:id/entries` | both | What was recorded for the reader, by whom and when, with its `reference` or null |
| `GET /readers/:id/changes` | both | Each change of name or address, oldest first: `old_name`, `old_address`, `name`, `address`, `by` and `at` |
| `GET /readers/:id/dispatches` | both | The reader's lines in the lists and supplements, by issue number and then oldest first |
| `GET /issues`, `/issues/:number` | both | The schedule, with each issue's `frozen_at` |
| `GET /issues/:number/list` | both | The lines of the issue's own freeze |
| `GET /orders`, `/readers/:id/orders` | both | Oldest first. `?status=` keeps just the `waiting`, `sent` or `cancelled` |
| `GET /supplements` | both | Each `supplement`, with its `copies`, `frozen_by` and `frozen_at` |
| `GET /supplements/:number/list` | both | Its lines, by issue number and then in the readers' order |
| `GET /reconciliation` | both | `reconciled`, any `mismatched` readers, `totals`, and a line for each frozen issue, supplement and reader |
| `GET /healthz` | anyone | 200 while the server is up |

- A line has its `issue`, `reader`, `name`, `address`, the issues `charged`, its `kind` (`main`,
  `late` or `replacement`) and its `supplement`, which is null for `main`.
- An order has its `id`, `reader`, `issue`, `kind`, `note`, `status`, `made_by` and `made_at`. Its
  `supplement` is null until it's sent, and its `cancelled_by` and `cancelled_at` until it's
  cancelled.
- Lists come in pages, as `{"items":[…],"next":…}`. Pass `next` as `?from=` until it's null.
  `?limit=` is 100 by default, and at most 1,000. A `from` that isn't one of that list's own gets
  the first page again, and not an error.
- A list takes `from`, `limit` and any filter in its row above, and other reads take no parameters.
  Any other gets 400, even if it's empty. That comes after 401, and before 404 or 409. Only
  `/healthz` ignores its query.
- No write takes query parameters. A freeze or a cancellation takes no body, or `{}`. Anything else
  gets 400, as an unknown field does.
- An error is `{"error":"code","message":"…"}`, with a status such as 400, 403, 404 or 409.
- Send an `Idempotency-Key` header with a write, and the same person's retry within a day won't be
  recorded twice. The key doesn't stop someone else from entering the same thing. A freeze needs
  none.
- Give a payment a `reference`, such as its cheque's number, and nobody can credit it to that reader
  again. They get 409 `duplicate_payment`, with the first entry's id. Case, accents, spaces and
  invisible characters make no difference.
- Give a payment a `start_issue`, the number of a frozen issue, and it also orders late copies of
  that issue and the frozen ones after it, until they would use up the payment. The reply's `orders`
  shows them. An issue that the reader was sent doesn't count. One with a late copy already waiting
  counts, but gets no second order. If its orders would leave more than 10,000 waiting, the payment
  is refused whole, with 409 `too_many_orders` and a message that says it wasn't recorded.

## What's proved, and what's tested

The proofs trust the store's library, and are about calls that return. A change that panics saves
nothing. They show that each change keeps the rules, and take the data that's already stored to be
right. That a valid request is accepted, and that what's saved is what was sent, is only tested.

**Proved for every route,** and also checked as each change is saved (src/state/):
- An issue's list has exactly the readers who had issues left and weren't suspended at its freeze,
  with their name and address at that time.
- Each is charged one for a regular issue, and two for a double, or one if that's all they had.
- A frozen issue, its list and a supplement never change.
- Nobody is charged twice for an issue, across its list and every supplement
  (src/charged_once.stet), and nobody is charged for a replacement.
- An order is for a frozen issue and a reader who exists. It's for a late copy only if they weren't
  sent that issue, and for a replacement only if they were. A reader has at most one waiting for an
  issue, and at most 10,000 wait in all.
- An order is never removed. It changes just once, from waiting to sent or cancelled.
- Each line of a supplement answers one order that was waiting, and each sent order has its line.
- Supplements are numbered in turn from 1, and none is empty. One leaves no order waiting that could
  still go, and has no line for a suspended reader. Its lines have the names and addresses at its
  freeze.
- A late copy costs one for a regular issue, and two for a double. A double can cost just one, but
  only if the reader has nothing left after that supplement.
- No issue is frozen while an earlier issue, by date and then by number, is scheduled and not
  frozen.
- An entry is never edited or removed, and is about a reader who exists. A reader is never deleted.
- A reader's name or address changes only together with one record of their old and new details. No
  such record is made at any other time, and none is edited or removed.
- A new entry's reference never matches another of that reader's, and only a purchase or a renewal
  has a reference. Which spellings match is only tested.
- A stored balance equals the reader's purchases and renewals, less their charges in the frozen
  lists and supplements, plus their corrections.
- A reader is suspended just when they have a suspension that no resumption has ended.
- Only a clerk adds or amends a reader, records a purchase, a renewal, a suspension or a resumption,
  or makes or cancels an order. Only the manager changes the schedule, freezes a list or a
  supplement, or enters a correction.
- An entry, a change of details, a freeze, an order or its cancellation says who made it, and when.
- No name, address, title or reference is given a blank value, and a new correction has a reason.
  Which characters count as blank is only tested.

**Proved of the reconciliation report,** whatever rows are stored (src/reconciliation.stet):
- Each reader has one line, with their stored balance, the sums of their entries and charges, and
  the difference. The totals are the sums of those lines.
- Each frozen issue and each supplement has one line, with the size of its own list and the sum of
  its charges.
- `mismatched` has just the readers whose balance is wrong, and `reconciled` is true just when there
  are none. It's true of an empty store, and no route can make it false.

That proof is of the function that works out the report. That the route gives it the stored rows,
and sends its answer as JSON, is only tested.

**Proved of single steps.** That the routes join these steps up, and reply with what they found, is
only tested.
- A reader's account takes any payment. It refuses a correction just when that would take the
  balance below zero.
- No charge or entry overdraws an account, or crashes on one whose totals are within 2^50 issues.
- A replacement is free to anyone who isn't suspended, and a late copy costs just what it would on
  the issue's list.
- A supplement never sends a reader's late copy while their late copy of an earlier issue is left
  waiting.
- For a payment with a `start_issue`, the missed issues are the frozen ones from there on that the
  reader wasn't sent. One is chosen just when it has no order waiting, and the missed ones before
  it, on order or not, cost less than the payment.
- Making a payment's orders changes no balance, entry or list. That they're late copies of just
  those issues, for that reader, and that other orders are left alone, is only tested.
- The issue that a freeze waits for is the earliest open one.
- The search for an earlier payment finds one of that reader's with a matching reference, just when
  there is one.

**Proved of requests:**
- Every route but `/healthz` needs a caller who has signed in.
- A request with query parameters never reaches `database.write`, which is how every route saves.
  Refusing an unwanted body is only tested.
- A request's parameters are checked before it reaches `database.read`, which is how every read gets
  its data. Which ones that check refuses is only tested.

**Checked at run time:** the limit of 100,000 readers, the limits on each text and number, and, for
any code that edits an account directly, that no balance is negative.

**Only tested:**
- Signing in, and which name and role a token gets. A stranger can't tell who subscribes, and no
  token or address is logged.
- What the other routes show, including their paging and the search.
- Which 409 a refused order, payment or supplement gets, and its message.
- That a payment and its orders are saved together, or not at all.
- What happens when requests race, the disk fails or the power is cut.
- Upgrading data from before supplements.

src/model.tests compares the server with a plain model, src/state.tests breaks each stored rule on
purpose, and src/upgrade.tests opens data from before supplements. On the built server,
test/quota.stet fills all 100,000 places and freezes that list, and test/run.stet sends a supplement
of 10,000 orders. slow/largest.stet, which the gate doesn't run, does both with the longest names
and addresses. Nor does it run slow/back_run.stet, in which one payment orders 10,000 issues.

## Size

All rows are held in memory. With 10,000 readers and 240 frozen issues, the server used about 500
MB, and took 0.3 s to freeze a list, 1 s to reconcile and 9 s to start. With 100,000 readers who all
have the longest names and addresses, a freeze took 3 to 9 s, and other writes wait for it. A
supplement of 10,000 orders took under 1 s, and so did a payment that made 10,000.

Every list is kept for good, so the server needs more each year. With 100,000 ordinary readers and
120 frozen issues, it used 1.8 GB, and took 14 s to reconcile and 96 s to start. If memory runs
short, a freeze can fail with 500 while smaller writes still work. It's safe to try it again.
