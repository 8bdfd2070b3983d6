# Issue entitlement fulfilment service

An HTTP service for a small magazine that sells subscriptions as a number of issues. Clerks record
readers, purchases, renewals and suspensions. The circulation manager schedules issues, freezes each
one's dispatch list and enters corrections. A report reconciles every balance with those records.

A regular issue uses one issue of a balance, and a double uses two. **A reader with one issue left
still gets a double, and is charged that one.** NOTES.md has the other rules and decisions.

## Running it

    stet build
    export CLERK_TOKENS=cleo:[REDACTED] MANAGER_TOKENS=meg:[REDACTED]
    tmp/main

Each of those settings is a comma-separated list of `name:token`. Use random tokens of at least 16
bytes. To revoke one, remove it and restart. The server listens on `HOST` (127.0.0.1) and `PORT`
(8080), and keeps its data in the folder `DATA` (data). After the first start, set `DATA_THERE=1`.
Otherwise a wrong folder starts an empty magazine, with only a warning in the log. Once a payment has
a `reference`, a build from before references won't open the data.

In another shell:

    clerk() { curl -s -H 'Authorization: Bearer [REDACTED]' "127.0.0.1:8080$@"; }
    manager() { curl -s -H 'Authorization: Bearer [REDACTED]' "127.0.0.1:8080$@"; }

    ann=$(clerk /readers --json '{"name":"Ann Ash","address":"1 Elm St\nLeeds"}' | cut -d'"' -f4)
    clerk /readers/$ann/purchases --json '{"issues":6,"reference":"CHQ 41"}' \
      -H 'Idempotency-Key: sale-1'
    manager /issues --json '{"number":1,"title":"Summer","date":"2027-07-01","kind":"double"}'
    manager /issues/1/freeze -X POST
    manager /issues/1/list
    manager /readers/$ann/corrections --json '{"issues":2,"note":"Issue 1 was lost in the post"}'
    manager /reconciliation

## Routes

| Route | Who | What it takes, or gives |
|-|-|-|
| `POST /readers` | clerk | `name`, and an `address` whose lines end in LF or CR LF |
| `PATCH /readers/:id` | clerk | Either of those |
| `POST /readers/:id/purchases`, `/renewals` | clerk | `issues`, and optionally `note` and the payment's `reference` |
| `POST /readers/:id/suspensions`, `/resumptions` | clerk | `{}`, or a `note` |
| `POST /readers/:id/corrections` | manager | `issues` to add, or to remove if negative, and `note` |
| `POST /issues` | manager | `number`, `title`, `date`, and `kind`: `regular` (the default) or `double` |
| `PATCH /issues/:number` | manager | Any of `title`, `date` and `kind`, until it's frozen |
| `DELETE /issues/:number` | manager | Cancels an issue that isn't frozen |
| `POST /issues/:number/freeze` | manager | 201 the first time, and then 200 with the same summary. 409 while an earlier issue is open |
| `GET /readers`, `/readers/:id` | both | Details, `balance` and `suspended`. `?name=` searches the list |
| `GET /readers/:id/entries` | both | What was recorded for the reader, by whom and when, with its `reference` or null |
| `GET /readers/:id/dispatches` | both | The reader's line in each frozen list |
| `GET /issues`, `/issues/:number` | both | The schedule, with each issue's `frozen_at` |
| `GET /issues/:number/list` | both | Each `reader`, `name`, `address` and the issues `charged` |
| `GET /reconciliation` | both | `reconciled`, any `mismatched` readers, `totals`, and a line for each frozen issue and each reader |
| `GET /healthz` | anyone | 200 while the server is up |

- Lists come in pages, as `{"items":[…],"next":…}`. Pass `next` as `?from=` until it's null.
  `?limit=` is 100 by default, and at most 1,000. A `from` that isn't one of that list's own gets the
  first page again, and not an error.
- No write takes query parameters. A freeze or a cancellation takes no body, or `{}`. Anything else
  gets 400, as an unknown field does.
- An error is `{"error":"code","message":"…"}`, with a status such as 400, 403, 404 or 409.
- Send an `Idempotency-Key` header with a write, and the same person's retry within a day won't be
  recorded twice. The key doesn't stop someone else from entering the same thing. A freeze needs
  none.
- Give a payment a `reference`, such as its cheque's number, and nobody can credit it to that reader
  again. They get 409 `duplicate_payment`, with the first entry's id.

## What's proved, and what's tested

The proofs trust the store's library, and are about calls that return. A change that panics saves
nothing.

**Proved for every route,** and also checked as each change is saved (src/state.stet):
- A list has exactly the readers who had issues left and weren't suspended at its freeze, with
  their name and address at that time.
- Each is charged one for a regular issue, and two for a double, or one if that's all they had.
- A frozen issue and its list never change, so nobody is charged for it again.
- No list is frozen while an earlier issue, by date and then by number, is scheduled and not frozen.
- An entry is never edited or removed, and is about a reader who exists. A reader is never deleted.
- No two of a reader's entries have references that match, and only a purchase or a renewal has one.
  Which spellings match is only tested.
- A stored balance equals the reader's purchases and renewals, less their charges in the frozen
  lists, plus their corrections.
- A suspended reader has one more suspension than resumptions. Any other has as many of each.
- Only a change with a clerk's role adds or amends a reader, or records a purchase, a renewal, a
  suspension or a resumption. Only one with the manager's changes the schedule, freezes a list or
  enters a correction. So no route can leave out its test of the role.
- An entry or a freeze is stored with the user and the time of the change that made it.
- No name, address, title or reference is given a blank value, and a new correction has a reason.
  Which characters count as blank is only tested.

These say what may be saved. That a valid request is accepted, and that what's saved is what was
sent, is only tested.

**Proved of the reconciliation report,** whatever rows are stored (src/reconciliation.stet):
- Each reader has one line, with their stored balance, the sums of their entries and charges, and
  the difference. The totals are the sums of those lines.
- Each frozen issue has one line, with the size of its list and the sum of its charges.
- `mismatched` has just the readers whose balance is wrong, and `reconciled` is true just when there
  are none. It's true of an empty store, and no route can make it false.

That proof is of the function that works out the report. That the route gives it the stored rows,
and sends its answer as JSON, is only tested.

**Also proved:**
- An account takes any sale, and any correction that it can cover, and refuses any other correction.
  No charge or entry overdraws it, or panics while its totals are within 2^50.
- The issue that a freeze waits for is the earliest open one. The search for an earlier payment finds
  one of that reader's with a matching reference, just when there is one. That the 409's message
  names what was found is only tested.
- Every route but `/healthz` needs a caller who has signed in.
- No route calls `database.write`, which is how they all save, for a request that has a query.
  Refusing an unwanted body is only tested.

**Checked at run time:** the limit of 100,000 readers, the limits on each text and number, and, for
any code that edits an account directly, that no balance is negative.

**Only tested:**
- Signing in, and which name and role a token gets. A stranger can't tell who subscribes, and no
  token or address is logged.
- What the other routes show, including their paging and the search.
- What happens when requests race, the disk fails or the power is cut.

src/model.tests compares the server with a plain model, and src/state.tests breaks each stored rule
on purpose. On the built server, test/quota.stet fills all 100,000 places and freezes that list.
slow/largest.stet, which the gate doesn't run, does so with the longest names and addresses.

## Size

All rows are held in memory. With 10,000 readers and 240 frozen issues, the server used about 500 MB,
and took 0.3 s to freeze a list, 1 s to reconcile and 9 s to start. With 100,000 readers who all have
the longest names and addresses, a freeze took 3 to 9 s, and other writes wait for it.

Every list is kept for good, so the server needs more each year. With 100,000 ordinary readers and
120 frozen issues, it used 1.8 GB, and took 14 s to reconcile and 96 s to start. If memory runs
short, a freeze can fail with 500 while smaller writes still work. It's safe to try it again.
