# Reviews

The owner has since answered both reviews below. Questions 8 and 12 led to fixes, as did the small
things about reads' parameters, the search, `too_many_orders` and backups. The rest stands as built.

## 2027-01-06, at ba02fa7

**No bug found.** All of this was tried on the built server:
- 24,000 random steps against a separate model written from NOTES.md, with restarts, tied dates,
  doubles, moved issues and payments with a `start_issue`. Every list, order and balance agreed.
- Strangers and the wrong role on every route, clerks racing with one reference or one idempotency
  key, and kills during payments and a freeze. Nothing was lost, doubled or half saved.
- Odd JSON, numbers and dates, names and references in many scripts, and cursors from other lists.
- 100,000 readers with the longest text, 240 back issues and 10,000 waiting orders. The slowest
  request that was timed was a freeze, at 6 s.
- Data files cut short or missing, data reached through a link, a second server on the same data,
  and memory running out. It either refused, or had all the data.

### For the owner to decide
Each of these was seen, and none breaks a written rule. In 1 to 5, regular issues 1, 2 and 3 are
frozen, and the reader is new.

1. **Should reversing a payment warn of its orders?** Enter a purchase of 3 from issue 1 for the
   wrong reader, and correct it by -3. Its three orders keep waiting. When that reader later buys 6,
   the next supplement sends them three old issues that they never asked for, and leaves them 3. A
   clerk has to remember to cancel each order.
2. **Should a new issue wait for the back issues that were paid for?** A reader buys 3 from issue 1,
   and issue 4 is frozen before the supplement. They get 1, 2 and 4. The order for 3 waits with no
   end, and is sent and charged whenever they next renew.
3. **Should a payment need a reference?** Without one, two clerks who each enter the same purchase
   of 2 from issue 1 both get 201. The reader has 4, the second payment passes over 1 and 2 and
   orders 3 as well, and the report reconciles. `CHQ 9` and `CHQ-9` are also two payments.
4. **Should a correction free a reference?** After `CHQ 1` is entered and reversed, entering it
   again for that reader gets 409 `duplicate_payment`. It can go in only under another reference, or
   none.
5. **Should a freeze question a date that's far ahead?** Issue 4 was dated 2072 in place of 2027 and
   frozen, and then 5 and 6 were. Its date can't be mended, so from then on a purchase of 3 from
   issue 3 orders 3, 5 and 6, and a purchase of 6 from issue 4 orders only 4.
6. **Should a retry always get the payment's reply?** Once memory was about half full (22,000
   readers under `STET_MEMORY=100M`), retrying a payment that made 12 orders got 409 `already_done`,
   and not the first reply. It wasn't recorded twice, but a clerk may take the 409 for a refusal.
7. **Should a short token stop the server from starting?** With `CLERK_TOKENS=a:x` it logs a
   warning, and `Bearer x` can then list the readers.

### Small things
- With 9,840 orders waiting, a payment that needs 161 more rightly gets `too_many_orders`, but its
  message says "10,000 orders are already waiting."
- A `next` from `GET /readers` or one search, passed with another `?name=`, goes on from that reader
  and so can skip matches. Every other list's `next` got the first page again, as README.md says.

## 2027-01-06, at 9c66784: a second review

**No bug found.** This went where the first review didn't, again on the built server:
- Upgrades of data written by four older builds (abc716f, b74bdde, df6b567 and c7df388), with blank
  names, references that now match, and retries of their idempotency keys. An upgrade of 6,000
  readers and 30 lists was killed at 11 points, and run in 40 MB. All that was compared agreed.
- 6,103 pairs of references from across Unicode, differing in case, composition or accents. All
  matched but `й` with `и`, which are different letters, and 65 pairs in old Greek spelling.
- Suspensions, corrections, payments, orders and cancellations racing with about 350 issues' freezes
  and as many supplements. Balances added up, no cancelled order was sent, and nobody was on a list
  whose time fell within their suspension.
- With 100,000 readers and 24 lists: a race for the last places, 40 searches or 16 reports at once,
  and reads, SIGTERM and a hang-up during a freeze. The slowest request that was timed took 11 s.
- Retries after a later change, a new token or a change of role; chunked and cut-off bodies; doubled
  headers; malformed token lists; and paging through waiting orders while cancelling them.
- A data file that can't grow, copies taken during writes, and data removed or replaced while in
  use. Writes got 507 or 503, apart from the one under "Small things", and all 22 copies opened.

### For the owner to decide
Each of these was seen. They're numbered on from the first review's.

8. **Should a change of name or address be recorded?** Ann, at `1 Elm`, buys 6. Before her first
   list, a clerk sends Bo's name and address to her id by mistake. Her six issues will now go to Bo,
   and no route shows her old details or that they changed. The log has the clerk and the id, but
   not what was there. NOTES.md says that a reader's details are never erased, which I took to be
   about deleting readers.
9. **Should an issue that was frozen as the wrong kind be mendable?** Issue 1 is frozen as a double
   by mistake, and the manager gives each reader one back. Someone who later buys 6 from issue 1 is
   still charged 2 for it, so each late copy needs a correction too.
10. **Should a correction take a reference, as a payment does?** Entering that same +1 twice for one
    reader, with the same note and no idempotency key, gives them both. The report reconciles.
11. **Should an order that was never paid for lapse?** Regular issues 1 and 2 are frozen. A reader
    with nothing left orders issue 1, and later buys 1 from issue 2. The reply shows an order for 2,
    but the supplement sends 1 and leaves them nothing for the issue that they paid for.
12. **Should an issue that's on order count against a payment?** This is NOTES.md's first open
    question, and it can cost a reader. A clerk orders regular issues 1 and 2 by hand, and then
    enters the purchase of 2 from issue 1. That also orders issue 3, a double that they didn't ask
    for. It's sent after their next renewal of 6, and leaves them 4.
13. **Should a second reader with the same details and reference get a warning?** Enter a new
    reader's form twice, each time with a purchase of 6 under `CHQ 7`. Both get 201, so one cheque
    buys 12, and the next list has that address twice. NOTES.md allows each half of this.

### Small things
- A read ignores a query parameter that it doesn't know. `GET /orders?issue=2` gives every issue's
  orders, and `GET /readers?suspended=true` gives every reader.
- A write ignores `If-Match` and `If-Unmodified-Since`. Rule 12 names only queries and fields.
- A search for `Bo Birch` misses a reader who was entered with two spaces between those words.
- `/healthz` gives 200 while writes fail because the data folder is gone or its file can't grow.
- When the data folder was swapped for a backup under the running server, one more payment got 201
  before the 503s began. It was saved in the folder that had been moved away. README.md says to take
  a backup, but not how to take or restore one.
