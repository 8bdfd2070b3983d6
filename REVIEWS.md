# Reviews

## 2027-01-06, at ba02fa7

**No bug found.** All of this was tried on the built server:
- 24,000 random steps against a separate model written from NOTES.md, with restarts, tied dates,
  doubles, moved issues and payments with a `start_issue`. Every list, order and balance agreed.
- Strangers and the wrong role on every route, clerks racing with one reference or one idempotency
  key, and kills during payments and a freeze. Nothing was lost, doubled or half saved.
- Odd JSON, numbers and dates, names and references in many scripts, and cursors from other lists.
- 100,000 readers with the longest text, 240 back issues and 10,000 waiting orders. The slowest
  request that was timed was a freeze, at 6 s.
- Data files cut short or missing, data reached through a link, a second server on the same data,
  and memory running out. It either refused, or had all the data.

### For the owner to decide
Each of these was seen, and none breaks a written rule. In 1 to 5, regular issues 1, 2 and 3 are
frozen, and the reader is new.

1. **Should reversing a payment warn of its orders?** Enter a purchase of 3 from issue 1 for the
   wrong reader, and correct it by -3. Its three orders keep waiting. When that reader later buys 6,
   the next supplement sends them three old issues that they never asked for, and leaves them 3. A
   clerk has to remember to cancel each order.
2. **Should a new issue wait for the back issues that were paid for?** A reader buys 3 from issue 1,
   and issue 4 is frozen before the supplement. They get 1, 2 and 4. The order for 3 waits with no
   end, and is sent and charged whenever they next renew.
3. **Should a payment need a reference?** Without one, two clerks who each enter the same purchase
   of 2 from issue 1 both get 201. The reader has 4, the second payment passes over 1 and 2 and
   orders 3 as well, and the report reconciles. `CHQ 9` and `CHQ-9` are also two payments.
4. **Should a correction free a reference?** After `CHQ 1` is entered and reversed, entering it
   again for that reader gets 409 `duplicate_payment`. It can go in only under another reference, or
   none.
5. **Should a freeze question a date that's far ahead?** Issue 4 was dated 2072 in place of 2027 and
   frozen, and then 5 and 6 were. Its date can't be mended, so from then on a purchase of 3 from
   issue 3 orders 3, 5 and 6, and a purchase of 6 from issue 4 orders only 4.
6. **Should a retry always get the payment's reply?** Once memory was about half full (22,000
   readers under `STET_MEMORY=100M`), retrying a payment that made 12 orders got 409 `already_done`,
   and not the first reply. It wasn't recorded twice, but a clerk may take the 409 for a refusal.
7. **Should a short token stop the server from starting?** With `CLERK_TOKENS=a:x` it logs a
   warning, and `Bearer x` can then list the readers.

### Small things
- With 9,840 orders waiting, a payment that needs 161 more rightly gets `too_many_orders`, but its
  message says "10,000 orders are already waiting."
- A `next` from `GET /readers` or one search, passed with another `?name=`, goes on from that reader
  and so can skip matches. Every other list's `next` got the first page again, as README.md says.
