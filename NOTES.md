# Notes

## Open questions about the spec
- **Should a waiting copy count against two payments?** An order doesn't record which payment
  covered it. So a second payment of 2 from issue 1 orders nothing while the first one's copies of 1
  and 2 are waiting, but orders the next issues once they're sent. The balance rises in full either
  way.
- **Should a waiting copy count if the payment runs out before it?** Today it doesn't. With regular
  issues and a copy of 4 waiting, a payment of 2 from issue 1 orders both 1 and 2. Rule 24 could
  also be read as keeping one of the two for issue 4.

## Rules that must always hold
1. I'm on an issue's list if I have issues left and I'm not suspended when it's frozen, and
   otherwise I'm not, and keep my balance.
2. A regular issue costs me one and a double costs me two. If I have only one left, I still get the
   double, and it costs me that one.
3. I'm charged at most once for an issue, across its list and every supplement, however often a
   freeze is repeated. I'm never charged for a replacement.
4. My balance is never negative.
5. My balance is what I bought, less what was dispatched to me, plus corrections.
6. A frozen list or supplement never changes, and nor does any entry. A mistake is put right by a
   new entry.
7. Only a clerk records readers, purchases, renewals and suspensions, and makes or cancels orders.
   Only the manager schedules issues, freezes lists and supplements, and enters corrections.
8. I'm suspended just when I have a suspension entry that no resumption has ended.
9. I'm never deleted, so every entry, order and line of a list is about a reader who can be looked
   up.
10. An entry, a freeze, an order or its cancellation says who made it, and when.
11. No name, address, title or reference is saved blank, and a correction gives a reason. Text is
    blank if it would print as nothing, as a zero-width space does.
12. A write never goes ahead while ignoring part of what I sent. A query parameter or an unknown
    field gets 400 and changes nothing, even on a freeze that's a repeat.
13. No list is frozen while an earlier issue is still waiting for its own. One issue is earlier than
    another if its date is, or if their dates are equal and its number is lower.
14. I'm never credited twice under one payment reference, even if two clerks enter it at the same
    moment. References match if they differ only in case, accents, spaces and invisible characters,
    wherever those are. Entries that were recorded before they counted as a match stay as they are.
15. A refused freeze, payment or order changes no balance, entry, order or list.
16. An order is for a frozen issue. It's for a late copy only if I wasn't sent that issue, on its
    list or in a supplement, and for a replacement only if I was. Ordering charges and reserves
    nothing.
17. I have at most one order waiting for an issue, and at most 10,000 orders wait in all.
18. Every line of a supplement answers one order. No order is sent twice, or after it's cancelled,
    and every order stays on record.
19. A supplement takes every waiting order that can go at its freeze, with my name and address at
    that time. Nothing goes to me while I'm suspended. A replacement needs no balance.
20. A late copy needs issues left, and costs what it would on the issue's list. Mine are taken
    earliest issue first, while my balance lasts, and the rest keep waiting.
21. Supplements are numbered from 1 with no gaps, and none is empty.
22. My payment and the orders that it makes are recorded together, or not at all.
23. My balance rises by the whole payment, even if it makes orders. Nothing is charged until a copy
    goes out.
24. My payment orders no issue beyond those that it covers, counting my late copies that are already
    waiting from its start on.
25. Every name and address that I have stays on record. Each change is saved together with who made
    it and when, and is never edited or removed.
26. No read but `/healthz` answers while ignoring a query parameter that it doesn't know.

## Other rules
- The owner has decided that only the manager corrects, and that the manager does no clerk's work.
  Someone who does both jobs has two tokens.
- The owner has decided that a suspension runs from when it's recorded until a clerk ends it. So a
  reader who suspends after an early freeze is still sent that issue, and charged.
- The owner has decided that a reader's details are never erased.
- Any difference in a saved name or address is a change, even one of case or spacing. Adding a
  reader isn't one, and a change isn't an entry. Readers from before changes were kept start with
  none.
- The owner has decided that a correction doesn't stop a replacement, and a replacement doesn't stop
  a correction. That's for the staff to judge.
- A renewal adds issues just as a purchase does, and needs no earlier purchase. Neither ends a
  suspension.
- Suspending a reader who is suspended, or resuming one who isn't, gets 409.
- A correction gets 409 if it would take the balance below zero.
- A double that was sent for a reader's last issue counts as one dispatched. The other is never
  owed, even after a renewal.
- Until an issue is frozen it has no list, and asking for one gets 409. A list may be frozen empty.
- A freeze that's out of order gets 409 `out_of_order`, with the number of the earliest open issue.
  Repeating a freeze gets 200 whatever is open.
- An issue may be scheduled at, or moved to, any date, even one before a frozen issue's. Today's
  date plays no part, and lists that were once frozen out of order stay as they are.
- A payment whose reference matches an earlier one of that reader's gets 409 `duplicate_payment`,
  with the oldest such entry's id. Its clerk, age and size don't matter, and a correction doesn't
  free it. Different readers may share a reference, and a payment without one is never a duplicate.
- A character is invisible in a reference or a search if it would count as blank by itself.
  Punctuation counts, so `CHQ-41` isn't `CHQ 41`.
- Only a purchase or a renewal takes a reference. It follows the rules for a name, with at most 100
  bytes, and is shown as it was sent. A null is the same as leaving it out.
- A reader may order while suspended, or with nothing left. An order waits until it's sent or
  cancelled, and any clerk may cancel it. A replacement may be ordered again once it's sent.
- An order for an unknown reader or issue gets 404, or 400 if no issue could have that number.
  Otherwise it gets 409 for the first of `not_frozen`, `already_sent`, `never_sent`,
  `already_ordered` and `too_many_orders` that applies.
- A payment with a `start_issue` orders late copies of that issue and the frozen ones after it,
  earliest first, until they would use up the payment. A regular issue counts one and a double two,
  and a double is still ordered when only one is left. An earlier balance plays no part.
- An issue that's open, or that the reader was sent, doesn't count, even with a replacement waiting.
  One with a late copy waiting counts when the count reaches it, and gets no second order. `orders`
  has only the new ones, and the payment is recorded even if there are none.
- Its orders are ordinary ones, made by that clerk with an empty note. Only a purchase or a renewal
  takes a `start_issue`, and a null is the same as leaving it out.
- A `start_issue` gets 400 if no issue could have that number, and 404 if none has. Otherwise the
  payment gets 409 for the first of `duplicate_payment`, `not_frozen` and `too_many_orders` that
  applies.
- Cancelling an order that isn't waiting gets 409 `not_waiting`.
- A supplement's freeze that skips a number gets 409 `out_of_order`, with the next number, even if
  nothing could go. Otherwise, if nothing can go, it gets 409 `nothing_to_send`, and the number
  stays free. A number below 1 gets 404.
- Open issues don't hold up a supplement, and waiting orders don't hold up an issue. So a reader's
  last issue goes to whichever is frozen first.
- An issue's list, its summary and its line in the report cover only its own freeze.
- A reader who already has a blank name or address stays on the lists until a clerk mends it.
- Two readers may share a name and an address.
- A search finds any part of a name. It ignores case, accents and any spaces around what was typed.
  In both, it drops invisible characters other than spaces, and then counts a run of spaces as one.
  Any Unicode white space is a space, but a zero-width space isn't. Names are shown as entered.
- There may be 100,000 readers, counting those who have lapsed. One more gets 409.
- One entry moves at most 10,000 issues. An issue's number is from 0 to 999,999,999.
- A name or a title is one line of up to 200 bytes, and an address has up to 500. They can't have
  control characters other than an address's line feeds. A note has up to 1,000 bytes.
- Each CR LF in an address is saved as one line feed, and the 500 bytes are counted after that.
- The server won't start unless both lists of tokens are set, with no token in both.
