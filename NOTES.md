# Notes

## Rules that must always hold
"I" is any reader.

### Balances and payments
1. My balance is what I bought, less what was dispatched to me, plus corrections. It's never
   negative.
2. My payment raises my balance by its whole amount. An order charges and reserves nothing, whether
   a clerk or a payment made it. I'm charged only when a copy goes out.
3. A regular issue costs me one and a double costs me two, on its list or as a late copy. If I have
   only one left, I still get the double, and it costs me that one. A replacement is free.
4. I'm charged at most once for an issue, across its list and every supplement, however often a
   freeze is repeated.
5. A payment is refused if its reference matches an earlier one of mine, even if two clerks enter
   them at the same moment. References match if they differ only in case, accents, spaces and
   invisible characters, wherever those are.

### Lists and supplements
6. I'm suspended just when I have a suspension entry that no resumption has ended.
7. I'm on an issue's list just if I have issues left and I'm not suspended when it's frozen.
   Otherwise I keep my balance.
8. No list is frozen while an earlier issue is still waiting for its own. One issue is earlier than
   another if its date is, or if their dates are equal and its number is lower.
9. A supplement takes every waiting order that can go at its freeze, and the rest keep waiting.
   Nothing goes to me while I'm suspended. A replacement needs no balance. My late copies go
   earliest issue first, while I have issues left.
10. Supplements are numbered from 1 with no gaps, and none is empty. Each label in one answers one
    order, and no order is sent twice, or after it's cancelled.

### Orders
11. An order is for a frozen issue. It's for a late copy only if I wasn't sent that issue, on its
    list or in a supplement, and for a replacement only if I was.
12. I have at most one order waiting for an issue, and at most 10,000 orders wait in all.
13. My payment with a `start_issue` counts through the frozen issues that I wasn't sent, earliest
    first from that issue on. A regular issue counts one and a double two. The count stops as soon
    as it has reached or passed the number of issues in that payment, whatever my balance was. The
    payment orders a late copy of each counted issue that has none waiting, and orders nothing else.
    - A waiting copy counts only when the count reaches its issue. So with regular issues and a copy
      of 4 waiting, a payment of 2 from issue 1 orders both 1 and 2.
    - Each payment counts afresh, so one waiting copy may count against two payments. A second
      payment of 2 from issue 1 orders nothing while the copies of 1 and 2 are still waiting.

### Records
14. A frozen list or supplement has my name and address as they were at its freeze. It never
    changes, and nor does any entry. A mistake is put right by a new entry.
15. I'm never deleted, and every order, name and address that I've had stays on record. The record
    of a change of details is saved with that change, and is never edited.
16. An entry, a change of details, a freeze, an order or its cancellation says who made it, and
    when.
17. No name, address, title or reference is saved blank, and a correction gives a reason. Text is
    blank if it would print as nothing, as a zero-width space does.

### Requests
18. Only a clerk records readers, purchases, renewals and suspensions, and makes or cancels orders.
    Only the manager schedules issues, freezes lists and supplements, and enters corrections.
19. A freeze, an order, or a payment with its orders is recorded whole or not at all. One that's
    refused changes no balance, entry, order or list.
20. No route but `/healthz` goes ahead while ignoring a query parameter, and no write while ignoring
    a field. The request gets 400 and changes nothing, even if it's a freeze that's a repeat.

## Other rules

### Readers
- Two readers may share a name and an address.
- Any difference in a saved name or address is a change, even one of case or spacing. Adding a
  reader isn't one, and a change isn't an entry.
- A reader who already has a blank name or address stays on the lists until a clerk mends it.
- A search finds any part of a name. It ignores case, accents and any spaces around what was typed.
  In both, it drops invisible characters other than spaces, and then counts a run of spaces as one.
  Any Unicode white space is a space, but a zero-width space isn't. Names are shown as entered.

### Entries
- A renewal adds issues just as a purchase does, and needs no earlier purchase. Neither ends a
  suspension.
- A suspension runs from when it's recorded. So a reader who suspends after an early freeze is still
  sent that issue, and charged.
- Suspending a reader who is suspended, or resuming one who isn't, gets 409. So does a correction
  that would take the balance below zero.
- A correction doesn't stop a replacement, and a replacement doesn't stop a correction. That's for
  the staff to judge.
- A double that was sent for a reader's last issue counts as one dispatched. The other is never
  owed, even after a renewal.
- Only a purchase or a renewal takes a `reference` or a `start_issue`, and a null is the same as
  leaving one out. A reference is shown as it was sent.
- An earlier payment's clerk, age and size make no difference to whether a new one is a duplicate.
  Different readers may share a reference, and a payment without one is never a duplicate.
- A character is invisible in a reference or a search if it would count as blank by itself.
  Punctuation counts, so `CHQ-41` isn't `CHQ 41`.
- A payment's orders are made in its clerk's name, with an empty note. The payment is recorded even
  if it orders nothing.
- A `start_issue` gets 400 if no issue could have that number, and 404 if none has. Otherwise the
  payment gets 409 for the first of `duplicate_payment`, `not_frozen` and `too_many_orders` that
  applies.

### Issues
- An issue may be scheduled at, or moved to, any date, even one before a frozen issue's. Today's
  date plays no part.
- Until an issue is frozen it has no list, and asking for one gets 409. A list may be frozen empty.
- A freeze that's out of order gets 409 `out_of_order`, with the number of the earliest open issue.
  Repeating a freeze gets 200 whatever is open.

### Orders and supplements
- A reader may order while suspended, or with nothing left. A replacement may be ordered again once
  it's sent.
- An order for an unknown reader or issue gets 404, or 400 if no issue could have that number.
  Otherwise it gets 409 for the first of `not_frozen`, `already_sent`, `never_sent`,
  `already_ordered` and `too_many_orders` that applies.
- Any clerk may cancel a waiting order. Cancelling one that isn't waiting gets 409 `not_waiting`.
- A supplement's freeze that skips a number gets 409 `out_of_order`, with the next number, even if
  nothing could go. Otherwise, if nothing can go, it gets 409 `nothing_to_send`, and the number
  stays free. A number below 1 gets 404.
- Open issues don't hold up a supplement, and waiting orders don't hold up an issue.

### Limits
- There may be 100,000 readers, counting those who have lapsed. One more gets 409.
- One entry moves at most 10,000 issues. An issue's number is from 0 to 999,999,999.
- A name or a title is one line of up to 200 bytes, a reference is one of up to 100, and an address
  has up to 500. They can't have control characters other than an address's line feeds. A note has
  up to 1,000 bytes.
- Each CR LF in an address is saved as one line feed, and the 500 bytes are counted after that.
- The server won't start unless both lists of tokens are set, with no token in both. So someone who
  does both jobs has two tokens.
