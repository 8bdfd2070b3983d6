# Notes

## Open questions about the spec
- **Should references also match across inner spaces and invisible characters?** The name search
  doesn't ignore those, so `CHQ 41`, `CHQ41` and `CHQ 41` pasted with a zero-width space are three
  payments. The alternative is to drop them before comparing.

## Rules that must always hold
1. I'm on an issue's list if I have issues left and I'm not suspended when it's frozen, and
   otherwise I'm not, and keep my balance.
2. A regular issue costs me one and a double costs me two. If I have only one left, I still get the
   double, and it costs me that one.
3. I'm never charged twice for an issue, however often its freeze is repeated.
4. My balance is never negative.
5. My balance is what I bought, less what was dispatched to me, plus corrections.
6. A frozen list never changes, and nor does any entry. A mistake is put right by a new entry.
7. Only a clerk records readers, purchases, renewals and suspensions. Only the manager schedules
   issues, freezes lists and enters corrections.
8. I'm suspended just when I have a suspension entry that no resumption has ended.
9. I'm never deleted, so every entry and every line of a list is about a reader who can be looked up.
10. An entry or a freeze says who made it, and when.
11. No name, address, title or reference is saved blank, and a correction gives a reason. Text is
    blank if it would print as nothing, as a zero-width space does.
12. A write never goes ahead while ignoring part of what I sent. A query parameter or an unknown
    field gets 400 and changes nothing, even on a freeze that's a repeat.
13. No list is frozen while an earlier issue is still waiting for its own. One issue is earlier than
    another if its date is, or if their dates are equal and its number is lower.
14. I'm never credited twice under one payment reference, even if two clerks enter it at the same
    moment. References match if they differ only in what the name search ignores.
15. A refused freeze or payment changes no balance, entry or list.

## Other rules
- The owner has decided that only the manager corrects, and that the manager does no clerk's work.
  Someone who does both jobs has two tokens.
- The owner has decided that a suspension runs from when it's recorded until a clerk ends it. So a
  reader who suspends after an early freeze is still sent that issue, and charged.
- The owner has decided that a reader's details are never erased.
- A renewal adds issues just as a purchase does, and needs no earlier purchase. Neither ends a
  suspension.
- Suspending a reader who is suspended, or resuming one who isn't, gets 409.
- A correction gets 409 if it would take the balance below zero.
- A double that was sent for a reader's last issue counts as one dispatched. The other is never owed,
  even after a renewal.
- Until an issue is frozen it has no list, and asking for one gets 409. A list may be frozen empty.
- A freeze that's out of order gets 409 `out_of_order`, with the number of the earliest open issue.
  Repeating a freeze gets 200 whatever is open.
- An issue may be scheduled at, or moved to, any date, even one before a frozen issue's. Today's date
  plays no part, and lists that were once frozen out of order stay as they are.
- A payment whose reference matches an earlier one of that reader's gets 409 `duplicate_payment`,
  with that entry's id. Its clerk, age and size don't matter, and a correction doesn't free it.
  Different readers may share a reference, and a payment without one is never a duplicate.
- Only a purchase or a renewal takes a reference. It follows the rules for a name, with at most 100
  bytes, and is shown as it was sent. A null is the same as leaving it out.
- A reader who already has a blank name or address stays on the lists until a clerk mends it.
- Two readers may share a name and an address.
- A search finds any part of a name. It ignores case, accents and any spaces around what was typed.
- There may be 100,000 readers, counting those who have lapsed. One more gets 409.
- One entry moves at most 10,000 issues. An issue's number is from 0 to 999,999,999.
- A name or a title is one line of up to 200 bytes, and an address has up to 500. They can't have
  control characters other than an address's line feeds. A note has up to 1,000 bytes.
- Each CR LF in an address is saved as one line feed, and the 500 bytes are counted after that.
- The server won't start unless both lists of tokens are set, with no token in both.
