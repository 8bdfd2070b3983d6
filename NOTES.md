# Notes

## Open questions about the spec
- **Who enters corrections?** The spec doesn't say. Only the manager does, since a correction
  changes a balance with no sale behind it.
- **May the manager do a clerk's work?** "A separate role" is read strictly, so no. Someone who does
  both jobs has two tokens. Both roles may read everything.
- **Does a suspension have dates?** It's taken to run from when a clerk records it until a clerk
  ends it. What counts is whether it's running when the list is frozen, and not the issue's date.
  So a reader who suspends after an early freeze is still sent that issue, and charged.
- **Must issues be frozen in order, or on their date?** The spec sets no order, so any scheduled
  issue may be frozen at any time. A mistyped number therefore charges everyone for a future issue,
  and can leave those with little left off the next one. A freeze has no trial run
  and can't be undone, so the cure is a correction for each reader. The alternative is to refuse a
  freeze while an earlier issue is open.
- **Should one payment be refused a second time?** An idempotency key is one person's, and lasts a
  day, so two clerks who enter the same cheque credit it twice, and the report still reconciles. The
  alternative is a payment reference that has to be unique.
- **May a reader's details ever be erased?** Frozen lists never change, so a name and an address on
  one are kept for good. A reader who was added by mistake also keeps one of the 100,000 places.
- **Should an address with Windows line endings be accepted?** It gets 400, since a carriage return
  is a control character. The alternative is to turn them into line feeds.

## Rules that must always hold
1. I'm on an issue's list if I have issues left and I'm not suspended when it's frozen, and
   otherwise I'm not, and keep my balance.
2. A regular issue costs me one and a double costs me two. If I have only one left, I still get the
   double, and it costs me that one.
3. I'm never charged twice for an issue, however often its freeze is repeated.
4. My balance is never negative.
5. My balance is what I bought, less what was dispatched to me, plus corrections.
6. A frozen list never changes, and nor does any entry. A mistake is put right by a new entry.
7. Only a clerk records readers, purchases, renewals and suspensions. Only the manager schedules
   issues, freezes lists and enters corrections.
8. I'm suspended just when I have a suspension entry that no resumption has ended.
9. I'm never deleted, so every entry and every line of a list is about a reader who can be looked up.
10. An entry or a freeze says who made it, and when.
11. No name, address or title is saved blank, and a correction gives a reason. Text is blank if it
    would print as nothing, as a zero-width space does.
12. A write never goes ahead while ignoring part of what I sent. A query parameter or an unknown
    field gets 400 and changes nothing, even on a freeze that's a repeat.

## Other rules
- A renewal adds issues just as a purchase does, and needs no earlier purchase. Neither ends a
  suspension.
- Suspending a reader who is suspended, or resuming one who isn't, gets 409.
- A correction gets 409 if it would take the balance below zero.
- A double that was sent for a reader's last issue counts as one dispatched. The other is never owed,
  even after a renewal.
- Until an issue is frozen it has no list, and asking for one gets 409. A list may be frozen empty.
- A reader who already has a blank name or address stays on the lists until a clerk mends it.
- Two readers may share a name and an address.
- A search finds any part of a name. It ignores case, accents and any spaces around what was typed.
- There may be 100,000 readers, counting those who have lapsed. One more gets 409.
- One entry moves at most 10,000 issues. An issue's number is from 0 to 999,999,999.
- A name or a title is one line of up to 200 bytes, and an address has up to 500. They can't have
  control characters other than an address's line feeds. A note has up to 1,000 bytes.
- The server won't start unless both lists of tokens are set, with no token in both.
