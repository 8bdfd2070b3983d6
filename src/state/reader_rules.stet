// The rules for readers, the record of their details, their entries and their totals.
part of state

inline fn guard_readers(before: State, after: State, edit tx: Tx) {
  readers = after.readers

  readers_stay = readers.all_changes(before.readers, (_, _, now) => now is not none)
  kept_readers = tx.keeps_rule("a reader is never deleted", readers_stay)
  proved require kept_readers

  tx.guard_rule(
    "a freeze has room for every reader",
    readers.size() <= max_readers,
    message: "The service holds at most 100,000 readers.",
  )
}

inline fn guard_changes(before: State, after: State, edit tx: Tx) {
  are_fixed = after.changes.all_old_rows(before.changes, _ => false)
  kept_fixed = tx.keeps_rule("a change of details stays on record", are_fixed)
  proved require kept_fixed

  are_recorded = after.readers.all_changes(before.readers, (id, was, now) => {
    if was is none or not details_differ(was, now) { return true }
    turn = before.changes.count_under(id)
    after.changes.has((id, turn)) and not before.changes.has((id, turn))
  })

  kept_recorded = tx.keeps_rule("each change of details is recorded", are_recorded)
  proved require kept_recorded

  are_true = after.changes.all_changes(before.changes, ((id, turn), _, now) => {
    turn == before.changes.count_under(id)
      and now is some(change)
      and is_true_change(before, after, id, change)
  })

  kept_true = tx.keeps_rule("a recorded change is one that was made", are_true)
  proved require kept_true
}

fn is_true_change(before: State, after: State, reader_id: Str, change: DetailsChange) -> Bool {
  was = before.readers.get(reader_id) else return false
  now = after.readers.get(reader_id) else return false
  details_differ(was, now)
    and change.old_name == was.name
    and change.old_address == was.address
    and change.name == now.name
    and change.address == now.address
}

// None stands for a reader who isn't there, so a new reader's details differ too. Only the rules
// ask this. The route that amends a reader makes its own comparison, so one slip can't change both.
fn details_differ(was: Reader?, now: Reader?) -> Bool {
  was?.name != now?.name or was?.address != now?.address
}

inline fn guard_entries(before: State, after: State, edit tx: Tx) {
  State { readers, entries, .. } = after

  entries_are_fixed = entries.all_old_rows(before.entries, _ => false)
  kept_entries_fixed = tx.keeps_rule("an entry never changes", entries_are_fixed)
  proved require kept_entries_fixed

  // `guard_totals` would miss an entry for nobody if another one canceled it out.
  has_reader = entries.all_new_values(before.entries, it => it.reader_id, id => readers.has(id))
  kept_has_reader = tx.keeps_rule("an entry is about a reader", has_reader)
  proved require kept_has_reader

  are_paid_once = entries.all_changes(before.entries, (_, _, now) => {
    not (now?.payment_key() is some(key) and entries.count_by(it => it.payment, key) > 1)
  })

  kept_paid_once = tx.keeps_rule("a payment is entered once", are_paid_once)
  proved require kept_paid_once
}

// Each figure in a reader's account is the total of the records behind it.
inline fn guard_totals(before: State, after: State, edit tx: Tx) {
  State { readers, entries, labels, .. } = after

  bought_adds_up = entries.totals_match(
    before.entries,
    key: entry => entry.reader_id,
    amount: entry => entry.event.bought(),
    totals: readers,
    totals_before: before.readers,
    total: reader => reader.account.bought,
  )
  kept_bought = tx.keeps_rule("issues bought add up", bought_adds_up)
  proved require kept_bought

  corrected_adds_up = entries.totals_match(
    before.entries,
    key: entry => entry.reader_id,
    amount: entry => entry.event.corrected(),
    totals: readers,
    totals_before: before.readers,
    total: reader => reader.account.corrected,
  )
  kept_corrected = tx.keeps_rule("corrections add up", corrected_adds_up)
  proved require kept_corrected

  dispatched_adds_up = labels.totals_match(
    before.labels,
    key: label => label.reader_id,
    amount: label => label.charged,
    totals: readers,
    totals_before: before.readers,
    total: reader => reader.account.dispatched,
  )
  kept_dispatched = tx.keeps_rule("issues dispatched add up", dispatched_adds_up)
  proved require kept_dispatched

  // Since the total is 0 or 1, a reader's suspensions and resumptions have to take turns.
  suspensions_add_up = entries.totals_match(
    before.entries,
    key: entry => entry.reader_id,
    amount: entry => entry.event.suspensions(),
    totals: readers,
    totals_before: before.readers,
    total: reader => if reader.account.is_suspended { 1 } else { 0 },
  )
  kept_suspensions = tx.keeps_rule("suspensions and resumptions add up", suspensions_add_up)
  proved require kept_suspensions
}
