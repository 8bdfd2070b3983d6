// The rules that every change to the tables has to follow.
part of state

pub State is saved_state.Stored {
  // This runs after every change. If a rule is broken, nothing is saved. Each `proved require` also
  // has the prover show that no route can break its rule.
  fn rules(before: State, after: State, edit tx: Tx) {
    // A new table won't compile until it's listed here.
    State { readers: _, entries: _, issues: _, labels: _, orders: _, supplements: _, changes: _ } =
      after

    guard_readers(before, after, edit tx)
    guard_entries(before, after, edit tx)
    guard_totals(before, after, edit tx)
    guard_lists(before, after, edit tx)
    guard_orders(before, after, edit tx)
    guard_supplements(before, after, edit tx)
    guard_roles(before, after, edit tx)
    guard_stamps(before, after, edit tx)
    guard_wording(before, after, edit tx)
    guard_changes(before, after, edit tx)

    // The rules above only read what has changed. This says what they come to, over all the rows.
    if not tx.skips_proof {
      proved require if all_balances_right(before) { all_balances_right(after) }
      proved require if nobody_pays_twice(before) { nobody_pays_twice(after) }
    }
  }
}

inline fn guard_readers(before: State, after: State, edit tx: Tx) {
  readers = after.readers

  readers_stay = readers.all_changes(before.readers, (_, _, now) => now is not none)
  kept_readers = tx.keeps_rule("a reader is never deleted", readers_stay)
  proved require kept_readers

  tx.guard_rule(
    "a freeze has room for every reader",
    readers.size() <= max_readers,
    message: "The service holds at most 100,000 readers.",
  )
}

inline fn guard_entries(before: State, after: State, edit tx: Tx) {
  State { readers, entries, .. } = after

  entries_are_fixed = entries.all_old_rows(before.entries, _ => false)
  kept_entries_fixed = tx.keeps_rule("an entry never changes", entries_are_fixed)
  proved require kept_entries_fixed

  // `guard_totals` would miss an entry for nobody if another one canceled it out.
  has_reader = entries.all_new_values(before.entries, it => it.reader_id, id => readers.has(id))
  kept_has_reader = tx.keeps_rule("an entry is about a reader", has_reader)
  proved require kept_has_reader

  are_paid_once = entries.all_changes(before.entries, (_, _, now) => {
    not (now?.payment_key() is some(key) and entries.count_by(it => it.payment, key) > 1)
  })

  kept_paid_once = tx.keeps_rule("a payment is entered once", are_paid_once)
  proved require kept_paid_once
}

// Each figure in a reader's account is the total of the records behind it.
inline fn guard_totals(before: State, after: State, edit tx: Tx) {
  State { readers, entries, labels, .. } = after

  bought_adds_up = entries.totals_match(
    before.entries,
    key: entry => entry.reader_id,
    amount: entry => entry.event.bought(),
    totals: readers,
    totals_before: before.readers,
    total: reader => reader.account.bought,
  )
  kept_bought = tx.keeps_rule("issues bought add up", bought_adds_up)
  proved require kept_bought

  corrected_adds_up = entries.totals_match(
    before.entries,
    key: entry => entry.reader_id,
    amount: entry => entry.event.corrected(),
    totals: readers,
    totals_before: before.readers,
    total: reader => reader.account.corrected,
  )
  kept_corrected = tx.keeps_rule("corrections add up", corrected_adds_up)
  proved require kept_corrected

  dispatched_adds_up = labels.totals_match(
    before.labels,
    key: label => label.reader_id,
    amount: label => label.charged,
    totals: readers,
    totals_before: before.readers,
    total: reader => reader.account.dispatched,
  )
  kept_dispatched = tx.keeps_rule("issues dispatched add up", dispatched_adds_up)
  proved require kept_dispatched

  // Since the total is 0 or 1, a reader's suspensions and resumptions have to take turns.
  suspensions_add_up = entries.totals_match(
    before.entries,
    key: entry => entry.reader_id,
    amount: entry => entry.event.suspensions(),
    totals: readers,
    totals_before: before.readers,
    total: reader => if reader.account.is_suspended { 1 } else { 0 },
  )
  kept_suspensions = tx.keeps_rule("suspensions and resumptions add up", suspensions_add_up)
  proved require kept_suspensions
}

inline fn guard_lists(before: State, after: State, edit tx: Tx) {
  State { issues, labels, supplements, .. } = after

  // Labels are only ever added, and only by the change that freezes their issue or supplement.
  lists_are_fixed = issues.all_old_rows(before.issues, issue => issue.frozen is none)
    and supplements.all_old_rows(before.supplements, _ => false)
    and labels.all_changes(before.labels, ((number, supplement, _), was, _) => {
      was is none
        and if supplement == main_list {
          not before.is_frozen(number) and after.is_frozen(number)
        } else {
          not before.supplements.has(supplement) and supplements.has(supplement)
        }
    })

  kept_lists_fixed = tx.keeps_rule("a frozen list never changes", lists_are_fixed)
  proved require kept_lists_fixed

  labels_are_right = labels.all_changes(
    before.labels,
    ((number, supplement, reader_id), _, now) => {
      if supplement != main_list { return true }
      now is some(label)
        and issues.get(number) is some(issue)
        and before.readers.get(reader_id) is some(reader)
        and is_owed(reader)
        and label == expected_label(reader_id, reader, issue.kind)
    },
  )

  kept_labels_right = tx.keeps_rule("a label is for a reader who is owed it", labels_are_right)
  proved require kept_labels_right

  nobody_is_missed = issues.all_changes(before.issues, (number, _, _) => {
    not after.is_frozen(number) or lists_everyone_owed(before, after, number)
  })

  kept_nobody_missed = tx.keeps_rule("a list has everyone who is owed it", nobody_is_missed)
  proved require kept_nobody_missed

  // This only binds a freeze. Afterwards, an open issue may be given an earlier date.
  are_in_order = issues.all_changes(before.issues, (number, _, now) => {
    not (now is some(issue) and issue.frozen is not none and jumps_the_queue(after, number, issue))
  })

  kept_in_order = tx.keeps_rule("issues are frozen in order", are_in_order)
  proved require kept_in_order
}

// The rules state who gets an issue, and at what charge, apart from `Account.dispatch`, so that one
// slip can't change both.
pub fn is_owed(reader: Reader) -> Bool {
  reader.account.balance() > 0 and not reader.account.is_suspended
}

fn expected_label(reader_id: Str, reader: Reader, kind: IssueKind) -> Label {
  charged: Charge = if kind is :double and reader.account.balance() >= 2 { 2 } else { 1 }
  Label { reader_id, name: reader.name, address: reader.address, charged }
}

fn lists_everyone_owed(before: State, after: State, number: Int) -> Bool {
  before.readers.all().keys().all(id => {
    not (before.readers.get(id) is some(reader) and is_owed(reader))
      or after.labels.has((number, main_list, id))
  })
}

// Whether an issue that's earlier than this one is still waiting for its list.
fn jumps_the_queue(state: State, number: Int, issue: Issue) -> Bool {
  state.issues.all().keys().any(other_number => {
    state.issues.get(other_number) is some(other)
      and other.frozen is none
      and (other.date < issue.date or (other.date == issue.date and other_number < number))
  })
}

inline fn guard_orders(before: State, after: State, edit tx: Tx) {
  orders = after.orders

  // An order changes just once, when it stops waiting.
  are_kept = orders.all_changes(before.orders, (_, was, now) => {
    order = now else return false
    placed = Order { ..order, cancelled: none, supplement: none }
    if was is none { order == placed } else { was == placed }
  })

  kept_orders = tx.keeps_rule("an order stays on record", are_kept)
  proved require kept_orders

  are_fitting = orders.all_changes(before.orders, (_, was, now) => {
    not (was is none and now is some(order) and not may_be_ordered(after, order))
  })

  kept_fitting = tx.keeps_rule("an order is for a copy that its reader may have", are_fitting)
  proved require kept_fitting

  wait_once = orders.all_changes(before.orders, (_, was, now) => {
    not (was is none
      and now is some(order)
      and orders.count_by(it => it.waiting, order.copy_key()) > 1)
  })

  kept_wait_once = tx.keeps_rule("one order waits for each copy", wait_once)
  proved require kept_wait_once

  // This is the owner's figure, and not the routes' `max_waiting`, so that the proof would notice a
  // slip in that constant.
  have_room = orders.all_changes(before.orders, (_, was, _) => {
    was is not none or orders.count_by(it => it.status, Status.waiting.name) <= 10_000
  })

  kept_room = tx.keeps_rule("at most 10,000 orders wait", have_room)
  proved require kept_room
}

fn may_be_ordered(state: State, order: Order) -> Bool {
  state.readers.has(order.reader_id)
    and state.is_frozen(order.issue)
    and state.was_sent(order.issue, order.reader_id) == (order.kind is :replacement)
}

inline fn guard_supplements(before: State, after: State, edit tx: Tx) {
  State { labels, orders, supplements, .. } = after

  are_in_turn = supplements.all_changes(before.supplements, (number, _, _) => {
    (number == 1 or (number > 1 and before.supplements.has(number - 1)))
      and after.copies_in(number) > 0
  })

  kept_in_turn = tx.keeps_rule("supplements are in turn, and aren't empty", are_in_turn)
  proved require kept_in_turn

  // An order stops waiting just once, so no two lines can answer the same one.
  are_paired = labels.all_changes(before.labels, (key, _, now) => {
    key.1 == main_list or (now?.answers is some(answer) and sends_order(before, after, key, answer))
  })
    and orders.all_changes(before.orders, (id, _, now) => {
      order = now else return true
      supplement = order.supplement else return true
      key = (order.issue, Int(supplement), copy order.reader_id)
      not before.labels.has(key) and labels.get(key)?.answers?.order_id == id
    })

  kept_paired = tx.keeps_rule("each line of a supplement answers one order", are_paired)
  proved require kept_paired

  are_right = labels.all_changes(before.labels, (key, _, now) => {
    key.1 == main_list or (now is some(label) and is_right_extra(before, after, key, label))
  })

  kept_right = tx.keeps_rule("a supplement's line has the right address and charge", are_right)
  proved require kept_right

  are_charged_once = labels.all_changes(
    before.labels,
    ((number, supplement, reader_id), _, now) => {
      supplement == main_list
        or now?.charged == 0
        or (not labels.has((number, main_list, reader_id))
          and labels.count_by(it => it.extra, (number, reader_id)) == 1)
    },
  )

  // This is only guarded here, as its proof needs all the rows. That's `nobody_pays_twice`.
  tx.guard_rule("an issue is charged for once", are_charged_once)

  none_is_missed = supplements.all_changes(before.supplements, (_, _, _) => {
    after.waiting_orders().all(id => not (orders.get(id) is some(order) and could_go(after, order)))
  })

  kept_none_missed = tx.keeps_rule("a supplement takes every order that can go", none_is_missed)
  proved require kept_none_missed
}

// Whether this change takes the order from waiting to sent, in the line that has this key.
fn sends_order(before: State, after: State, key: LabelKey, answer: Answer) -> Bool {
  before.orders.get(answer.order_id)?.status() == :waiting
    and after.orders.get(answer.order_id) is some(order)
    and order.issue == key.0
    and order.supplement == key.1
    and order.reader_id == key.2
    and order.kind == answer.kind
}

// Like `expected_label`, this is apart from `Account.dispatch_order`.
pub fn is_right_extra(before: State, after: State, key: LabelKey, label: Label) -> Bool {
  reader = before.readers.get(key.2) else return false
  issue = before.issues.get(key.0) else return false
  is_spent = after.readers.get(key.2) is some(now) and has_none_left(now)
  is_right_charge = match (label.answers?.kind, issue.kind) {
    (some(:replacement), _) => label.charged == 0
    (some(:late), :regular) => label.charged == 1
    (some(:late), :double) => label.charged == 2 or (label.charged == 1 and is_spent)
    (none, _) => false
  }

  is_right_charge
    and not reader.account.is_suspended
    and label.reader_id == key.2
    and label.name == reader.name
    and label.address == reader.address
}

pub fn could_go(state: State, order: Order) -> Bool {
  reader = state.readers.get(order.reader_id) else return false
  not reader.account.is_suspended and not (order.kind is :late and has_none_left(reader))
}

// Unlike `balance`, this can't overflow, so a loop's invariant can ask it of any reader.
fn has_none_left(reader: Reader) -> Bool {
  reader.account.corrected == reader.account.dispatched - reader.account.bought
}

// Each route has already refused the wrong role. One that forgets to can't prove these rules.
inline fn guard_roles(before: State, after: State, edit tx: Tx) {
  role = tx.role
  same_details =
    after.readers.all_changes(before.readers, (_, was, now) => not details_differ(was, now))
  details_by_clerk = role == clerk_role or same_details
  kept_details = tx.keeps_rule("only a clerk keeps a reader's details", details_by_clerk)
  proved require kept_details

  by_own_role = after.entries.all_new_values(
    before.entries,
    entry => entry.event,
    event => role == access.role_that_records(event),
  )
  kept_own_role = tx.keeps_rule("each entry is made by its own role", by_own_role)
  proved require kept_own_role

  same_issues = after.issues.all_changes(before.issues, (_, _, _) => false)
  issues_by_manager = role == manager_role or same_issues
  kept_schedule = tx.keeps_rule("only the manager keeps the schedule", issues_by_manager)
  proved require kept_schedule

  orders_by_own_role = after.orders.all_changes(before.orders, (_, _, now) => {
    now?.supplement is not none or role == clerk_role
  })

  kept_ordering = tx.keeps_rule("only a clerk makes or cancels an order", orders_by_own_role)
  proved require kept_ordering

  same_supplements = after.supplements.all_changes(before.supplements, (_, _, _) => false)
  supplements_by_manager = role == manager_role or same_supplements
  kept_supplements = tx.keeps_rule("only the manager freezes a supplement", supplements_by_manager)
  proved require kept_supplements
}

// This doesn't call `Stamp.of`, as the routes do, so that one slip can't change both.
inline fn guard_stamps(before: State, after: State, edit tx: Tx) {
  truth = Stamp { by: tx.user_id, at: tx.now }
  are_true = after.entries.all_new_values(before.entries, it => it.made, made => made == truth)
    and after.issues.all_changes(before.issues, (_, _, now) => (now?.frozen else truth) == truth)
    and after.orders.all_new_values(before.orders, it => it.made, made => made == truth)
    and after.changes.all_new_values(before.changes, it => it.made, made => made == truth)
    and after.supplements.all_new_values(before.supplements, it => it.frozen, it => it == truth)
    and after.orders.all_new_values(
      before.orders,
      it => it.cancelled,
      it => (it else truth) == truth,
    )

  kept_stamps = tx.keeps_rule("a record says who made it, and when", are_true)
  proved require kept_stamps
}

// These only ask it of new text, so a row that's already blank can still be charged or mended.
inline fn guard_wording(before: State, after: State, edit tx: Tx) {
  are_visible = after.readers.all_new_values(before.readers, it => it.name, it => is_visible(it))
    and after.readers.all_new_values(before.readers, it => it.address, it => is_visible(it))
    and after.issues.all_new_values(before.issues, it => it.title, it => is_visible(it))

  kept_visible = tx.keeps_rule("a name, an address or a title isn't blank", are_visible)
  proved require kept_visible

  have_reasons = after.entries.all_changes(before.entries, (_, _, now) => {
    not (now is some(entry) and entry.event is :correction(_) and not is_visible(entry.note))
  })

  kept_reasons = tx.keeps_rule("a correction gives a reason", have_reasons)
  proved require kept_reasons

  references_fit = after.entries.all_changes(before.entries, (_, _, now) => {
    entry = now else return true
    reference = entry.reference else return true
    is_visible(reference) and entry.event is :purchase(_) | :renewal(_)
  })

  kept_references = tx.keeps_rule("a reference is a payment's, and isn't blank", references_fit)
  proved require kept_references
}

inline fn guard_changes(before: State, after: State, edit tx: Tx) {
  are_fixed = after.changes.all_old_rows(before.changes, _ => false)
  kept_fixed = tx.keeps_rule("a change of details stays on record", are_fixed)
  proved require kept_fixed

  are_recorded = after.readers.all_changes(before.readers, (id, was, now) => {
    if was is none or not details_differ(was, now) { return true }
    turn = before.changes.count_under(id)
    after.changes.has((id, turn)) and not before.changes.has((id, turn))
  })

  kept_recorded = tx.keeps_rule("each change of details is recorded", are_recorded)
  proved require kept_recorded

  are_true = after.changes.all_changes(before.changes, ((id, turn), _, now) => {
    turn == before.changes.count_under(id)
      and now is some(change)
      and is_true_change(before, after, id, change)
  })

  kept_true = tx.keeps_rule("a recorded change is one that was made", are_true)
  proved require kept_true
}

fn is_true_change(before: State, after: State, reader_id: Str, change: Change) -> Bool {
  was = before.readers.get(reader_id) else return false
  now = after.readers.get(reader_id) else return false
  details_differ(was, now)
    and change.old_name == was.name
    and change.old_address == was.address
    and change.name == now.name
    and change.address == now.address
}

// None stands for a reader who isn't there, so a new reader's details differ too. Only the rules
// ask this. The route that amends a reader makes its own comparison, so one slip can't change both.
fn details_differ(was: Reader?, now: Reader?) -> Bool {
  was?.name != now?.name or was?.address != now?.address
}
