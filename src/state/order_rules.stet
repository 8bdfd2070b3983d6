// The rules for orders, and for the supplements that send them.
part of state

inline fn guard_orders(before: State, after: State, edit tx: Tx) {
  orders = after.orders

  // An order changes just once, when it stops waiting.
  are_kept = orders.all_changes(before.orders, (_, was, now) => {
    order = now else return false
    placed = Order { ..order, cancelled: none, supplement: none }
    if was is none { order == placed } else { was == placed }
  })

  kept_orders = tx.keeps_rule("an order stays on record", are_kept)
  proved require kept_orders

  are_fitting = orders.all_changes(before.orders, (_, was, now) => {
    not (was is none and now is some(order) and not may_be_ordered(after, order))
  })

  kept_fitting = tx.keeps_rule("an order is for a copy that its reader may have", are_fitting)
  proved require kept_fitting

  wait_once = orders.all_changes(before.orders, (_, was, now) => {
    not (was is none
      and now is some(order)
      and orders.count_by(it => it.waiting, order.copy_key()) > 1)
  })

  kept_wait_once = tx.keeps_rule("one order waits for each copy", wait_once)
  proved require kept_wait_once

  // This is the owner's figure, and not the routes' `max_waiting`, so that the proof would notice a
  // slip in that constant.
  have_room = orders.all_changes(before.orders, (_, was, _) => {
    was is not none or orders.count_by(it => it.status, Status.waiting.name) <= 10_000
  })

  kept_room = tx.keeps_rule("at most 10,000 orders wait", have_room)
  proved require kept_room
}

fn may_be_ordered(state: State, order: Order) -> Bool {
  state.readers.has(order.reader_id)
    and state.is_frozen(order.issue)
    and state.was_sent(order.issue, order.reader_id) == (order.kind is :replacement)
}

inline fn guard_supplements(before: State, after: State, edit tx: Tx) {
  State { labels, orders, supplements, .. } = after

  are_in_turn = supplements.all_changes(before.supplements, (number, _, _) => {
    (number == 1 or (number > 1 and before.supplements.has(number - 1)))
      and after.supplement_size(number) > 0
  })

  kept_in_turn = tx.keeps_rule("supplements are in turn, and aren't empty", are_in_turn)
  proved require kept_in_turn

  // An order stops waiting just once, so no two labels can answer the same one.
  are_paired = labels.all_changes(before.labels, (key, _, now) => {
    key.1 == main_list or (now?.answers is some(answer) and sends_order(before, after, key, answer))
  })
    and orders.all_changes(before.orders, (id, _, now) => {
      order = now else return true
      supplement = order.supplement else return true
      key = (order.issue, Int(supplement), copy order.reader_id)
      not before.labels.has(key) and labels.get(key)?.answers?.order_id == id
    })

  kept_paired = tx.keeps_rule("each label of a supplement answers one order", are_paired)
  proved require kept_paired

  are_right = labels.all_changes(before.labels, (key, _, now) => {
    key.1 == main_list
      or (now is some(label) and is_right_supplement_label(before, after, key, label))
  })

  kept_right = tx.keeps_rule("a supplement's label has the right address and charge", are_right)
  proved require kept_right

  are_charged_once = labels.all_changes(
    before.labels,
    ((number, supplement, reader_id), _, now) => {
      supplement == main_list
        or now?.charged == 0
        or (not labels.has((number, main_list, reader_id))
          and labels.count_by(it => it.issue_and_reader, (number, reader_id)) == 1)
    },
  )

  // This is only guarded here, as its proof needs all the rows. That's `nobody_pays_twice`.
  tx.guard_rule("an issue is charged for once", are_charged_once)

  none_is_missed = supplements.all_changes(before.supplements, (_, _, _) => {
    after.waiting_orders().all(id => not (orders.get(id) is some(order) and could_go(after, order)))
  })

  kept_none_missed = tx.keeps_rule("a supplement takes every order that can go", none_is_missed)
  proved require kept_none_missed
}

// Whether this change takes the order from waiting to sent, in the label that has this key.
fn sends_order(before: State, after: State, key: LabelKey, answer: Answer) -> Bool {
  before.orders.get(answer.order_id)?.status() == :waiting
    and after.orders.get(answer.order_id) is some(order)
    and order.issue == key.0
    and order.supplement == key.1
    and order.reader_id == key.2
    and order.kind == answer.kind
}

// Like `expected_label`, this is apart from `Account.dispatch_order`.
pub fn is_right_supplement_label(before: State, after: State, key: LabelKey, label: Label) -> Bool {
  reader = before.readers.get(key.2) else return false
  issue = before.issues.get(key.0) else return false
  is_spent = after.readers.get(key.2) is some(now) and has_none_left(now)
  is_right_charge = match (label.answers?.kind, issue.kind) {
    (some(:replacement), _) => label.charged == 0
    (some(:late), :regular) => label.charged == 1
    (some(:late), :double) => label.charged == 2 or (label.charged == 1 and is_spent)
    (none, _) => false
  }

  is_right_charge
    and not reader.account.is_suspended
    and label.reader_id == key.2
    and label.name == reader.name
    and label.address == reader.address
}

pub fn could_go(state: State, order: Order) -> Bool {
  reader = state.readers.get(order.reader_id) else return false
  not reader.account.is_suspended and not (order.kind is :late and has_none_left(reader))
}

// Unlike `balance`, this can't overflow, so a loop's invariant can ask it of any reader.
fn has_none_left(reader: Reader) -> Bool {
  reader.account.corrected == reader.account.dispatched - reader.account.bought
}
