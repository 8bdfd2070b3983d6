// These tests break each rule in `State.rules` on purpose. The routes never do, so nothing else
// would notice if a rule were weakened or removed.

const stamp = Stamp { by: "cleo", at: Moment.epoch() }

// Ann has bought three issues, and issue 1 is a double.
fn sample() -> State {
  var state = State {}
  ann = Reader { name: "Ann", address: "1 Elm St", account: Account { bought: 3 } }
  state.readers.insert("ann", ann)
  state.entries.insert("first", entry(:purchase(3)))
  date = time.Date.of(2027, 4, 1) else panic("that's a date")
  state.issues.insert(1, Issue { title: "Spring", date, kind: :double })
  state
}

fn newcomer() -> Reader { Reader { name: "Bo", address: "2 Oak St" } }

fn entry(event: Event) -> Entry {
  Entry { reader_id: "ann", event, note: "by phone", made: stamp }
}

// Returns the first rule that this edit of the sample breaks, or "" if it breaks none.
fn broken_by(role: Int, make_edit: fn(edit State)) -> Text {
  broken_from(sample(), role, make_edit)
}

fn broken_from(before: State, role: Int, make_edit: fn(edit State)) -> Text {
  var after = copy before, tx = saved_state.fake_tx("cleo", Moment.epoch(), role)
  make_edit(edit after)
  saved_state.run_rules(before, after, edit tx)
  if tx.broken_rule is some(broken) { "{broken.text()}" } else { "" }
}

fn State.edit_ann(edit self, change: fn(edit Reader)) { expect @readers.update("ann", change) }

fn State.enter(edit self, event: Event) {
  @entries.insert("second", entry(event))
  @edit_ann(ann => ann.account.apply(event))
}

fn label(charged: Charge) -> Label {
  Label { reader_id: "ann", name: "Ann", address: "1 Elm St", charged }
}

fn State.mark_frozen(edit self) { expect @issues.update(1, issue => issue.frozen = stamp) }

// Freezes issue 1 with this as Ann's label.
fn State.send(edit self, sent: Label) {
  @mark_frozen()
  @labels.insert((1, main_list, "ann"), sent)
  @edit_ann(ann => ann.account.dispatched += sent.charged)
}

test "what a reader has bought is the sum of their purchases and renewals" {
  rule = "issues bought add up"
  expect broken_by(clerk_role, state => state.enter(:renewal(2))) == ""
  expect broken_by(clerk_role, state => state.edit_ann(ann => ann.account.bought += 1)) == rule
  expect broken_by(clerk_role, state => state.entries.insert("x", entry(:purchase(1)))) == rule
}

test "a reader's corrections are the sum of their entries" {
  expect broken_by(manager_role, state => state.enter(:correction(-3))) == ""
  expect broken_by(manager_role, state => state.edit_ann(ann => ann.account.corrected = 1))
    == "corrections add up"
}

test "what a reader is charged is the sum of their labels" {
  rule = "issues dispatched add up"
  expect broken_by(manager_role, state => state.send(label(2))) == ""
  expect broken_by(manager_role, state => state.edit_ann(ann => ann.account.dispatched = 1)) == rule
}

test "a frozen list never changes" {
  rule = "a frozen list never changes"
  var frozen = sample()
  frozen.send(label(2))
  moved = Label { ..label(2), address: "2 Oak St" }
  expect broken_from(frozen, manager_role, state => state.labels.put((1, main_list, "ann"), moved))
    == rule
  expect broken_from(frozen, manager_role, state => state.issues.remove(1)) == rule

  var frozen_empty = sample()
  frozen_empty.mark_frozen()
  expect broken_from(frozen_empty, manager_role, state => state.send(label(2))) == rule
}

test "a label is for a reader who is owed it" {
  rule = "a label is for a reader who is owed it"
  expect broken_by(manager_role, state => state.send(label(1))) == rule
  expect broken_by(manager_role, state => state.send(Label { ..label(2), address: "2 Oak St" }))
    == rule

  var suspended = sample()
  suspended.enter(:suspension)
  expect broken_from(suspended, manager_role, state => state.send(label(2))) == rule
  expect broken_from(suspended, manager_role, state => state.mark_frozen()) == ""
}

test "a list has everyone who is owed it" {
  expect broken_by(manager_role, state => state.mark_frozen())
    == "a list has everyone who is owed it"
}

test "issues are frozen in order, by date and then by number" {
  (number, day, is_earlier) = each((0, 1, true), (2, 1, false), (2, 0, true), (0, 2, false))
  is_open = each(true, false)
  var before = sample()
  date = before.issue(1).date.plus_days(day - 1) else panic("that's a date")
  other = Issue { title: "Other", date, kind: :regular, frozen: if is_open { none } else { stamp } }
  before.issues.insert(number, other)

  expect broken_from(before, manager_role, state => state.send(label(2)))
    == if is_earlier and is_open { "issues are frozen in order" } else { "" }
}

test "an entry never changes" {
  rule = "an entry never changes"
  expect broken_by(clerk_role, state => state.entries.remove("first")) == rule
  expect broken_by(clerk_role, state => state.entries.put("first", entry(:renewal(3)))) == rule
}

test "a reader is never deleted, even one who has no records" {
  var before = sample()
  before.readers.insert("bo", newcomer())
  expect broken_from(before, clerk_role, state => state.readers.remove(each("ann", "bo")))
    == "a reader is never deleted"
}

test "there's room for 100,000 readers, and no more" {
  set_time_limit(120s)
  var state = sample()
  while state.readers.size() < 99_999 { state.readers.insert("{state.readers.size()}", newcomer()) }
  expect broken_from(state, clerk_role, after => after.readers.insert("last", newcomer())) == ""

  state.readers.insert("last", newcomer())
  expect broken_from(state, clerk_role, after => after.enter(:renewal(1))) == ""
  expect broken_from(state, clerk_role, after => after.readers.insert("extra", newcomer()))
    == "The service holds at most 100,000 readers."
}

test "an entry is about a reader" {
  broken = broken_by(manager_role, state => {
    state.entries.insert("up", Entry { ..entry(:correction(1)), reader_id: "nobody" })
    state.entries.insert("down", Entry { ..entry(:correction(-1)), reader_id: "nobody" })
  })

  expect broken == "an entry is about a reader"
}

const events: List<Event> = [:purchase(1), :renewal(1), :suspension, :resumption, :correction(1)]

test "only a suspension entry begins a suspension, only a resumption ends one, and each must" {
  (was, is_now) = (each(false, true), each(false, true))
  event = if each(false, true) { some(events[each(0..events.size)]) } else { none }
  var before = sample()
  if was { before.enter(:suspension) }

  role = if event is some(:correction(_)) { manager_role } else { clerk_role }
  broken = broken_from(before, role, state => {
    state.edit_ann(ann => ann.account.is_suspended = is_now)
    if event is some(made) {
      state.entries.insert("third", entry(made))
      state.edit_ann(ann => ann.account.bought += made.bought())
      state.edit_ann(ann => ann.account.corrected += made.corrected())
    }
  })

  is_allowed = match event {
    some(:suspension) => not was and is_now
    some(:resumption) => was and not is_now
    else => was == is_now
  }

  expect broken == if is_allowed { "" } else { "suspensions and resumptions add up" }
}

test "one reader's entry doesn't suspend another" {
  broken = broken_by(clerk_role, state => {
    state.entries.insert("second", entry(:suspension))
    state.readers.insert("bo", Reader { ..newcomer(), account: Account { is_suspended: true } })
  })

  expect broken == "suspensions and resumptions add up"
}

test "a record says who made it, and when" {
  rule = "a record says who made it, and when"
  forged = each(Stamp { ..stamp, by: "carl" }, Stamp { ..stamp, at: Moment.epoch() + 1s })
  by_entry = broken_by(clerk_role, state => {
    state.enter(:renewal(1))
    expect state.entries.update("second", second => second.made = forged)
  })

  by_freeze = broken_by(manager_role, state => {
    state.send(label(2))
    expect state.issues.update(1, issue => issue.frozen = forged)
  })

  expect by_entry == rule and by_freeze == rule
}

const blank = "\u{200b}"

test "a name, an address or a title isn't blank" {
  rule = "a name, an address or a title isn't blank"
  unnamed = Reader { ..newcomer(), name: blank }
  expect broken_by(clerk_role, state => state.readers.insert("bo", unnamed)) == rule
  expect broken_by(clerk_role, state => state.edit_ann(ann => ann.address = blank)) == rule
  expect broken_by(manager_role, state => _ = state.issues.update(1, it => it.title = blank))
    == rule
}

test "an address that's already blank doesn't hold up a freeze, or its own repair" {
  var before = sample()
  before.edit_ann(ann => ann.address = blank)
  sent = Label { ..label(2), address: blank }
  expect broken_from(before, manager_role, state => state.send(sent)) == ""
  expect broken_from(before, clerk_role, state => state.amend_ann("Ann", "2 Oak St")) == ""
}

test "a correction gives a reason, though a sale needn't" {
  (role, event, rule) = each(
    (manager_role, Event.correction(1), "a correction gives a reason"),
    (clerk_role, Event.renewal(1), ""),
  )
  broken = broken_by(role, state => {
    state.enter(event)
    expect state.entries.update("second", second => second.note = each("", blank))
  })

  expect broken == rule
}

test "a reference is a payment's, and isn't blank" {
  (event, is_blank) = (events[each(0..events.size)], each(false, true))
  var before = sample()
  if event is :resumption { before.enter(:suspension) }

  broken = broken_from(before, access.role_that_records(event), state => {
    reference: Reference = if is_blank { blank } else { "CHQ 41" }
    state.entries.insert("third", Entry { ..entry(event), reference })
    state.edit_ann(ann => ann.account.apply(event))
  })

  is_allowed = event.bought() > 0 and not is_blank
  expect broken == if is_allowed { "" } else { "a reference is a payment's, and isn't blank" }
}

fn State.pay(edit self, id: Str, reader_id: Str, reference: Reference) {
  @entries.insert(id, Entry { ..entry(:renewal(1)), reader_id, reference })
  expect @readers.update(reader_id, reader => reader.account.bought += 1)
}

test "a payment is entered once" {
  rule = "a payment is entered once"
  var before = sample()
  before.readers.insert("bo", newcomer())
  before.pay("second", "ann", "CHQ 41")
  expect broken_from(before, clerk_role, state => state.pay("third", "ann", " chq 41")) == rule
  expect broken_from(before, clerk_role, state => state.pay("third", "ann", "CHQ 42")) == ""
  expect broken_from(before, clerk_role, state => state.pay("third", "bo", "CHQ 41")) == ""
  expect broken_by(clerk_role, state => for id in ["a", "b"] { state.pay(id, "ann", "X") }) == rule
}

test "old entries that now match each other stay, and hold up nothing but a third" {
  var before = sample()
  before.pay("old 1", "ann", "CHQ 41")
  before.pay("old 2", "ann", "CHQ41")
  expect broken_from(before, clerk_role, state => state.pay("third", "ann", "CHQ 42")) == ""
  expect broken_from(before, manager_role, state => state.send(label(2))) == ""
  expect broken_from(before, clerk_role, state => state.pay("third", "ann", "C HQ41"))
    == "a payment is entered once"
  expect before.earlier_payment(Entry { ..entry(:renewal(1)), reference: "CHQ41" }) == "old 1"
}

test "the manager can't do a clerk's work" {
  expect broken_by(manager_role, state => state.edit_ann(ann => ann.address = "2 Oak St"))
    == "only a clerk keeps a reader's details"
  expect broken_by(manager_role, state => state.enter(:purchase(1)))
    == "each entry is made by its own role"
}

test "a change with neither role can't do anyone's work" {
  role = each(0, 3)
  expect broken_by(role, state => state.readers.insert("bo", newcomer()))
    == "only a clerk keeps a reader's details"
  expect broken_by(role, state => state.enter(each(Event.purchase(1), :suspension, :correction(1))))
    == "each entry is made by its own role"
  expect broken_by(role, state => state.send(label(2))) == "only the manager keeps the schedule"
}

test "a clerk can't do the manager's work" {
  expect broken_by(manager_role, state => state.issues.remove(1)) == ""
  expect broken_by(clerk_role, state => state.issues.remove(1))
    == "only the manager keeps the schedule"
  expect broken_by(clerk_role, state => state.enter(:correction(1)))
    == "each entry is made by its own role"
}

fn order(kind: OrderKind) -> Order {
  Order { reader_id: "ann", issue: 1, kind, note: "", made: stamp }
}

// The sample once issue 1 is frozen, with Ann on its list or not.
fn after_issue(was_sent: Bool) -> State {
  var state = sample()
  if was_sent { state.send(label(2)) } else { state.mark_frozen() }
  state
}

fn broken_by_order(before: State, placed: Order) -> Text {
  broken_from(before, clerk_role, state => state.orders.insert("new", placed))
}

test "an order is for a copy that its reader may have" {
  rule = "an order is for a copy that its reader may have"
  expect broken_by_order(after_issue(was_sent: false), order(:late)) == ""
  expect broken_by_order(after_issue(was_sent: true), order(:replacement)) == ""
  expect broken_by_order(after_issue(was_sent: true), order(:late)) == rule
  expect broken_by_order(after_issue(was_sent: false), order(:replacement)) == rule
  expect broken_by_order(sample(), order(:late)) == rule
  expect broken_by_order(after_issue(was_sent: false), Order { ..order(:late), reader_id: "bo" })
    == rule
}

// Ann missed issue 1, and her order for it is waiting.
fn with_late_order() -> State {
  var state = after_issue(was_sent: false)
  state.orders.insert("order", order(:late))
  state
}

test "one order waits for each copy" {
  expect broken_by_order(with_late_order(), order(:late)) == "one order waits for each copy"
}

test "at most 10,000 orders wait" {
  var before = after_issue(was_sent: false)
  for n in 0..9_999 {
    before.orders.insert("{n}", Order { ..order(:late), reader_id: "{n}" })
  }

  expect broken_by_order(before, order(:late)) == ""

  before.orders.insert("last", Order { ..order(:late), reader_id: "last" })
  expect broken_by_order(before, order(:late)) == "at most 10,000 orders wait"
}

test "an order stays on record" {
  (before, rule) = (with_late_order(), "an order stays on record")
  expect broken_from(before, clerk_role, state => state.orders.remove("order")) == rule
  expect broken_from(before, clerk_role, state => state.orders.put("order", order(:replacement)))
    == rule
}

fn State.cancel_order(edit self, by: Stamp = stamp) {
  expect @orders.update("order", it => it.cancelled = by)
}

test "an order starts out waiting, and a cancellation is final" {
  rule = "an order stays on record"
  expect broken_by_order(after_issue(was_sent: false), Order { ..order(:late), cancelled: stamp })
    == rule
  var before = with_late_order()
  expect broken_from(before, clerk_role, state => state.cancel_order()) == ""

  before.cancel_order()
  expect broken_from(before, clerk_role, state => state.orders.put("order", order(:late))) == rule
}

test "only a clerk makes or cancels an order, and in their own name" {
  (role, rule) = (each(0, manager_role), "only a clerk makes or cancels an order")
  before = after_issue(was_sent: false)
  expect broken_from(before, role, state => state.orders.insert("new", order(:late))) == rule
  expect broken_from(with_late_order(), role, state => state.cancel_order()) == rule

  forged = Stamp { ..stamp, by: "carl" }
  expect broken_by_order(before, Order { ..order(:late), made: forged })
    == "a record says who made it, and when"
  expect broken_from(with_late_order(), clerk_role, state => state.cancel_order(forged))
    == "a record says who made it, and when"
}

fn label_for_order(kind: OrderKind, charged: Charge) -> Label {
  Label { ..label(1), charged, answers: Answer { order_id: "order", kind } }
}

fn State.add_supplement(edit self, number: Int = 1) {
  @supplements.insert(number, Supplement { frozen: stamp })
}

// Freezes a supplement with this as the label for Ann's order.
fn State.send_order(edit self, sent: Label, number: SupplementNumber = 1) {
  @add_supplement(number)
  @labels.insert((1, number, "ann"), sent)
  @edit_ann(ann => ann.account.dispatched += sent.charged)
  expect @orders.update("order", it => it.supplement = number)
}

fn broken_by_label(before: State, sent: Label) -> Text {
  broken_from(before, manager_role, state => state.send_order(sent))
}

// Ann was sent issue 1, has one issue left, and has this kind of order waiting.
fn with_second_order(kind: OrderKind) -> State {
  var state = after_issue(was_sent: true)
  state.orders.insert("order", order(kind))
  state
}

test "supplements are in turn, and aren't empty" {
  (before, rule) = (with_late_order(), "supplements are in turn, and aren't empty")
  expect broken_by_label(before, label_for_order(:late, 2)) == ""
  expect broken_from(before, manager_role, state => state.send_order(label_for_order(:late, 2), 2))
    == rule
  expect broken_from(sample(), manager_role, state => state.add_supplement()) == rule
}

test "a frozen supplement never changes" {
  rule = "a frozen list never changes"
  var before = with_late_order()
  before.send_order(label_for_order(:late, 2))
  moved = Label { ..label_for_order(:late, 2), address: "2 Oak St" }
  free = label_for_order(:replacement, 0)
  expect broken_from(before, manager_role, state => state.supplements.remove(1)) == rule
  expect broken_from(before, manager_role, state => state.labels.put((1, 1, "ann"), moved)) == rule
  expect broken_from(before, manager_role, state => state.labels.put((2, 1, "ann"), free)) == rule
}

test "each label of a supplement answers one order" {
  (before, rule) = (with_late_order(), "each label of a supplement answers one order")
  expect broken_by_label(before, label(2)) == rule
  expect broken_by_label(before, label_for_order(:replacement, 0)) == rule
  expect broken_from(
    before,
    manager_role,
    state => _ = state.orders.update("order", it => it.supplement = 1),
  ) == rule
  expect broken_from(before, manager_role, state => {
    state.send_order(label_for_order(:late, 2))
    state.orders.put("order", order(:late))
  }) == rule
}

test "no order is sent twice, or after it's cancelled" {
  var before = with_second_order(:replacement)
  was_sent = each(true, false)
  if was_sent { before.send_order(label_for_order(:replacement, 0)) } else { before.cancel_order() }
  broken = broken_from(before, manager_role, state => {
    state.orders.put("order", order(:replacement))
    state.send_order(label_for_order(:replacement, 0), if was_sent { 2 } else { 1 })
  })

  expect broken == "an order stays on record"
}

test "a supplement's label has the right address and charge" {
  rule = "a supplement's label has the right address and charge"
  expect broken_by_label(with_late_order(), label_for_order(:late, each(0, 1))) == rule
  expect broken_by_label(with_late_order(), Label {
    ..label_for_order(:late, 2),
    address: "2 Oak St",
  }) == rule

  expect broken_by_label(with_late_order(), Label { ..label_for_order(:late, 2), name: "Bo" })
    == rule

  var before = with_second_order(:replacement)
  expect broken_by_label(before, label_for_order(:replacement, 0)) == ""
  expect broken_by_label(before, label_for_order(:replacement, 1)) == rule
  before.enter(:suspension)
  expect broken_by_label(before, label_for_order(:replacement, 0)) == rule
}

test "an issue is charged for once" {
  rule = "an issue is charged for once"
  expect broken_by_label(with_second_order(:late), label_for_order(:late, 1)) == rule

  var before = with_late_order()
  before.send_order(label_for_order(:late, 2))
  before.orders.put("order", order(:late))
  expect broken_from(before, manager_role, state => state.send_order(label_for_order(:late, 1), 2))
    == rule
}

test "a supplement takes every order that can go" {
  (kind, bought, is_suspended) = (each(OrderKind.all), each(0, 1), each(false, true))
  var before = with_late_order()
  before.readers.insert("bo", Reader { ..newcomer(), account: Account { bought, is_suspended } })
  before.orders.insert("bo's", Order { ..order(kind), reader_id: "bo" })

  can_go = not is_suspended and (kind is :replacement or bought > 0)
  expect broken_by_label(before, label_for_order(:late, 2))
    == if can_go { "a supplement takes every order that can go" } else { "" }
}

test "only the manager freezes a supplement, and in their own name" {
  expect broken_from(
    with_late_order(),
    each(0, clerk_role),
    state => state.send_order(label_for_order(:late, 2)),
  ) == "only the manager freezes a supplement"
  expect broken_from(with_late_order(), manager_role, state => {
    state.send_order(label_for_order(:late, 2))
    state.supplements.put(1, Supplement { frozen: Stamp { ..stamp, by: "max" } })
  }) == "a record says who made it, and when"
}

// Gives Ann these details, and records that as her first change.
fn State.amend_ann(edit self, name: Name, address: Address) {
  was = @reader("ann")
  change = DetailsChange {
    old_name: was.name,
    old_address: was.address,
    name,
    address,
    made: stamp,
  }

  @changes.insert(("ann", 0), change)
  @readers.put("ann", Reader { ..was, name, address })
}

fn State.edit_change(edit self, make_edit: fn(edit DetailsChange)) {
  expect @changes.update(("ann", 0), make_edit)
}

test "each change of details is recorded" {
  rule = "each change of details is recorded"
  expect broken_by(clerk_role, state => state.amend_ann("Bo", "2 Oak St")) == ""

  var before = sample()
  if each(false, true) { before.amend_ann("Bo", "2 Oak St") }
  expect broken_from(before, clerk_role, state => state.edit_ann(it => it.name = "Cy")) == rule
  expect broken_from(before, clerk_role, state => state.edit_ann(it => it.address = "3")) == rule
}

test "a change of details stays on record" {
  rule = "a change of details stays on record"
  var before = sample()
  before.amend_ann("Bo", "2 Oak St")
  expect broken_from(before, clerk_role, state => state.changes.remove(("ann", 0))) == rule
  expect broken_from(before, clerk_role, state => state.edit_change(it => it.name = "Cy")) == rule
}

fn broken_by_record(spoil: fn(edit State)) -> Text {
  broken_by(clerk_role, state => {
    state.amend_ann("Bo", "2 Oak St")
    spoil(edit state)
  })
}

test "a recorded change is one that was made" {
  rule = "a recorded change is one that was made"
  expect broken_by(clerk_role, state => state.amend_ann("Ann", "1 Elm St")) == rule
  expect broken_by_record(state => state.edit_change(it => it.old_name = "Cy")) == rule
  expect broken_by_record(state => state.edit_change(it => it.old_address = "3")) == rule
  expect broken_by_record(state => state.edit_change(it => it.name = "Cy")) == rule
  expect broken_by_record(state => state.edit_change(it => it.address = "3")) == rule

  key = each(("ann", 1), ("nobody", 0))
  expect broken_by_record(state => state.changes.insert(key, state.changes.all().values()[0]))
    == rule
}

test "a change of details says who made it, and when" {
  forged = each(Stamp { ..stamp, by: "carl" }, Stamp { ..stamp, at: Moment.epoch() + 1s })
  expect broken_by_record(state => state.edit_change(it => it.made = forged))
    == "a record says who made it, and when"
}
