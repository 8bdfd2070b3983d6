// Runs generated actions on the server and on a plain model, and compares them after each one. The
// model is written from the spec and NOTES.md, and calls nothing of the server's.
import json { Json }
import server/scenarios { Reply, power_loss, start }
import ./office {
  add_reader, clerk, DetailsChange, is_duplicate_of, is_out_of_order, is_refused, manager,
  order_copy, signed_in, with_server,
}

type Who = Int where 0 <= it <= 3  // It counts round the readers that there are so far.
type Number = Int where 0 <= it <= 3
type Few = Int where 1 <= it <= 3
type IssueKind = regular | double
type OrderKind = late | replacement
type Boss = meg | max
type Month = Int where 3 <= it <= 5

// Two ways to write each of two cheques' numbers.
table Reference | cheque: Int | text: Str {
  plain_41      | 41          | "CHQ 41"
  spaced_41     | 41          | " chq4 1\u{200b}"
  plain_4       | 4           | "CHQ 4"
  accented_4    | 4           | "Čhq 4"
}

type Action =
  | join(Few)
  | buy(Who, Few, Reference?)
  | renew(Who, Few, Reference?)
  | buy_from(Who, Few, Reference?, Number)
  | renew_from(Who, Few, Reference?, Number)
  | credit(Who, Few)
  | debit(Who, Few)
  | suspend(Who)
  | resume(Who)
  | move_house(Who, Few)
  | rename(Who, Few)
  | schedule(Number, IssueKind, Month)
  | mark(Number, IssueKind)
  | move_issue(Number, Month)
  | cancel(Number)
  | freeze(Number, Boss)
  | freeze_next(Boss)
  | order(Who, Number, OrderKind)
  | order_all(Who)
  | cancel_order(Few)
  | supplement(Few)
  | next_supplement
  | lose_power

type Actions = List<Action> where it.size <= 30

// The model keeps its data in the shapes that the routes show it in.
data Reader is Json { id: Text, name: Text, address: Text, balance: Int, suspended: Bool }
data Entry is Json { kind: Text, issues: Int, note: Text, reference: Text?, by: Text }
data Issue is Json { number: Int, kind: IssueKind, date: Text, frozen_at: Text? = none }

data Label is Json {
  issue: Int,
  reader: Text,
  name: Text,
  address: Text,
  charged: Int,
  kind: Text = "main",
  supplement: Int? = none,
}

data Order is Json {
  id: Text,
  reader: Text,
  issue: Int,
  kind: OrderKind,
  status: Text = "waiting",
  supplement: Int? = none,
}

data Line is Json { id: Text, bought: Int, dispatched: Int, corrections: Int, balance: Int }
data ListLine is Json { number: Int, copies: Int, charged: Int }

data Model {
  readers: List<Reader> = [],
  entries: List<(Text, Entry)> = [],          // each with its reader's id
  cheques: Map<(Text, Int), Text> = Map(),    // each entry's id, by its reader's id and its cheque
  changes: List<(Text, DetailsChange)> = [],  // each with its reader's id
  issues: Map<Int, Issue> = Map(),
  frozen_by: Map<Int, Boss> = Map(),
  labels: List<Label> = [],
  orders: List<Order> = [],
  supplements: Int = 0,
}

fn Model.join(edit self, name: Str) {
  id = add_reader(name)
  @readers.push(Reader { id, name, address: "1 Elm St", balance: 0, suspended: false })
}

fn Model.enter(
  edit self,
  who: Who,
  kind: Str,
  issues: Int,
  reference: Reference? = none,
  first: Number? = none,
) {
  edit reader = @readers[who % @readers.size]
  by = if kind == "correction" { "meg" } else if who % 2 == 0 { "cleo" } else { "carl" }
  note = "note {@entries.size}"
  var body = json.object().put("note", note)
  if issues != 0 { body = body.put("issues", issues) }
  if reference is some(sent) { body = body.put("reference", sent.text) }
  if first is some(number) { body = body.put("start_issue", number) }
  reply = signed_in(by).post("/readers/{reader.id}/{kind}s", body.finish())
  if first is some(number) and not @issues.has(number) {
    expect reply.status() == 404
    return
  }

  if reference is some(sent) and @cheques.get((reader.id, sent.cheque)) is some(earlier) {
    expect is_duplicate_of(reply, earlier)
    return
  }

  if first is some(number) and not @frozen_by.has(number) {
    expect is_refused(reply, "not_frozen")
    return
  }

  is_allowed = match kind {
    "suspension" => not reader.suspended
    "resumption" => reader.suspended
    else => reader.balance + issues >= 0
  }

  expect reply.status() == if is_allowed { 201 } else { 409 }
  if not is_allowed { return }

  reader.balance += issues
  if kind is "suspension" | "resumption" { reader.suspended = not reader.suspended }
  expect reply.int_at("balance") == reader.balance
  @entries.push((reader.id, Entry { kind, issues, note, reference: reference?.text, by }))
  if reference is some(sent) {
    @cheques[(reader.id, sent.cheque)] = reply.text_at("entry.id")
  }

  if first is some(number) { @order_from(copy reader.id, number, issues, reply) }
}

fn Model.order_from(edit self, reader: Str, first: Number, paid: Int, reply: Reply) {
  var has_begun = false, left = paid, made = List<Order>()
  for month in 3..=5 {
    for issue in 0..=3 {
      if @issues.get(issue)?.date != first_of(month) { continue }
      if issue == first { has_begun = true }
      if not has_begun or left <= 0 or not @frozen_by.has(issue) { continue }
      if @was_sent(reader, issue) { continue }

      left -= if @issues[issue].kind is :double { 2 } else { 1 }
      if @find_waiting(reader, issue) is not none { continue }
      made.push(Order { id: reply.text_at("orders.{made.size}.id"), reader, issue, kind: :late })
    }
  }

  expect json.decode<List<Order>>(reply.json_at("orders")) == made
  @orders.append(made)
}

fn Model.amend(edit self, who: Who, field: Str, value: Str) {
  edit reader = @readers[who % @readers.size]
  body = json.object().put(field, value).finish()
  by = if who % 2 == 0 { "cleo" } else { "carl" }
  expect signed_in(by).patch("/readers/{reader.id}", body).status() == 200
  (old_name, old_address) = (copy reader.name, copy reader.address)
  if value == if field == "name" { old_name } else { old_address } { return }

  if field == "name" { reader.name = value } else { reader.address = value }
  change = DetailsChange { old_name, old_address, name: reader.name, address: reader.address, by }
  @changes.push((reader.id, change))
}

fn first_of(month: Month) -> Text { "2027-0{month}-01" }

fn Model.schedule(edit self, number: Number, kind: IssueKind, month: Month) {
  date = first_of(month)
  plan = json.object().put("number", number).put("title", "Spring").put("date", date)
  reply = manager().post("/issues", plan.put("kind", kind.name).finish())
  expect reply.status() == if @issues.has(number) { 409 } else { 201 }
  if not @issues.has(number) { @issues[number] = Issue { number, kind, date } }
}

// What a change to an issue's plan should get.
fn Model.status_of_change(self, number: Number, if_open: Int) -> Int {
  if not @issues.has(number) { 404 } else if @frozen_by.has(number) { 409 } else { if_open }
}

fn Model.mark(edit self, number: Number, kind: IssueKind) {
  status = @status_of_change(number, if_open: 200)
  expect manager().patch("/issues/{number}", "\{\"kind\":\"{kind.name}\"}").status() == status
  if status == 200 { @issues[number].kind = kind }
}

fn Model.move_issue(edit self, number: Number, month: Month) {
  status = @status_of_change(number, if_open: 200)
  expect manager().patch("/issues/{number}", "\{\"date\":\"{first_of(month)}\"}").status() == status
  if status == 200 { @issues[number].date = first_of(month) }
}

fn Model.cancel(edit self, number: Number) {
  status = @status_of_change(number, if_open: 204)
  expect manager().delete("/issues/{number}").status() == status
  if status == 204 { _ = @issues.swap_remove(number) }
}

fn Model.next_to_freeze(self) -> Number? {
  for month in 3..=5 {
    for number in 0..=3 {
      issue = @issues.get(number) else continue
      if issue.date == first_of(month) and not @frozen_by.has(number) { return number }
    }
  }

  none
}

fn Model.freeze(edit self, number: Number, boss: Boss) {
  reply = signed_in(boss.name).post("/issues/{number}/freeze", "")
  if not @issues.has(number) {
    expect reply.status() == 404
    return
  }

  if not @frozen_by.has(number) and @next_to_freeze() is some(next) and next != number {
    expect is_out_of_order(reply, next)
    return
  }

  expect reply.status() == if @frozen_by.has(number) { 200 } else { 201 }
  if not @frozen_by.has(number) {
    @frozen_by[number] = boss
    @issues[number].frozen_at = reply.text_at("frozen_at")
    @send(number)
  }

  expect reply.text_at("frozen_by") == @frozen_by[number].name
  expect reply.int_at("copies") == @list(number).size
}

fn Model.send(edit self, issue: Number) {
  for edit reader in @readers {
    if reader.suspended or reader.balance == 0 { continue }
    charged = if @issues[issue].kind is :double and reader.balance > 1 { 2 } else { 1 }
    reader.balance -= charged
    (name, address) = (reader.name, reader.address)
    @labels.push(Label { issue, reader: reader.id, name, address, charged })
  }
}

fn Model.list(self, number: Int) -> List<Label> {
  @labels.filter(label => label.issue == number and label.kind == "main")
}

fn Model.was_sent(self, reader: Str, issue: Int) -> Bool {
  @labels.any(label => label.reader == reader and label.issue == issue)
}

fn Model.find_waiting(self, reader: Str, issue: Int) -> Int? {
  @orders.find_where(it => it.reader == reader and it.issue == issue and it.status == "waiting")
}

fn Model.order(edit self, who: Who, issue: Number, kind: OrderKind) {
  reader = copy @readers[who % @readers.size].id
  reply = order_copy(reader, issue, kind.name)
  was_sent = @was_sent(reader, issue)
  if not @issues.has(issue) {
    expect reply.status() == 404
  } else if not @frozen_by.has(issue) {
    expect is_refused(reply, "not_frozen")
  } else if kind is :late and was_sent {
    expect is_refused(reply, "already_sent")
  } else if kind is :replacement and not was_sent {
    expect is_refused(reply, "never_sent")
  } else if @find_waiting(reader, issue) is not none {
    expect is_refused(reply, "already_ordered")
  } else {
    expect reply.status() == 201
    @orders.push(Order { id: reply.text_at("id"), reader, issue, kind })
  }
}

// `age` counts back from the newest order.
fn Model.cancel_order(edit self, age: Few) {
  if age > @orders.size { return }
  edit order = @orders[@orders.size - age]
  reply = clerk().delete("/orders/{order.id}")
  if order.status == "waiting" {
    expect reply.status() == 204
    order.status = "cancelled"
  } else {
    expect is_refused(reply, "not_waiting")
  }
}

fn Model.freeze_supplement(edit self, number: Int) {
  reply = office.freeze_supplement(number)
  if number > @supplements + 1 {
    expect is_out_of_order(reply, @supplements + 1)
    return
  }

  is_new = number > @supplements
  if is_new {
    for who in 0..@readers.size {
      for month in 3..=5 {
        for issue in 0..=3 {
          if @issues.get(issue)?.date == first_of(month) { @send_ordered(who, issue, number) }
        }
      }
    }
  }

  copies = @supplement(number).size
  if copies == 0 {
    expect is_refused(reply, "nothing_to_send")
    return
  }

  expect reply.status() == (if is_new { 201 } else { 200 }) and reply.int_at("copies") == copies
  if is_new { @supplements = number }
}

fn Model.send_ordered(edit self, who: Int, issue: Int, supplement: Int) {
  at = @find_waiting(@readers[who].id, issue) else return
  edit reader = @readers[who]
  edit order = @orders[at]
  if reader.suspended or (order.kind is :late and reader.balance == 0) { return }

  cost = if @issues[issue].kind is :double and reader.balance > 1 { 2 } else { 1 }
  charged = if order.kind is :late { cost } else { 0 }
  reader.balance -= charged
  order.status = "sent"
  order.supplement = supplement
  (name, address, kind) = (reader.name, reader.address, order.kind.name)
  @labels.push(Label { issue, reader: reader.id, name, address, charged, kind, supplement })
}

fn Model.supplement(self, number: Int) -> List<Label> {
  @labels.filter(label => label.supplement == number).sorted_by(label => label.issue)
}

fn Model.act(edit self, action: Action) {
  match action {
    :join(issues) => if @readers.size < 4 {
      @join("Cy")
      @enter(@readers.size - 1, "purchase", issues)
    }
    :buy(who, issues, reference) => @enter(who, "purchase", issues, reference)
    :renew(who, issues, reference) => @enter(who, "renewal", issues, reference)
    :buy_from(who, issues, reference, first) => @enter(who, "purchase", issues, reference, first)
    :renew_from(who, issues, reference, first) => @enter(who, "renewal", issues, reference, first)
    :credit(who, issues) => @enter(who, "correction", issues)
    :debit(who, issues) => @enter(who, "correction", -issues)
    :suspend(who) => @enter(who, "suspension", 0)
    :resume(who) => @enter(who, "resumption", 0)
    :move_house(who, house) => @amend(who, "address", "{house} Oak St")
    :rename(who, suffix) => @amend(who, "name", "Di {suffix}")
    :schedule(number, kind, month) => @schedule(number, kind, month)
    :mark(number, kind) => @mark(number, kind)
    :move_issue(number, month) => @move_issue(number, month)
    :cancel(number) => @cancel(number)
    :freeze(number, boss) => @freeze(number, boss)
    :freeze_next(boss) => if @next_to_freeze() is some(number) { @freeze(number, boss) }
    :order(who, issue, kind) => @order(who, issue, kind)
    :order_all(who) => for issue in 0..=3 {
      for kind in OrderKind.all { @order(who, issue, kind) }
    }
    :cancel_order(age) => @cancel_order(age)
    :supplement(number) => @freeze_supplement(number)
    :next_supplement => @freeze_supplement(@supplements + 1)
    :lose_power => {
      power_loss()
      start([])
    }
  }
}

fn shown<T: Json + Owned>(path: Str) -> List<T> {
  json.decode<List<T>>(clerk().get(path).json_at("items"))
}

fn Model.history(self, id: Str) -> List<Entry> {
  @entries.filter(it => it.0 == id).map(it => copy it.1)
}

fn Model.expect_same_readers(self) {
  expect shown<Reader>("/readers") == @readers
  for reader in @readers {
    expect shown<Entry>("/readers/{reader.id}/entries") == @history(reader.id)
    changes = @changes.filter(it => it.0 == reader.id).map(it => copy it.1)
    expect shown<DetailsChange>("/readers/{reader.id}/changes") == changes
    received = @labels.filter(label => label.reader == reader.id).sorted_by(label => label.issue)
    expect shown<Label>("/readers/{reader.id}/dispatches") == received
  }
}

fn Model.expect_same_issues(self) {
  expect shown<Issue>("/issues") == @issues.values().sorted_by(issue => issue.number)
  for number, _ in @frozen_by {
    expect shown<Label>("/issues/{number}/list") == @list(number)
  }
}

fn Model.expect_same_orders(self) {
  expect shown<Order>("/orders") == @orders
  expect clerk().get("/supplements").int_at("items.size") == @supplements
  for number in 1..=@supplements {
    expect shown<Label>("/supplements/{number}/list") == @supplement(number)
  }
}

fn Model.line(self, reader: Reader) -> Line {
  history = @history(reader.id)
  Line {
    id: reader.id,
    bought: history.filter(entry => entry.kind != "correction").sum(entry => entry.issues),
    dispatched: @labels.filter(label => label.reader == reader.id).sum(label => label.charged),
    corrections: history.filter(entry => entry.kind == "correction").sum(entry => entry.issues),
    balance: reader.balance,
  }
}

fn Model.expect_same_report(self) {
  report = clerk().get("/reconciliation")
  expect report.json_at("reconciled") == "true"
  expect json.decode<List<Line>>(report.json_at("readers")) == @readers.map(it => @line(it))

  issues = @frozen_by.keys().sorted().map(number => {
    list = @list(number)
    ListLine { number, copies: list.size, charged: list.sum(label => label.charged) }
  })

  expect json.decode<List<ListLine>>(report.json_at("issues")) == issues

  var supplements = List<ListLine>()
  for number in 1..=@supplements {
    list = @supplement(number)
    supplements.push(ListLine { number, copies: list.size, charged: list.sum(it => it.charged) })
  }

  expect json.decode<List<ListLine>>(report.json_at("supplements")) == supplements
}

fn compare(actions: [Action]) {
  with_server(() => {
    var model = Model {}
    for name in ["Ann", "Bo"] { model.join(name) }
    for number in 0..4 { model.schedule(number, IssueKind.all[number % 2], 4) }
    for action in actions {
      model.act(action)
      model.expect_same_readers()
      model.expect_same_issues()
      model.expect_same_orders()
      model.expect_same_report()
    }
  })
}

test "the server agrees with a plain model" (actions: Actions) with scenarios {
  set_time_limit(120s)

  // The last freezes show the effect of whatever came before them.
  compare(actions + [:freeze(3, :meg), :freeze_next(:meg), :freeze_next(:meg)])
}

// Ann was sent the two earliest issues, Bo none, and both have ordered all four.
const backlog: List<Action> = [
  :buy(0, 3, none),
  :move_issue(3, 3),
  :freeze_next(:meg),
  :freeze_next(:meg),
  :freeze_next(:meg),
  :freeze_next(:meg),
  :order_all(0),
  :order_all(1),
]

test "it also agrees when there are orders waiting" (actions: Actions) with scenarios {
  set_time_limit(120s)

  compare(backlog + actions + [:renew(1, 3, none), :next_supplement])
}

// Ann was sent the earliest issue, and Bo none. Nothing is on order.
const missed: List<Action> = [
  :buy(0, 1, none),
  :move_issue(3, 3),
  :freeze_next(:meg),
  :freeze_next(:meg),
  :freeze_next(:meg),
]

test "it also agrees when payments start from past issues" (
  actions: Actions,
  paid: Few,
  first: Number,
) with scenarios {
  set_time_limit(120s)

  payments: List<Action> = [:buy_from(1, paid, none, first), :renew_from(0, paid, none, first)]
  compare(missed + actions + payments + [:next_supplement])
}

test "it also agrees whichever of a payment's issues are already on order" with scenarios {
  set_time_limit(120s)

  var actions = missed + [:freeze_next(:meg)]
  for issue in 0..=3 {
    if each(false, true) { actions.push(:order(1, issue, :late)) }
  }

  compare(actions + [:buy_from(1, each(1, 2, 3), none, each(3, 0)), :next_supplement])
}

// Generated actions seldom line up like this.
test "it also agrees through a year of changes of mind" with scenarios {
  compare([
    :buy(0, 3, :plain_41),
    :renew(0, 3, none),
    :buy(1, 3, :spaced_41),
    :mark(1, :regular),
    :freeze(1, :max),
    :move_issue(1, 3),
    :freeze(1, :max),
    :join(3),
    :rename(0, 1),
    :suspend(1),
    :freeze(1, :meg),
    :mark(1, :double),
    :cancel(1),
    :cancel(0),
    :freeze(0, :meg),
    :mark(0, :double),
    :schedule(0, :double, 3),
    :lose_power,
    :freeze(0, :meg),
    :renew(0, 1, :spaced_41),
    :resume(1),
    :move_house(1, 2),
    :debit(2, 2),
    :credit(0, 1),
    :join(1),
    :cancel(3),
    :schedule(3, :regular, 5),
    :schedule(3, :double, 3),
    :freeze(3, :max),
    :cancel(2),
    :freeze(3, :max),
  ])
}
