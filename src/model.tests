// Runs generated actions on the server and on a plain model, and compares them after each one. The
// model is written from the spec and NOTES.md, and calls nothing of the server's.
import server/scenarios { power_loss, start }
import ./office { add_reader, clerk, freeze_issue, manager, schedule, with_server }

type Who = Int where 0 <= it <= 1
type Number = Int where 0 <= it <= 3
type Few = Int where 1 <= it <= 3

type Action =
  | buy(Who, Few)
  | renew(Who, Few)
  | credit(Who, Few)
  | debit(Who, Few)
  | suspend(Who)
  | resume(Who)
  | move_house(Who, Few)
  | mark_double(Number)
  | freeze(Number)
  | lose_power

type Actions = List<Action> where it.size <= 30

data ModelReader { id: Text, left: Int = 0, is_away: Bool = false, address: Text = "1 Elm St" }
data ModelCopy { reader: Text, address: Text, charged: Int }
data ModelIssue { is_double: Bool, list: List<ModelCopy>? = none }
data Model { readers: List<ModelReader>, issues: List<ModelIssue> }

fn ModelReader.sell(edit self, route: Str, issues: Int) {
  expect clerk().post("/readers/{@id}/{route}", "\{\"issues\":{issues}}").status() == 201
  @left += issues
}

fn ModelReader.correct(edit self, issues: Int) {
  reply = manager().post("/readers/{@id}/corrections", "\{\"issues\":{issues},\"note\":\"typo\"}")
  is_covered = @left + issues >= 0
  expect reply.status() == if is_covered { 201 } else { 409 }
  if is_covered { @left += issues }
}

fn ModelReader.set_away(edit self, route: Str, is_away: Bool) {
  reply = clerk().post("/readers/{@id}/{route}", "\{}")
  expect reply.status() == if @is_away == is_away { 409 } else { 201 }
  @is_away = is_away
}

fn ModelReader.move_to(edit self, address: Str) {
  expect clerk().patch("/readers/{@id}", "\{\"address\":\"{address}\"}").status() == 200
  @address = address
}

fn Model.mark_double(edit self, number: Number) {
  is_open = @issues[number].list is none
  reply = manager().patch("/issues/{number}", `{"kind":"double"}`)
  expect reply.status() == if is_open { 200 } else { 409 }
  if is_open { @issues[number].is_double = true }
}

fn Model.freeze(edit self, number: Number) {
  is_open = @issues[number].list is none
  expect freeze_issue(number).status() == if is_open { 201 } else { 200 }
  if not is_open { return }

  var list = List<ModelCopy>()
  for edit reader in @readers {
    if reader.is_away or reader.left == 0 { continue }
    charged = if @issues[number].is_double and reader.left > 1 { 2 } else { 1 }
    reader.left -= charged
    list.push(ModelCopy { reader: reader.id, address: reader.address, charged })
  }

  @issues[number].list = list
}

fn Model.act(edit self, action: Action) {
  match action {
    :buy(who, issues) => @readers[who].sell("purchases", issues)
    :renew(who, issues) => @readers[who].sell("renewals", issues)
    :credit(who, issues) => @readers[who].correct(issues)
    :debit(who, issues) => @readers[who].correct(-issues)
    :suspend(who) => @readers[who].set_away("suspensions", true)
    :resume(who) => @readers[who].set_away("resumptions", false)
    :move_house(who, house) => @readers[who].move_to("{house} Oak St")
    :mark_double(number) => @mark_double(number)
    :freeze(number) => @freeze(number)
    :lose_power => {
      power_loss()
      start([])
    }
  }
}

fn Model.expect_same_balances(self) {
  report = clerk().get("/reconciliation")
  expect report.json_at("reconciled") == "true"
  for at, reader in @readers { expect report.int_at("readers.{at}.balance") == reader.left }
}

fn Model.expect_same_lists(self) {
  for number, issue in @issues {
    expected = issue.list else continue
    list = clerk().get("/issues/{number}/list")
    copies = List.filled_by(list.int_at("items.size"), at => ModelCopy {
      reader: list.text_at("items.{at}.reader"),
      address: list.text_at("items.{at}.address"),
      charged: list.int_at("items.{at}.charged"),
    })

    expect copies == expected
  }
}

test "the server agrees with a plain model" (actions: Actions) with scenarios {
  set_time_limit(120s)
  with_server(() => {
    var model = Model { readers: [], issues: [] }
    for name in ["Ann", "Bo"] { model.readers.push(ModelReader { id: add_reader(name) }) }
    for number, kind in ["regular", "double", "regular", "double"] {
      schedule(number, kind)
      model.issues.push(ModelIssue { is_double: kind == "double" })
    }

    // The last freezes show the effect of whatever came before them.
    for action in actions + [:freeze(3), :freeze(2)] {
      model.act(action)
      model.expect_same_balances()
      model.expect_same_lists()
    }
  })
}
