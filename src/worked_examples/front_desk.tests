// The owner's worked example of a day's work for the clerks, in order on one server.
import server/scenarios { anonymous, kill, start }
import ../office {
  add_reader, balance, buy_from, changes_of, clerk, details, DetailsChange, entry_count,
  freeze_issue, freeze_supplement, is_refused, issues_ordered_by, manager, order_copy, orders_in,
  payment_from, place_order, renew, schedule, search_for, signed_in, with_server,
}

data Readers { ann: Text, bo: Text, cy: Text, di: Text }

// Issues 1 to 4 are frozen with empty lists, and only 3 is a double. Nobody has bought anything.
fn set_up() -> Readers {
  for number in 1..=4 {
    schedule(number, if number == 3 { "double" } else { "regular" }, "2027-0{number}-01")
    expect freeze_issue(number).int_at("copies") == 0
  }

  Readers {
    ann: clerk().post("/readers", details("Ann Ash", "1 Elm")).text_at("id"),
    bo: add_reader("Bo  Birch"),
    cy: add_reader("Cy Cole"),
    di: add_reader("Di Dean"),
  }
}

fn Readers.pay_for_what_is_on_order(self) {
  for issue in [1, 2] { expect order_copy(@ann, issue, "late").status() == 201 }
  waiting = clerk().get("/orders").body
  bought = buy_from(@ann, 2, 1)
  expect issues_ordered_by(bought) == [] and bought.int_at("balance") == 2
  expect clerk().get("/orders").body == waiting
  expect freeze_supplement(1).int_at("copies") == 2 and balance(@ann) == 0

  renew(@ann, 6)
  expect is_refused(freeze_supplement(2), "nothing_to_send") and balance(@ann) == 6
}

fn Readers.pay_for_more_than_is_on_order(self) {
  expect order_copy(@bo, 3, "late").status() == 201
  expect issues_ordered_by(buy_from(@bo, 4, 1)) == [1, 2]
    and orders_in("/readers/{@bo}/orders").size == 3

  expect order_copy(@cy, 2, "late").status() == 201
  expect clerk().delete("/orders/{place_order(@cy, 3, "late")}").status() == 204
  expect issues_ordered_by(buy_from(@cy, 4, 1)) == [1, 3]
    and orders_in("/readers/{@cy}/orders").size == 4
}

fn Readers.pay_past_other_orders(self) {
  expect order_copy(@di, 1, "late").status() == 201
  expect issues_ordered_by(buy_from(@di, 1, 2)) == [2]

  expect order_copy(@ann, 1, "replacement").status() == 201
  expect issues_ordered_by(clerk().post("/readers/{@ann}/renewals", payment_from(3, 1))) == [3, 4]
}

// Returns her changes, as they should be on record.
fn Readers.slip_and_mend(self) -> List<DetailsChange> {
  path = "/readers/{@ann}"
  expect clerk().get("{path}/changes").body == `{"items":[],"next":null}`
  expect clerk().patch(path, details("Bo Birch", "2 Oak")).status() == 200
  for _ in 0..2 {
    expect signed_in("carl").patch(path, `{"name":"Ann Ash"}`).status() == 200
  }

  expect manager().patch(path, `{"name":"Meg"}`).status() == 403
  expect clerk().patch(path, `{"name":" "}`).status() == 400

  [
    DetailsChange {
      old_name: "Ann Ash",
      old_address: "1 Elm",
      name: "Bo Birch",
      address: "2 Oak",
      by: "cleo",
    },
    DetailsChange {
      old_name: "Bo Birch",
      old_address: "2 Oak",
      name: "Ann Ash",
      address: "2 Oak",
      by: "carl",
    },
  ]
}

fn Readers.look_up_changes(self, expected: [DetailsChange]) {
  kill()
  start([])
  expect changes_of(@ann) == expected and changes_of(@bo).is_empty()
  expect entry_count(@ann) == 3 and clerk().get("/reconciliation").json_at("reconciled") == "true"
  expect manager().get("/readers/{@ann}/changes").int_at("items.size") == 2
  expect clerk().get("/readers/nobody/changes").status() == 404
  expect anonymous().get("/readers/{@ann}/changes").status() == 401
}

fn try_unknown_filters() {
  for path in [
    "/readers?suspended=true",
    "/readers?Name=Bo",
    "/orders?issue=2",
    "/orders?status=waiting&issue=",
    "/issues/1/list?name=Ann",
    "/issues/99?limit=1",
    "/reconciliation?issue=1",
  ] {
    expect clerk().get(path).status() == 400
  }

  expect anonymous().get("/readers?suspended=true").status() == 401
  for path in ["/orders?status=waiting&limit=1&from=", "/readers?", "/healthz?x=1"] {
    expect clerk().get(path).status() == 200
  }
}

fn find_hidden_names() {
  _ = add_reader("Fa\u{200b}y Fox")
  expect search_for("fay fox") == ["Fa\u{200b}y Fox"]
  expect search_for("Bo Birch") == ["Bo  Birch"]
  expect search_for("Cy   Cole") == ["Cy Cole"]
  expect search_for("Anna") == []
}

test "the clerks look after four readers who missed the first issues" with scenarios {
  with_server(() => {
    readers = set_up()
    readers.pay_for_what_is_on_order()
    readers.pay_for_more_than_is_on_order()
    readers.pay_past_other_orders()
    readers.look_up_changes(readers.slip_and_mend())
    try_unknown_filters()
    find_hidden_names()
  })
}
