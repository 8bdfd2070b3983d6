// Payments that start from a past issue.
import json
import server/scenarios { Reply, kill, start, stored_rows }
import ./office {
  add_reader, balance, buy_from, clerk, entry_count, freeze_issue, freeze_supplement, is_refused,
  issues_ordered_by, labels_in, manager, order_copy, orders_in, payment, payment_from, publish,
  publish_up_to, schedule, signed_in, subscriber, with_server,
}

with scenarios

// Issues 7, 5 and 9 are frozen in that order, and 11 is open.
fn set_up_schedule() {
  publish(7, "regular", "2027-01-15")
  publish(5, "double", "2027-02-15")
  publish(9, "regular", "2027-03-15")
  schedule(11, "regular", "2027-04-15")
}

// The owner's worked example, in order on one server.
data Readers { ann: Text, bo: Text, cy: Text, di: Text, ed: Text }

// Returns the id of her order for issue 9.
fn Readers.start_ann(self) -> Text {
  retrying = signed_in("carl").with_header("idempotency-key", "sale-1")
  bought = retrying.post("/readers/{@ann}/purchases", payment_from(6, 7))
  expect issues_ordered_by(bought) == [7, 5, 9] and bought.int_at("balance") == 6
  for at in 0..3 {
    fields = ["reader", "kind", "status", "made_by", "note"]
    expect fields.map(field => bought.text_at("orders.{at}.{field}"))
      == [@ann, "late", "waiting", "carl", ""]
  }

  retry = retrying.post("/readers/{@ann}/purchases", payment_from(6, 7))
  expect retry.status() == 201 and retry.body == bought.body and entry_count(@ann) == 1
  expect clerk().get("/orders").json_at("items") == bought.json_at("orders")
  bought.text_at("orders.2.id")
}

// Returns the id of Di's order.
fn Readers.start_the_others(self) -> Text {
  expect issues_ordered_by(buy_from(@bo, 2, 7)) == [7, 5]
  expect issues_ordered_by(clerk().post("/readers/{@cy}/renewals", payment_from(2, 5))) == [5]
  for_di = buy_from(@di, 1, 9)
  expect issues_ordered_by(for_di) == [9]
  for_di.text_at("orders.0.id")
}

fn Readers.refuse_ed(self) {
  expect is_refused(buy_from(@ed, 3, 11), "not_frozen")
  expect buy_from(@ed, 3, 99).status() == 404 and buy_from(@ed, 3, -1).status() == 400
  expect manager().post("/readers/{@ed}/purchases", payment_from(3, 7)).status() == 403
  expect clerk().post("/readers/{@ed}/suspensions", `{"start_issue":7}`).status() == 400
  expect entry_count(@ed) == 0 and orders_in("/readers/{@ed}/orders").is_empty()
  expect balance(@ed) == 0
}

fn Readers.credit_ed_once(self) {
  sale = `{"issues":3,"reference":"CHQ 2","start_issue":null}`
  bought = clerk().post("/readers/{@ed}/purchases", sale)
  expect bought.status() == 201 and not bought.body.contains("orders")
  for first in [7, 11] {
    again = json.object().put("issues", 3).put("reference", "chq2").put("start_issue", first)
    expect is_refused(clerk().post("/readers/{@ed}/renewals", again.finish()), "duplicate_payment")
  }

  expect balance(@ed) == 3 and orders_in("/readers/{@ed}/orders").is_empty()
}

test "four readers start from past issues, and a fifth doesn't" {
  with_server(() => {
    set_up_schedule()
    readers = Readers {
      ann: add_reader("Ann"),
      bo: add_reader("Bo"),
      cy: add_reader("Cy"),
      di: add_reader("Di"),
      ed: add_reader("Ed"),
    }

    expect clerk().post("/readers/{readers.di}/suspensions", "\{}").status() == 201

    for_ann = readers.start_ann()
    for_di = readers.start_the_others()
    readers.refuse_ed()
    readers.credit_ed_once()

    expect clerk().delete("/orders/{for_ann}").status() == 204 and balance(readers.ann) == 6
    expect freeze_supplement(1).int_at("copies") == 5
    expect labels_in("/supplements/1/list")
      == ["5 Ann late 1 2", "5 Bo late 1 1", "5 Cy late 1 2", "7 Ann late 1 1", "7 Bo late 1 1"]
    expect orders_in("/orders?status=waiting") == [for_di]

    expect freeze_issue(11).status() == 201
    expect labels_in("/issues/11/list") == ["11 Ann main 0 1", "11 Ed main 0 1"]
    kill()
    start([])
    report = clerk().get("/reconciliation")
    expect report.json_at("reconciled") == "true"
    expect report.json_at("totals") == `{"bought":14,"dispatched":9,"corrections":0,"balance":5}`
  })
}

test "an earlier balance buys no late copies" {
  with_server(() => {
    set_up_schedule()
    bought = buy_from(subscriber("Ann", 10), 1, 7)
    expect issues_ordered_by(bought) == [7] and bought.int_at("balance") == 11
  })
}

test "issues go by date and then number, whenever they were frozen, and open ones are left out" {
  with_server(() => {
    set_up_schedule()
    for number in [4, 6] { publish(number, "regular", "2027-02-15") }

    schedule(8, "regular", "2027-02-15")
    expect issues_ordered_by(buy_from(add_reader("Ann"), 10_000, 7)) == [7, 4, 5, 6, 9]
    expect issues_ordered_by(buy_from(add_reader("Bo"), 4, 5)) == [5, 6, 9]
  })
}

test "an issue that the reader was sent doesn't count, and one that's on order does" {
  with_server(() => {
    ann = subscriber("Ann", 1)
    set_up_schedule()  // Ann is on issue 7's list.
    expect order_copy(ann, 5, "late").status() == 201
    expect issues_ordered_by(buy_from(ann, 1, 7)).is_empty()
    expect issues_ordered_by(buy_from(ann, 3, 7)) == [9]

    nothing_left = buy_from(ann, 2, 7)
    expect issues_ordered_by(nothing_left).is_empty() and nothing_left.int_at("balance") == 6
    expect freeze_supplement(1).int_at("copies") == 2
    expect issues_ordered_by(buy_from(ann, 2, 5)).is_empty() and balance(ann) == 5
  })
}

test "an issue whose order was cancelled is ordered again" {
  with_server(() => {
    set_up_schedule()
    ann = add_reader("Ann")
    expect clerk().delete("/orders/{buy_from(ann, 3, 7).text_at("orders.0.id")}").status() == 204
    expect issues_ordered_by(buy_from(ann, 1, 7)) == [7]
  })
}

test "a wrong start comes before a duplicate payment, and a refusal leaves no trace" {
  with_server(() => {
    set_up_schedule()
    ann = add_reader("Ann")
    path = "/readers/{ann}/{each("purchases", "renewals")}"
    expect clerk().post(path, payment(1, "CHQ 2")).status() == 201

    before = stored_rows()
    for (first, status) in [("1000000000", 400), ("7.5", 400), (`"7"`, 400), ("999999999", 404)] {
      again = "\{\"issues\":1,\"reference\":\"CHQ 2\",\"start_issue\":{first}}"
      expect clerk().post(path, again).status() == status
    }

    expect buy_from("nobody", 1, 7).status() == 404
    expect is_refused(clerk().post(path, payment_from(1, 11)), "not_frozen")
    expect clerk().post("/readers/{ann}/resumptions", `{"start_issue":7}`).status() == 400
    correction = `{"issues":1,"note":"lost","start_issue":7}`
    expect manager().post("/readers/{ann}/corrections", correction).status() == 400
    expect stored_rows() == before
  })
}

const no_room_for_payment: Str =
  "The payment wasn't recorded, because its orders would leave more than 10,000 waiting."

const no_room_for_order: Str = "10,000 orders are already waiting."

// Freezes regular issues 1 to 100, and has this many orders waiting for them.
fn fill_backlog(count: Int) {
  publish_up_to(100)
  for done in 0..count by 100 {
    paid = min(100, count - done)
    expect buy_from(add_reader("Ann"), paid, 1).int_at("orders.size") == paid
  }
}

fn is_told(reply: Reply, message: Str) -> Bool {
  is_refused(reply, "too_many_orders") and reply.text_at("message") == message
}

test "a payment that needs two places, when one is left, is told that it wasn't recorded" {
  set_time_limit(120s)
  with_server(() => {
    fill_backlog(9_998)
    ed = add_reader("Ed")
    expect order_copy(ed, 1, "late").status() == 201

    expect is_told(buy_from(ed, 3, 1), no_room_for_payment) and entry_count(ed) == 0
    expect issues_ordered_by(buy_from(ed, 2, 1)) == [2]
    expect is_told(order_copy(ed, 3, "late"), no_room_for_order)
  })
}

// `room` is how many more orders may wait, both before this and after it.
fn pay_near_the_limit(route: Str, needed: Int, room: Int) {
  ed = add_reader("Ed")
  reply = clerk().post("/readers/{ed}/{route}", payment_from(needed, 1))
  placed = orders_in("/readers/{ed}/orders")
  if needed <= room {
    expect reply.status() == 201 and placed.size == needed and balance(ed) == needed
  } else {
    expect is_told(reply, no_room_for_payment)
    expect placed.is_empty() and entry_count(ed) == 0 and balance(ed) == 0
  }

  for id in placed { expect clerk().delete("/orders/{id}").status() == 204 }
}

test "near the limit, a payment is either recorded whole, or truly told that it wasn't" {
  set_time_limit(120s)
  with_server(() => {
    fill_backlog(10_000)
    oldest = clerk().get("/orders")
    expect issues_ordered_by(buy_from(oldest.text_at("items.0.reader"), 100, 1)).is_empty()

    for room in 0..=3 {
      for route in ["purchases", "renewals"] {
        for needed in 1..=4 { pay_near_the_limit(route, needed, room) }
      }

      expect clerk().delete("/orders/{oldest.text_at("items.{room}.id")}").status() == 204
    }
  })
}
