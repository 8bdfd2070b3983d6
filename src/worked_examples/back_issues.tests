// The owner's worked example of late copies and replacements, in order on one server.
import json
import tasks
import server/scenarios { kill, start }
import ../office {
  add_reader, balance, buy, clerk, expect_supplement, freeze_issue, freeze_supplement, is_refused,
  labels_in, manager, order_copy, orders_in, payment, place_order, renew, schedule, signed_in,
  subscriber, with_server,
}

data Readers { ann: Text, bo: Text, cy: Text, di: Text }

fn waiting() -> List<Text> { orders_in("/orders?status=waiting") }

fn send_supplement(number: Int, labels: [Text]) {
  expect_supplement(number, copies: labels.size)
  expect labels_in("/supplements/{number}/list") == labels
}

fn Readers.refuse_wrong_orders(self) {
  expect is_refused(order_copy(@ann, 7, "late"), "already_sent")
  expect is_refused(order_copy(@bo, 7, "replacement"), "never_sent")
  expect is_refused(order_copy(@bo, 9, "late"), "not_frozen")
  expect order_copy(@bo, 99, "late").status() == 404 and order_copy(@bo, 7, "main").status() == 400
  expect manager().post("/readers/{@bo}/orders", `{"issue":7,"kind":"late"}`).status() == 403
  expect orders_in("/orders").is_empty()
}

// Returns the id of Cy's order.
fn Readers.take_orders(self) -> Text {
  buy(@bo, 2)
  for issue in [5, 7] { _ = place_order(@bo, issue, "late") }
  for_cy = place_order(@cy, 7, "late")
  _ = place_order(@ann, 5, "replacement")
  expect balance(@bo) == 2

  again = signed_in("carl").post("/readers/{@bo}/orders", `{"issue":7,"kind":"late"}`)
  expect is_refused(again, "already_ordered")
  expect clerk().patch("/readers/{@ann}", `{"address":"9 New Rd"}`).status() == 200
  for_cy
}

// Returns its summary.
fn Readers.freeze_the_first(self, for_cy: Text) -> Text {
  expect is_refused(freeze_supplement(2), "out_of_order")
  expect clerk().post("/supplements/1/freeze", "").status() == 403
  expect manager().post("/supplements/1/freeze", `{"dry_run":true}`).status() == 400
  expect clerk().get("/supplements/1/list").status() == 404

  replies = simulate(only: [], () => tasks.map_index(16, _ => freeze_supplement(1)))
  expect [201, 200].map(status => replies.count(reply => reply.status() == status)) == [1, 15]
  expect replies.all(reply => reply.int_at("copies") == 3)
  expect labels_in("/supplements/1/list")
    == ["5 Ann replacement 1 0", "5 Bo late 1 1", "7 Bo late 1 1"]
  expect clerk().get("/supplements/1/list").text_at("items.0.address") == "9 New Rd"
  expect balance(@bo) == 0 and waiting() == [for_cy]

  expect labels_in("/issues/5/list") == ["5 Ann main 0 2"]
  expect clerk().get("/issues/5/list").text_at("items.0.address") == "1 Elm St"
  again = freeze_issue(5)
  expect again.status() == 200 and again.int_at("copies") == 1
  copy replies[0].body
}

fn Readers.wait_for_cy(self, for_cy: Text, first_summary: Str) {
  expect is_refused(freeze_supplement(2), "nothing_to_send")
  buy(@cy, 4)
  expect clerk().post("/readers/{@cy}/suspensions", "\{}").status() == 201
  expect is_refused(freeze_supplement(2), "nothing_to_send")
  expect clerk().post("/readers/{@cy}/resumptions", "\{}").status() == 201

  again = freeze_supplement(1)
  expect again.status() == 200 and again.body == first_summary and waiting() == [for_cy]
  issue = freeze_issue(9)
  expect issue.status() == 201 and issue.int_at("copies") == 1 and balance(@cy) == 3
  send_supplement(2, ["7 Cy late 2 1"])
  expect balance(@cy) == 2
}

fn Readers.cancel_and_order_again(self, for_cy: Text) {
  expect is_refused(order_copy(@bo, 7, "late"), "already_sent")
  for_bo = place_order(@bo, 7, "replacement")
  expect clerk().delete("/orders/{for_bo}").status() == 204
  expect orders_in("/orders?status=cancelled") == [for_bo]
  for id in [for_bo, for_cy] {
    expect is_refused(clerk().delete("/orders/{id}"), "not_waiting")
  }

  _ = place_order(@bo, 7, "replacement")
  _ = place_order(@ann, 5, "replacement")
  _ = place_order(@cy, 5, "late")
  send_supplement(3, ["5 Ann replacement 3 0", "5 Cy late 3 2", "7 Bo replacement 3 0"])
  expect balance(@cy) == 0
}

fn sizes(lists: [(Int, Int, Int)]) -> Text {
  items = lists.map(((number, copies, charged)) => {
    json.object().put("number", number).put("copies", copies).put("charged", charged).finish()
  })

  "[{items.join(",")}]"
}

fn Readers.reconcile_after_restart(self) {
  kill()
  start([])
  report = clerk().get("/reconciliation")
  expect report.json_at("reconciled") == "true"
  expect report.json_at("totals") == `{"bought":9,"dispatched":9,"corrections":0,"balance":0}`
  expect report.json_at("issues") == sizes([(5, 1, 2), (7, 1, 1), (9, 1, 1)])
  expect report.json_at("supplements") == sizes([(1, 3, 2), (2, 1, 1), (3, 3, 2)])
  expect labels_in("/readers/{@ann}/dispatches")
    == ["5 Ann main 0 2", "5 Ann replacement 1 0", "5 Ann replacement 3 0", "7 Ann main 0 1"]
  expect orders_in("/orders").size == 8 and orders_in("/orders?status=sent").size == 7
}

fn Readers.send_earliest_first(self) {
  buy(@di, 1)
  later = place_order(@di, 5, "late")
  _ = place_order(@di, 7, "late")
  send_supplement(4, ["7 Di late 4 1"])
  expect waiting() == [later]
  renew(@di, 3)
  send_supplement(5, ["5 Di late 5 2"])
  expect balance(@di) == 1
}

fn Readers.match_references(self) {
  expect clerk().post("/readers/{@ann}/purchases", payment(1, "CHQ 41")).status() == 201
  path = "/readers/{@ann}/renewals"
  for reference in ["chq41", "CHQ  41", "CHQ 41\u{200b}"] {
    expect is_refused(clerk().post(path, payment(1, reference)), "duplicate_payment")
  }

  expect clerk().post(path, payment(1, "CHQ-41")).status() == 201 and balance(@ann) == 2
}

test "four readers are sent five supplements" with scenarios {
  set_time_limit(120s)
  with_server(() => {
    readers = Readers {
      ann: subscriber("Ann", 3),
      bo: add_reader("Bo"),
      cy: add_reader("Cy"),
      di: add_reader("Di"),
    }

    schedule(7, "regular", "2027-01-15")
    schedule(5, "double", "2027-02-15")
    schedule(9, "regular", "2027-03-15")
    for number in [7, 5] { expect freeze_issue(number).int_at("copies") == 1 }

    readers.refuse_wrong_orders()
    for_cy = readers.take_orders()
    first_summary = readers.freeze_the_first(for_cy)
    readers.wait_for_cy(for_cy, first_summary)
    readers.cancel_and_order_again(for_cy)
    readers.reconcile_after_restart()
    readers.send_earliest_first()
    readers.match_references()
  })
}
