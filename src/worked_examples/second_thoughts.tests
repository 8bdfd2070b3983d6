// The owner's worked example of reversed payments, retries and refusals, in order on one server.
import server/scenarios { Reply, kill, start }
import ../office {
  add_reader, balance, buy_from, changes_of, clerk, freeze_issue, freeze_supplement, is_refused,
  issues_ordered_by, manager, order_copy, orders_in, payment_from, place_order, renew, schedule,
  search_for, signed_in, with_server,
}

data Readers { ann: Text, bo: Text, cy: Text }

// Regular issues 1 to 4 are frozen with empty lists, and 5 is open. Nobody has bought anything.
fn set_up() -> Readers {
  for number in 1..=5 { schedule(number, "regular", "2027-0{number}-01") }
  for number in 1..=4 { expect freeze_issue(number).int_at("copies") == 0 }

  Readers { ann: add_reader("Ann Ash"), bo: add_reader("Bo Birch"), cy: add_reader("Cy Cole") }
}

fn says(reply: Reply, status: Int, message: Str) -> Bool {
  reply.status() == status and reply.text_at("message") == message
}

fn Readers.reverse_a_payment(self) {
  expect issues_ordered_by(buy_from(@ann, 3, 1)) == [1, 2, 3]
  reversal = manager().post("/readers/{@ann}/corrections", `{"issues":-3,"note":"Wrong reader"}`)
  expect reversal.status() == 201 and orders_in("/orders?status=waiting").size == 3
  expect is_refused(freeze_supplement(1), "nothing_to_send")

  renew(@ann, 6)
  expect freeze_supplement(1).int_at("copies") == 3 and balance(@ann) == 3
}

fn Readers.pay_short_of_a_waiting_copy(self) {
  for_issue_4 = place_order(@bo, 4, "late")
  expect issues_ordered_by(buy_from(@bo, 2, 1)) == [1, 2]
  expect freeze_supplement(2).int_at("copies") == 2 and balance(@bo) == 0
  expect orders_in("/orders?status=waiting") == [for_issue_4]

  expect issues_ordered_by(clerk().post("/readers/{@bo}/renewals", payment_from(2, 1))) == [3]
  expect freeze_supplement(3).int_at("copies") == 2 and balance(@bo) == 0
}

fn Readers.retry_an_overtaken_rename(self) {
  (path, retrying) = ("/readers/{@cy}", clerk().with_header("idempotency-key", "rename-1"))
  first = retrying.patch(path, `{"name":"Cy Oak"}`)
  expect signed_in("carl").patch(path, `{"name":"Cy Elm"}`).status() == 200

  retry = retrying.patch(path, `{"name":"Cy Oak"}`)
  expect retry.status() == 200 and retry.body == first.body
  expect is_refused(retrying.patch(path, `{"name":"Cy Fir"}`), "key_reused")
  expect clerk().get(path).text_at("name") == "Cy Elm" and changes_of(@cy).size == 2
}

fn search_by_current_names() {
  expect search_for("Cole") == [] and search_for("Oak") == [] and search_for("elm") == ["Cy Elm"]
  expect search_for("\u{200b}") == ["Ann Ash", "Bo Birch", "Cy Elm"]
}

fn Readers.ask_for_an_open_issue(self) {
  for reply in [clerk().get("/issues/5/list"), order_copy(@cy, 5, "late"), buy_from(@cy, 1, 5)] {
    expect is_refused(reply, "not_frozen")
    expect says(reply, 409, "The issue's list hasn't been frozen yet.")
  }

  expect says(buy_from("nobody", 1, 99), 404, "There's no such reader.")
}

fn correct_an_unknown_reader() {
  path = "/readers/nobody/corrections"
  blank = manager().post(path, `{"issues":1,"note":" "}`)
  expect blank.status() == 400 and blank.text_at("field") == "note"
  expect manager().post(path, `{"issues":1,"note":"Lost"}`).status() == 404
}

fn send_what_a_freeze_does_not_take() {
  with_both = manager().post("/issues/99/freeze?dry_run=true", `{"dry_run":true}`)
  expect says(with_both, 400, "This request takes no body, or an empty JSON object.")
  with_query = manager().post("/issues/99/freeze?dry_run=true", "")
  expect says(with_query, 400, "This request takes no query parameters.")
  expect freeze_issue(99).status() == 404

  expect manager().post("/issues/5/freeze?&", "").status() == 400
  expect manager().get("/issues/5?&").status() == 200
}

fn reconcile_after_restart() {
  kill()
  start([])
  report = clerk().get("/reconciliation")
  expect report.json_at("reconciled") == "true"
  expect report.json_at("totals") == `{"bought":13,"dispatched":7,"corrections":-3,"balance":3}`
  expect [0, 1, 2].map(at => report.int_at("supplements.{at}.charged")) == [3, 2, 2]
}

test "the staff reverse, retry and get refused, and the report still reconciles" with scenarios {
  with_server(() => {
    readers = set_up()
    readers.reverse_a_payment()
    readers.pay_short_of_a_waiting_copy()
    readers.retry_an_overtaken_rename()
    search_by_current_names()
    readers.ask_for_an_open_issue()
    correct_an_unknown_reader()
    send_what_a_freeze_does_not_take()
    reconcile_after_restart()
  })
}
