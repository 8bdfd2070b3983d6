// The owner's worked example of payments that start from a past issue, in order on one server.
import json
import server/scenarios { kill, start }
import ../office {
  add_reader, balance, buy_from, clerk, entry_count, freeze_issue, freeze_supplement, is_refused,
  issues_ordered_by, labels_in, manager, orders_in, payment_from, set_up_schedule, signed_in,
  with_server,
}

data Readers { ann: Text, bo: Text, cy: Text, di: Text, ed: Text }

// Returns the id of her order for issue 9.
fn Readers.start_ann(self) -> Text {
  retrying = signed_in("carl").with_header("idempotency-key", "sale-1")
  bought = retrying.post("/readers/{@ann}/purchases", payment_from(6, 7))
  expect issues_ordered_by(bought) == [7, 5, 9] and bought.int_at("balance") == 6
  for at in 0..3 {
    fields = ["reader", "kind", "status", "made_by", "note"]
    expect fields.map(field => bought.text_at("orders.{at}.{field}"))
      == [@ann, "late", "waiting", "carl", ""]
  }

  retry = retrying.post("/readers/{@ann}/purchases", payment_from(6, 7))
  expect retry.status() == 201 and retry.body == bought.body and entry_count(@ann) == 1
  expect clerk().get("/orders").json_at("items") == bought.json_at("orders")
  bought.text_at("orders.2.id")
}

// Returns the id of Di's order.
fn Readers.start_the_others(self) -> Text {
  expect issues_ordered_by(buy_from(@bo, 2, 7)) == [7, 5]
  expect issues_ordered_by(clerk().post("/readers/{@cy}/renewals", payment_from(2, 5))) == [5]
  for_di = buy_from(@di, 1, 9)
  expect issues_ordered_by(for_di) == [9]
  for_di.text_at("orders.0.id")
}

fn Readers.refuse_ed(self) {
  expect is_refused(buy_from(@ed, 3, 11), "not_frozen")
  expect buy_from(@ed, 3, 99).status() == 404 and buy_from(@ed, 3, -1).status() == 400
  expect manager().post("/readers/{@ed}/purchases", payment_from(3, 7)).status() == 403
  expect clerk().post("/readers/{@ed}/suspensions", `{"start_issue":7}`).status() == 400
  expect entry_count(@ed) == 0 and orders_in("/readers/{@ed}/orders").is_empty()
  expect balance(@ed) == 0
}

fn Readers.credit_ed_once(self) {
  sale = `{"issues":3,"reference":"CHQ 2","start_issue":null}`
  bought = clerk().post("/readers/{@ed}/purchases", sale)
  expect bought.status() == 201 and not bought.body.contains("orders")
  for first in [7, 11] {
    again = json.object().put("issues", 3).put("reference", "chq2").put("start_issue", first)
    expect is_refused(clerk().post("/readers/{@ed}/renewals", again.finish()), "duplicate_payment")
  }

  expect balance(@ed) == 3 and orders_in("/readers/{@ed}/orders").is_empty()
}

test "four readers start from past issues, and a fifth doesn't" with scenarios {
  with_server(() => {
    set_up_schedule()
    readers = Readers {
      ann: add_reader("Ann"),
      bo: add_reader("Bo"),
      cy: add_reader("Cy"),
      di: add_reader("Di"),
      ed: add_reader("Ed"),
    }

    expect clerk().post("/readers/{readers.di}/suspensions", "\{}").status() == 201

    for_ann = readers.start_ann()
    for_di = readers.start_the_others()
    readers.refuse_ed()
    readers.credit_ed_once()

    expect clerk().delete("/orders/{for_ann}").status() == 204 and balance(readers.ann) == 6
    expect freeze_supplement(1).int_at("copies") == 5
    expect labels_in("/supplements/1/list")
      == ["5 Ann late 1 2", "5 Bo late 1 1", "5 Cy late 1 2", "7 Ann late 1 1", "7 Bo late 1 1"]
    expect orders_in("/orders?status=waiting") == [for_di]

    expect freeze_issue(11).status() == 201
    expect labels_in("/issues/11/list") == ["11 Ann main 0 1", "11 Ed main 0 1"]
    kill()
    start([])
    report = clerk().get("/reconciliation")
    expect report.json_at("reconciled") == "true"
    expect report.json_at("totals") == `{"bought":14,"dispatched":9,"corrections":0,"balance":5}`
  })
}
