import server/scenarios
import ./account { Account }
import ./office {
  clerk, freeze_issue, freeze_supplement, manager, order_copy, payment, publish, schedule,
  subscriber, with_server,
}
import ./state { Entry, Label, Reader, Stamp }

test "the report sets each balance beside its records" with scenarios {
  with_server(() => {
    (ann, bo) = (subscriber("Ann", 6), subscriber("Bo", 2))
    for number, kind in ["regular", "double", "regular"] { schedule(number, kind) }
    for number in 0..2 { _ = freeze_issue(number) }
    _ = clerk().post("/readers/{bo}/renewals", `{"issues":4}`)
    _ = manager().post("/readers/{ann}/corrections", `{"issues":-1,"note":"typo"}`)

    report = manager().get("/reconciliation")
    expect report.json_at("reconciled") == "true" and report.json_at("mismatched") == "[]"
    expect report.json_at("totals") == `{"bought":12,"dispatched":5,"corrections":-1,"balance":6}`
    expect report.json_at("issues")
      == `[{"number":0,"copies":2,"charged":2},{"number":1,"copies":2,"charged":3}]`
    expect report.json_at("readers.0").replace(ann, "ann")
      == `{"id":"ann","bought":6,"dispatched":3,"corrections":-1,"balance":2,"difference":0}`
    expect report.json_at("readers.1").replace(bo, "bo")
      == `{"id":"bo","bought":6,"dispatched":2,"corrections":0,"balance":4,"difference":0}`
  })
}

test "refused freezes and payments leave no trace in the report" with scenarios {
  with_server(() => {
    (ann, bo) = (subscriber("Ann", 2), subscriber("Bo", 6))
    schedule(1, "regular", "2027-01-15")
    schedule(900, "regular", "2027-02-01")
    schedule(3, "regular", "2027-02-15")
    schedule(12, "double", "2027-12-01")
    expect manager().post("/issues/1/freeze", `{"dry_run":true}`).status() == 400
    expect [12, 1, 3, 900, 3, 12].map(number => freeze_issue(number).status())
      == [409, 201, 409, 201, 201, 201]

    for (path, body, status) in [
      ("/readers/{ann}/purchases", payment(6, "CHQ 41"), 201),
      ("/readers/{ann}/renewals", payment(3, " chq 41 "), 409),
      ("/readers/{bo}/purchases", payment(6, "CHQ 41"), 201),
      ("/readers/{ann}/renewals", payment(1, "BACS 7"), 201),
      ("/readers/{ann}/renewals", payment(1, "BACS 7"), 409),
      ("/readers/{ann}/purchases", payment(1, " "), 400),
    ] {
      expect clerk().post(path, body).status() == status
    }

    for _ in 0..2 { _ = clerk().post("/readers/{ann}/renewals", `{"issues":1}`) }
    report = manager().get("/reconciliation")
    expect report.json_at("reconciled") == "true"
    expect report.json_at("totals") == `{"bought":23,"dispatched":7,"corrections":0,"balance":16}`
  })
}

test "late copies count as dispatched, and under their supplement and not their issue"
    with scenarios {
  with_server(() => {
    ann = subscriber("Ann", 2)
    publish(1, "double")
    expect manager().get("/reconciliation").json_at("supplements") == "[]"

    bo = subscriber("Bo", 3)
    for (number, kind) in [(1, "late"), (2, "replacement")] {
      _ = (order_copy(ann, 1, "replacement"), order_copy(bo, 1, kind))
      _ = freeze_supplement(number)
    }

    report = manager().get("/reconciliation")
    expect report.json_at("reconciled") == "true" and report.int_at("readers.1.dispatched") == 2
    expect report.json_at("totals") == `{"bought":5,"dispatched":4,"corrections":0,"balance":1}`
    expect report.json_at("issues") == `[{"number":1,"copies":1,"charged":2}]`
    expect report.json_at("supplements")
      == `[{"number":1,"copies":2,"charged":2},{"number":2,"copies":2,"charged":0}]`
  })
}

test "a magazine with no readers reconciles" { expect reconcile(State {}).reconciled }

fn reader(account: Account) -> Reader { Reader { name: "Ann", address: "1 Elm St", account } }

// No route can make such a State, so the test builds it.
test "balances that have drifted are reported, even if they cancel out in the totals" {
  var state = State {}
  state.readers.insert("high", reader(Account { bought: 1 }))
  state.readers.insert("low", reader(Account {}))
  state.readers.insert("right", reader(Account {}))
  made = Stamp { by: "cleo", at: Moment.epoch() }
  state.entries.insert("e", Entry { reader_id: "low", event: :purchase(1), note: "", made })

  report = reconcile(state)
  expect report.totals.difference() == 0
  expect not report.reconciled and report.mismatched == ["high", "low"]
  expect report.readers.map(line => line.difference) == [1, -1, 0]
}

test "a label whose reader is missing is reported" {
  var state = State {}
  label = Label { reader_id: "gone", name: "Ann", address: "1 Elm St", charged: 1 }
  state.labels.insert((1, main_list, "gone"), label)
  expect reconcile(state).mismatched == ["gone"]
}
