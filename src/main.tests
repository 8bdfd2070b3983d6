// Tests of the whole server, under faults and under generated requests.
import json
import tasks
import server/access_test { Customer }
import server/request_search
import server/scenarios { Reply, TestClient, stored_rows }
import ./office {
  add_reader, balance, changes_of, clerk, details, freeze_issue, freeze_supplement, manager,
  order_copy, orders_in, payment, payment_from, place_order, publish, publish_up_to, schedule,
  signed_in, subscriber, with_server,
}

with scenarios

test "whatever fails, a freeze happens in full or not at all, and a retry charges once" {
  with_server(() => {
    ids = [subscriber("Ann", 5), subscriber("Bo", 1)]
    schedule(1, "double")
    reply = simulate(() => freeze_issue(1))

    was_saved = clerk().get("/issues/1").json_at("frozen_at") != "null"
    if reply.end is :status(201) { expect was_saved }
    expect ids.map(id => balance(id)) == if was_saved { [3, 0] } else { [5, 1] }

    retry = freeze_issue(1)
    expect retry.status() == if was_saved { 200 } else { 201 }
    expect retry.int_at("copies") == 2 and ids.map(id => balance(id)) == [3, 0]
    expect clerk().get("/reconciliation").json_at("reconciled") == "true"
  })
}

test "whatever fails, a supplement happens in full or not at all, and a retry charges once" {
  with_server(() => {
    ann = subscriber("Ann", 3)
    publish(1, "double")
    bo = subscriber("Bo", 5)
    _ = (order_copy(ann, 1, "replacement"), order_copy(bo, 1, "late"))
    reply = simulate(() => freeze_supplement(1))

    was_saved = clerk().get("/supplements/1/list").status() == 200
    if reply.end is :status(201) { expect was_saved }
    expect balance(bo) == if was_saved { 3 } else { 5 }
    expect orders_in("/orders?status=sent").size == if was_saved { 2 } else { 0 }

    retry = freeze_supplement(1)
    expect retry.status() == if was_saved { 200 } else { 201 }
    expect retry.int_at("copies") == 2 and balance(ann) == 1 and balance(bo) == 3
    expect clerk().get("/reconciliation").json_at("reconciled") == "true"
  })
}

fn renew_with_key(reader_id: Str, cheque: Int) -> Reply {
  retrying = clerk().with_header("idempotency-key", "cheque-{cheque}")
  retrying.post("/readers/{reader_id}/renewals", `{"issues":4}`)
}

test "whatever fails, an acknowledged renewal is kept, and a retry doesn't add it twice" {
  with_server(() => {
    ann = subscriber("Ann", 1)
    replies = simulate(() => tasks.map_index(3, cheque => renew_with_key(ann, cheque)))

    history = clerk().get("/readers/{ann}/entries")
    for reply in replies {
      if reply.end is :status(201) { expect history.contains(reply.text_at("entry.id")) }
    }

    for cheque in 0..3 { expect renew_with_key(ann, cheque).status() == 201 }
    expect balance(ann) == 13
  })
}

test "whatever fails, a payment that two clerks enter is credited once" {
  with_server(() => {
    ann = subscriber("Ann", 1)
    (path, cheque) = ("/readers/{ann}/renewals", payment(4, "CHQ 41"))
    replies = simulate(() => {
      tasks.map_index(2, at => signed_in(["cleo", "carl"][at]).post(path, cheque))
    })

    was_saved = balance(ann) == 5
    acknowledged = replies.count(reply => reply.end is :status(201))
    expect acknowledged <= if was_saved { 1 } else { 0 }
    if replies.any(reply => reply.end is :status(409)) { expect was_saved }

    expect clerk().post(path, cheque).status() == if was_saved { 409 } else { 201 }
    expect balance(ann) == 5
  })
}

test "whatever fails, a payment and its orders are saved together, and a retry adds neither" {
  with_server(() => {
    publish_up_to(3)
    ann = add_reader("Ann")
    retrying = clerk().with_header("idempotency-key", "sale-1")
    reply = simulate(() => retrying.post("/readers/{ann}/purchases", payment_from(2, 1)))

    saved = (balance(ann), orders_in("/orders").size)
    expect saved is (0, 0) | (2, 2)
    if reply.end is :status(201) { expect saved == (2, 2) }

    retry = retrying.post("/readers/{ann}/purchases", payment_from(2, 1))
    expect retry.int_at("orders.size") == 2 and balance(ann) == 2
    expect clerk().get("/orders").json_at("items") == retry.json_at("orders")
  })
}

test "two payments that start from one issue at once order each copy once" {
  with_server(() => {
    publish_up_to(3)
    ann = add_reader("Ann")
    replies = simulate(only: [], () => {
      tasks.map_index(2, at => {
        signed_in(["cleo", "carl"][at]).post("/readers/{ann}/renewals", payment_from(2, 1))
      })
    })

    expect replies.map(reply => reply.int_at("orders.size")).sorted() == [0, 2]
    waiting = clerk().get("/orders")
    expect waiting.int_at("items.size") == 2 and balance(ann) == 4
    for at in 0..2 { expect waiting.int_at("items.{at}.issue") == at + 1 }
  })
}

test "whatever fails, new details are saved with their record, and a retry adds no second one" {
  with_server(() => {
    ann = add_reader("Ann")
    (path, slip) = ("/readers/{ann}", details("Bo", "2 Oak St"))
    reply = simulate(() => clerk().patch(path, slip))

    was_saved = clerk().get(path).text_at("name") == "Bo"
    if reply.end is :status(200) { expect was_saved }
    expect changes_of(ann).size == if was_saved { 1 } else { 0 }

    expect clerk().patch(path, slip).status() == 200
    expect changes_of(ann).map(change => copy change.old_name) == ["Ann"]
  })
}

test "when two clerks rename a reader at once, every name stays on record" {
  with_server(() => {
    ann = add_reader("Ann")
    replies = simulate(only: [], () => {
      tasks.map_index(2, at => {
        name = ["cleo", "carl"][at]
        signed_in(name).patch("/readers/{ann}", details(name, "1 Elm St"))
      })
    })

    changes = changes_of(ann)
    expect replies.all(reply => reply.status() == 200) and changes.size == 2
    expect changes.all(change => change.name == change.by)
    expect changes[0].old_name == "Ann" and changes[1].old_name == changes[0].name
    expect clerk().get("/readers/{ann}").text_at("name") == changes[1].name
  })
}

// All of the staff share one magazine, so a "customer" is just some of its data. This takes each
// route through a request that works, for the next two tests to vary.
fn set_up(name: Str) -> Customer {
  id = subscriber(name, 2)
  _ = clerk().patch("/readers/{id}", `{"address":"2 Oak St"}`)
  _ = clerk().post("/readers/{id}/renewals", payment(1, "CHQ 41"))
  _ = clerk().post("/readers/{id}/suspensions", "\{}")
  _ = clerk().post("/readers/{id}/resumptions", "\{}")
  _ = manager().post("/readers/{id}/corrections", `{"issues":1,"note":"lost"}`)

  first = clerk().get("/issues").int_at("items.size") + 1
  for number in first..first + 4 { schedule(number, "regular") }
  _ = manager().delete("/issues/{first + 3}")
  _ = manager().patch("/issues/{first}", `{"kind":"double","date":"2027-03-01"}`)
  expect freeze_issue(first).status() == 201
  _ = clerk().delete("/orders/{place_order(id, first, "replacement")}")
  expect order_copy(id, first, "replacement").status() == 201
  expect freeze_supplement(clerk().get("/supplements").int_at("items.size") + 1).status() == 201
  expect order_copy(id, first, "replacement").status() == 201

  for route in ["purchases", "renewals"] {
    late = clerk().post("/readers/{add_reader(name)}/{route}", payment_from(1, first))
    expect late.int_at("orders.size") == 1
  }

  // A resumption can only be tried on a reader who is left suspended.
  _ = clerk().post("/readers/{id}/suspensions", "\{}")
  Customer {
    people: [manager(), clerk(), signed_in("carl")],
    refused: [
      (clerk(), "POST PATCH DELETE /issues/*"),
      (clerk(), "POST /readers/:id/corrections"),
      (clerk(), "POST /supplements/:number/freeze"),
      (manager(), "DELETE /orders/:id"),
      (manager(), "POST PATCH /readers/* except /readers/:id/corrections"),
    ],
  }
}

test "each route refuses strangers and the wrong role" {
  set_time_limit(5m)
  access_test.run(with_server, set_up, [:shared("/*")])
}

test "no sequence of requests breaks a rule" (seed: request_search.Seed) {
  request_search.run(with_server, seed, set_up)
}

// Something that a caller sends along with a write, and that no route knows.
type Extra = parameter(Text, Text) | field(Text, Bool) | trailing_text(Text)

// A request that works, for each route that writes. An empty body stands for none.
fn every_write(reader_id: Str, order_id: Str) -> List<(TestClient, Str, Text, Str)> {
  [
    (clerk(), "POST", "/readers", `{"name":"Bo","address":"2 Oak St"}`),
    (clerk(), "PATCH", "/readers/{reader_id}", `{"name":"Ann Oak"}`),
    (clerk(), "POST", "/readers/{reader_id}/purchases", `{"issues":1}`),
    (clerk(), "POST", "/readers/{reader_id}/renewals", `{"issues":1}`),
    (clerk(), "POST", "/readers/{reader_id}/suspensions", `{"note":"away"}`),
    (clerk(), "POST", "/readers/{reader_id}/resumptions", `{"note":"back"}`),
    (manager(), "POST", "/readers/{reader_id}/corrections", `{"issues":1,"note":"lost"}`),
    (manager(), "POST", "/issues", `{"number":2,"title":"May","date":"2027-05-01"}`),
    (manager(), "PATCH", "/issues/2", `{"kind":"double"}`),
    (manager(), "DELETE", "/issues/2", ""),
    (manager(), "POST", "/issues/1/freeze", ""),
    (clerk(), "POST", "/readers/{reader_id}/orders", `{"issue":1,"kind":"replacement"}`),
    (clerk(), "DELETE", "/orders/{order_id}", ""),
    (manager(), "POST", "/supplements/1/freeze", ""),
  ]
}

// The x keeps a drawn name from being one that the route knows.
fn Extra.added_to(self, path: Str, body: Str) -> (Text, Text) {
  match self {
    :parameter(name, value) => ("{path}?x{name.percent_encode()}={value.percent_encode()}", body)
    :field(name, value) => {
      rest = if body.strip_prefix("\{") is some(fields) { ",{fields}" } else { "}" }
      (path, "\{{json.quote("x{name}")}:{value}{rest}")
    }
    :trailing_text(text) => (path, "{body}x{text}")
  }
}

test "no write goes ahead while ignoring part of what it was sent" (extra: Extra) {
  with_server(() => {
    ann = subscriber("Ann", 2)
    for number in 0..2 { schedule(number, "regular") }
    _ = freeze_issue(0)
    order_id = place_order(ann, 0, "replacement")
    for (staff, method, path, body) in every_write(ann, order_id) {
      before = stored_rows()
      (full_path, full_body) = extra.added_to(path, body)
      expect staff.call(method, full_path, full_body).status() == 400
      expect stored_rows() == before
      expect staff.call(method, path, body).status() is 200 | 201 | 204
    }
  })
}
