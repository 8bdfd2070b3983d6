import json
import tasks
import time
import server/scenarios { kill, start, stored_rows, wait }
import ./office {
  add_reader, balance, clerk, freeze_issue, is_refused, is_time_between, manager, order_copy,
  orders_in, place_order, scene_time, schedule, signed_in, subscriber, with_server,
}
import ./state { Issue }

// Returns the ids of Ann, who was sent issues 1 and 2, and of Bo, who wasn't. Issue 3 is open.
fn ann_and_bo() -> (Text, Text) {
  ids = (subscriber("Ann", 2), add_reader("Bo"))
  for number in 1..=3 { schedule(number, "regular") }
  for number in 1..=2 { _ = freeze_issue(number) }
  ids
}

test "an order shows what was asked for, by whom and when, and charges nothing" with scenarios {
  with_server(() => {
    (_, bo) = ann_and_bo()
    _ = clerk().post("/readers/{bo}/purchases", `{"issues":1}`)
    began = scene_time()
    made = signed_in("carl").post("/readers/{bo}/orders", `{"issue":1,"kind":"late","note":"Rang"}`)
    expect made.status() == 201 and balance(bo) == 1
    expect made.text_at("reader") == bo and made.int_at("issue") == 1
    expect made.text_at("kind") == "late" and made.text_at("note") == "Rang"
    expect made.text_at("status") == "waiting" and made.text_at("made_by") == "carl"
    expect is_time_between(made.text_at("made_at"), began, scene_time())

    kill()
    start([])
    expect manager().get("/orders").json_at("items") == "[{made.body}]"
  })
}

test "a reader who is suspended, and has nothing left, may order" with scenarios {
  with_server(() => {
    (ann, bo) = ann_and_bo()
    for (id, kind) in [(ann, "replacement"), (bo, "late")] {
      expect clerk().post("/readers/{id}/suspensions", "\{}").int_at("balance") == 0
      made = order_copy(id, 1, kind)
      expect made.status() == 201 and made.text_at("note") == ""
    }
  })
}

test "an order is refused for the first reason that applies, and leaves no trace" with scenarios {
  with_server(() => {
    (ann, bo) = ann_and_bo()
    expect order_copy(ann, 1, "replacement").status() == 201
    expect order_copy(bo, 1, "late").status() == 201

    before = stored_rows()
    expect order_copy("nobody", 3, "late").status() == 404
    expect order_copy(bo, 99, "replacement").status() == 404
    expect is_refused(order_copy(bo, 3, "late"), "not_frozen")
    expect is_refused(order_copy(bo, 3, "replacement"), "not_frozen")
    expect is_refused(order_copy(ann, 1, "late"), "already_sent")
    expect is_refused(order_copy(bo, 1, "replacement"), "never_sent")
    expect is_refused(order_copy(ann, 1, "replacement"), "already_ordered")
    expect is_refused(order_copy(bo, 1, "late"), "already_ordered")

    long = json.object().put("issue", 2).put("kind", "late").put("note", "n".repeat(1001)).finish()
    for body in [`{"issue":2,"kind":"main"}`, `{"issue":2}`, `{"issue":-1,"kind":"late"}`, long] {
      expect clerk().post("/readers/{bo}/orders", body).status() == 400
    }

    expect manager().post("/readers/{bo}/orders", `{"issue":2,"kind":"late"}`).status() == 403
    expect stored_rows() == before
  })
}

test "10,000 orders may wait, and any other reason for refusing one comes first" {
  var state = State {}
  made = Stamp { by: "cleo", at: Moment.epoch() }
  date = time.Date.of(2027, 4, 1) else panic("that's a date")
  state.issues.insert(1, Issue { title: "Spring", date, kind: :regular, frozen: made })
  late = Order { reader_id: "ann", issue: 1, kind: :late, note: "", made }
  for n in 0..9_999 {
    state.orders.insert("{n}", Order { ..late, reader_id: "{n}" })
  }

  expect refusal(state, late) is none

  state.orders.insert("last", late)
  expect refusal(state, Order { ..late, reader_id: "bo" }) == :too_many_orders
  expect refusal(state, late) == :already_ordered

  state.orders.put("last", Order { ..late, cancelled: made })
  expect refusal(state, late) is none
}

test "of two clerks who order the same copy at once, one is refused" with scenarios {
  with_server(() => {
    path = "/readers/{ann_and_bo().1}/orders"
    replies = simulate(only: [], () => {
      tasks.map_index(
        2,
        at => signed_in(["cleo", "carl"][at]).post(path, `{"issue":1,"kind":"late"}`),
      )
    })

    expect replies.count(reply => reply.status() == 201) == 1
    expect replies.count(reply => is_refused(reply, "already_ordered")) == 1
    expect orders_in("/orders").size == 1
  })
}

test "an order that's sent again under its idempotency key gets its first reply" with scenarios {
  with_server(() => {
    path = "/readers/{ann_and_bo().1}/orders"
    retrying = clerk().with_header("idempotency-key", "call-1")
    replies = [1, 2].map(_ => retrying.post(path, `{"issue":1,"kind":"late"}`))
    expect replies[1].status() == 201 and replies[1].body == replies[0].body
  })
}

test "orders are paged oldest first, for everyone or for one reader" with scenarios {
  with_server(() => {
    (ann, bo) = ann_and_bo()
    ids = [(bo, 2, "late"), (ann, 1, "replacement"), (bo, 1, "late")].map(
      ((id, issue, kind)) => place_order(id, issue, kind)
    )

    expect orders_in("/orders") == ids and orders_in("/orders?status=waiting") == ids
    expect orders_in("/readers/{bo}/orders") == [ids[0], ids[2]]
    expect orders_in("/readers/{ann}/orders?status=waiting") == [ids[1]]
    expect clerk().get("/readers/nobody/orders").status() == 404
    for path in ["/orders", "/readers/{bo}/orders"] {
      expect orders_in("{path}?status=sent").is_empty()
      expect clerk().get("{path}?status=lost").status() == 400
    }
  })
}

test "a cancelled order stays on record, and its copy may be ordered again" with scenarios {
  with_server(() => {
    (_, bo) = ann_and_bo()
    made = order_copy(bo, 1, "late")
    id = made.text_at("id")
    expect made.json_at("cancelled_by") == "null" and made.json_at("cancelled_at") == "null"
    expect manager().delete("/orders/{id}").status() == 403
    expect clerk().delete("/orders/nothing").status() == 404

    wait(1m)
    began = scene_time()
    expect signed_in("carl").delete("/orders/{id}").status() == 204
    expect is_refused(clerk().delete("/orders/{id}"), "not_waiting")
    shown = clerk().get("/orders")
    expect shown.text_at("items.0.status") == "cancelled"
    expect shown.text_at("items.0.made_by") == "cleo"
      and shown.text_at("items.0.cancelled_by") == "carl"
    expect shown.text_at("items.0.made_at") == made.text_at("made_at")
    expect is_time_between(shown.text_at("items.0.cancelled_at"), began, scene_time())

    again = place_order(bo, 1, "late")
    for path in ["/orders", "/readers/{bo}/orders"] {
      expect orders_in(path) == [id, again] and orders_in("{path}?status=cancelled") == [id]
      expect orders_in("{path}?status=waiting") == [again]
    }
  })
}
