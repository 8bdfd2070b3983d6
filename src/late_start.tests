// Payments that start from a past issue.
import server/scenarios { Reply, stored_rows }
import ./office {
  add_reader, balance, buy_from, clerk, entry_count, freeze_supplement, is_refused,
  issues_ordered_by, manager, order_copy, orders_in, payment, payment_from, publish, publish_up_to,
  schedule, set_up_schedule, subscriber, with_server,
}

with scenarios

test "an earlier balance buys no late copies" {
  with_server(() => {
    set_up_schedule()
    bought = buy_from(subscriber("Ann", 10), 1, 7)
    expect issues_ordered_by(bought) == [7] and bought.int_at("balance") == 11
  })
}

test "issues go by date and then number, whenever they were frozen, and open ones are left out" {
  with_server(() => {
    set_up_schedule()
    for number in [4, 6] { publish(number, "regular", "2027-02-15") }

    schedule(8, "regular", "2027-02-15")
    expect issues_ordered_by(buy_from(add_reader("Ann"), 10_000, 7)) == [7, 4, 5, 6, 9]
    expect issues_ordered_by(buy_from(add_reader("Bo"), 4, 5)) == [5, 6, 9]
  })
}

test "an issue that the reader was sent doesn't count, and one that's on order does" {
  with_server(() => {
    ann = subscriber("Ann", 1)
    set_up_schedule()  // Ann is on issue 7's list.
    expect order_copy(ann, 5, "late").status() == 201
    expect issues_ordered_by(buy_from(ann, 1, 7)).is_empty()
    expect issues_ordered_by(buy_from(ann, 3, 7)) == [9]

    nothing_left = buy_from(ann, 2, 7)
    expect issues_ordered_by(nothing_left).is_empty() and nothing_left.int_at("balance") == 6
    expect freeze_supplement(1).int_at("copies") == 2
    expect issues_ordered_by(buy_from(ann, 2, 5)).is_empty() and balance(ann) == 5
  })
}

test "an issue whose order was cancelled is ordered again" {
  with_server(() => {
    set_up_schedule()
    ann = add_reader("Ann")
    expect clerk().delete("/orders/{buy_from(ann, 3, 7).text_at("orders.0.id")}").status() == 204
    expect issues_ordered_by(buy_from(ann, 1, 7)) == [7]
  })
}

test "a wrong start comes before a duplicate payment, and a refusal leaves no trace" {
  with_server(() => {
    set_up_schedule()
    ann = add_reader("Ann")
    path = "/readers/{ann}/{each("purchases", "renewals")}"
    expect clerk().post(path, payment(1, "CHQ 2")).status() == 201

    before = stored_rows()
    for (first, status) in [("1000000000", 400), ("7.5", 400), (`"7"`, 400), ("999999999", 404)] {
      again = "\{\"issues\":1,\"reference\":\"CHQ 2\",\"start_issue\":{first}}"
      expect clerk().post(path, again).status() == status
    }

    expect buy_from("nobody", 1, 7).status() == 404
    expect is_refused(clerk().post(path, payment_from(1, 11)), "not_frozen")
    expect clerk().post("/readers/{ann}/resumptions", `{"start_issue":7}`).status() == 400
    correction = `{"issues":1,"note":"lost","start_issue":7}`
    expect manager().post("/readers/{ann}/corrections", correction).status() == 400
    expect stored_rows() == before
  })
}

const no_room_for_payment: Str =
  "The payment wasn't recorded, because its orders would leave more than 10,000 waiting."

const no_room_for_order: Str = "10,000 orders are already waiting."

// Freezes regular issues 1 to 100, and has this many orders waiting for them.
fn fill_backlog(count: Int) {
  publish_up_to(100)
  for done in 0..count by 100 {
    paid = min(100, count - done)
    expect buy_from(add_reader("Ann"), paid, 1).int_at("orders.size") == paid
  }
}

fn is_told(reply: Reply, message: Str) -> Bool {
  is_refused(reply, "too_many_orders") and reply.text_at("message") == message
}

test "a payment that needs two places, when one is left, is told that it wasn't recorded" {
  set_time_limit(120s)
  with_server(() => {
    fill_backlog(9_998)
    ed = add_reader("Ed")
    expect order_copy(ed, 1, "late").status() == 201

    expect is_told(buy_from(ed, 3, 1), no_room_for_payment) and entry_count(ed) == 0
    expect issues_ordered_by(buy_from(ed, 2, 1)) == [2]
    expect is_told(order_copy(ed, 3, "late"), no_room_for_order)
  })
}

// `room` is how many more orders may wait, both before this and after it.
fn pay_near_the_limit(route: Str, needed: Int, room: Int) {
  ed = add_reader("Ed")
  reply = clerk().post("/readers/{ed}/{route}", payment_from(needed, 1))
  placed = orders_in("/readers/{ed}/orders")
  if needed <= room {
    expect reply.status() == 201 and placed.size == needed and balance(ed) == needed
  } else {
    expect is_told(reply, no_room_for_payment)
    expect placed.is_empty() and entry_count(ed) == 0 and balance(ed) == 0
  }

  for id in placed { expect clerk().delete("/orders/{id}").status() == 204 }
}

test "near the limit, a payment is either recorded whole, or truly told that it wasn't" {
  set_time_limit(120s)
  with_server(() => {
    fill_backlog(10_000)
    oldest = clerk().get("/orders")
    expect issues_ordered_by(buy_from(oldest.text_at("items.0.reader"), 100, 1)).is_empty()

    for room in 0..=3 {
      for route in ["purchases", "renewals"] {
        for needed in 1..=4 { pay_near_the_limit(route, needed, room) }
      }

      expect clerk().delete("/orders/{oldest.text_at("items.{room}.id")}").status() == 204
    }
  })
}
