import tasks
import server/scenarios { kill, start, stored_rows, wait }
import ./office {
  add_reader, balance, clerk, expect_supplement, freeze_issue, freeze_supplement, is_out_of_order,
  is_refused, manager, order_copy, orders_in, place_order, publish, read_pages, renew, schedule,
  signed_in, subscriber, with_server,
}

with scenarios

test "a late copy costs what it would have on the list, and needs issues left" {
  with_server(() => {
    publish(1, "double")
    ids = [add_reader("Ann"), subscriber("Bo", 1), subscriber("Cy", 2), subscriber("Di", 3)]
    orders = ids.map(id => place_order(id, 1, "late"))
    expect clerk().get("/orders").json_at("items.1.supplement") == "null"

    expect_supplement(1, copies: 3)
    expect ids.map(id => balance(id)) == [0, 0, 0, 1]
    expect orders_in("/orders?status=waiting") == [orders[0]]
    expect orders_in("/orders?status=sent") == orders[1..]
    expect clerk().get("/orders").int_at("items.1.supplement") == 1
    expect is_refused(order_copy(ids[3], 1, "late"), "already_sent")
    expect is_refused(clerk().delete("/orders/{orders[3]}"), "not_waiting")
    expect order_copy(ids[3], 1, "replacement").status() == 201
  })
}

test "a replacement is free, needs no balance, and may be ordered again once it's sent" {
  with_server(() => {
    ids = [subscriber("Ann", 1), subscriber("Bo", 5)]
    publish(1, "double")
    for number in 1..=2 {
      for id in ids { _ = place_order(id, 1, "replacement") }
      expect_supplement(number, copies: 2)
      expect ids.map(id => balance(id)) == [0, 3]
    }
  })
}

test "nothing goes to a suspended reader or for a cancelled order, and the number stays free" {
  with_server(() => {
    (ann, bo) = (subscriber("Ann", 5), add_reader("Bo"))
    publish(1, "regular")
    renew(bo, 5)
    expect clerk().delete("/orders/{place_order(bo, 1, "late")}").status() == 204
    expect is_refused(freeze_supplement(1), "nothing_to_send")

    _ = (place_order(ann, 1, "replacement"), place_order(bo, 1, "late"))
    for id in [ann, bo] { _ = clerk().post("/readers/{id}/suspensions", "\{}") }
    before = stored_rows()
    expect is_refused(freeze_supplement(1), "nothing_to_send") and stored_rows() == before

    for id in [ann, bo] { _ = clerk().post("/readers/{id}/resumptions", "\{}") }
    expect_supplement(1, copies: 2)
    expect balance(ann) == 4 and balance(bo) == 4
  })
}

test "late copies go by date and then by number, whatever order they were frozen or asked for in" {
  with_server(() => {
    publish(1, "regular", "9999-12-31")
    publish(10, "regular", "2027-02-15")
    publish(9, "regular", "2027-02-15")
    publish(999_999_999, "regular", "0001-01-01")
    ann = add_reader("Ann")
    orders = [1, 10, 9, 999_999_999].map(issue => place_order(ann, issue, "late"))
    for number in 1..=4 {
      renew(ann, 1)
      expect_supplement(number, copies: 1)
      expect orders_in("/orders?status=waiting") == orders[..4 - number]
    }
  })
}

test "supplements are numbered in turn, and a repeat changes nothing" {
  with_server(() => {
    ann = subscriber("Ann", 1)
    publish(1, "regular")
    expect is_out_of_order(freeze_supplement(2), 1)
    _ = place_order(ann, 1, "replacement")
    expect freeze_supplement(0).status() == 404
    expect is_out_of_order(freeze_supplement(Int.max_value()), 1)
    first = freeze_supplement(1)
    expect first.status() == 201 and first.text_at("frozen_by") == "meg"

    _ = place_order(ann, 1, "replacement")
    wait(1m)
    kill()
    start([])
    before = stored_rows()
    again = signed_in("max").post("/supplements/1/freeze", "\{}")
    expect again.status() == 200 and again.body == first.body
    expect manager().post("/supplements/1/freeze", `{"dry_run":true}`).status() == 400
    expect is_out_of_order(freeze_supplement(3), 2) and stored_rows() == before

    second = signed_in("max").post("/supplements/2/freeze", "")
    expect second.text_at("frozen_by") == "max"
    expect read_pages("/supplements", 1) == [first.body, second.body]
  })
}

test "a label has the name and address at the freeze, and nothing later changes it" {
  with_server(() => {
    ann = subscriber("Ann", 1)
    publish(1, "regular")
    _ = place_order(ann, 1, "replacement")
    _ = clerk().patch("/readers/{ann}", `{"name":"Ann Oak","address":"2 Oak St"}`)
    expect_supplement(1, copies: 1)
    _ = clerk().patch("/readers/{ann}", `{"name":"Ann Ash","address":"3 Ash St"}`)

    labels =
      ["/issues/1/list", "/supplements/1/list"].map(path => manager().get(path).json_at("items.0"))
    expect labels[0].replace(ann, "ann")
      == `{"issue":1,"reader":"ann","name":"Ann","address":"1 Elm St",`
        + `"charged":1,"kind":"main","supplement":null}`
    expect labels[1].replace(ann, "ann")
      == `{"issue":1,"reader":"ann","name":"Ann Oak","address":"2 Oak St",`
        + `"charged":0,"kind":"replacement","supplement":1}`
    expect read_pages("/readers/{ann}/dispatches", 1) == labels
  })
}

test "when a cancellation races a freeze, the order is sent or cancelled, but not both" {
  with_server(() => {
    publish(1, "regular")
    ann = subscriber("Ann", 1)
    path = "/orders/{place_order(ann, 1, "late")}"
    (cancelled, frozen) =
      simulate(only: [], () => tasks.all(() => clerk().delete(path), () => freeze_supplement(1)))

    expect (cancelled.status(), frozen.status(), balance(ann)) is (204, 409, 1) | (409, 201, 0)
  })
}

test "when a supplement races an issue for a reader's last one, just one gets it" {
  with_server(() => {
    publish(1, "regular", "2027-01-15")
    schedule(2, "regular")
    ann = subscriber("Ann", 1)
    _ = place_order(ann, 1, "late")
    (issue, supplement) =
      simulate(only: [], () => tasks.all(() => freeze_issue(2), () => freeze_supplement(1)))

    expect (issue.int_at("copies"), supplement.status()) is (1, 409) | (0, 201)
    expect balance(ann) == 0
  })
}

// The worked example races sixteen, but is too long to be run in many orders.
test "freezes of a supplement that arrive together send and charge once" {
  with_server(() => {
    publish(1, "double")
    ann = subscriber("Ann", 5)
    _ = place_order(ann, 1, "late")
    replies = simulate(only: [], () => tasks.map_index(3, _ => freeze_supplement(1)))

    expect replies.map(reply => reply.status()).sorted() == [200, 200, 201]
    expect replies.all(reply => reply.body == replies[0].body) and balance(ann) == 3
  })
}
