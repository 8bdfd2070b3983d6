import tasks
import server/scenarios { becomes_true, kill, start, stored_rows, wait }
import ./office {
  balance, clerk, freeze_issue, is_out_of_order, is_time_between, manager, publish, scene_time,
  schedule, signed_in, subscriber, with_server,
}

with scenarios

test "a list has just the readers who have issues left and aren't suspended" {
  with_server(() => {
    (ann, bo) = (subscriber("Ann", 1), subscriber("Bo", 3))
    unpaid = office.add_reader("Cy")
    expect clerk().post("/readers/{bo}/suspensions", "\{}").status() == 201
    for number in 1..=3 { schedule(number, "regular") }
    expect clerk().get("/issues/1/list").text_at("error") == "not_frozen"

    frozen = freeze_issue(1)
    expect frozen.status() == 201 and frozen.int_at("copies") == 1
    expect clerk().get("/issues/1/list").text_at("items.0.reader") == ann
    expect balance(ann) == 0 and balance(bo) == 3 and balance(unpaid) == 0

    expect freeze_issue(2).int_at("copies") == 0
    expect clerk().post("/readers/{bo}/resumptions", "\{}").status() == 201
    expect freeze_issue(3).int_at("copies") == 1 and balance(bo) == 2
    received = clerk().get("/readers/{bo}/dispatches")
    expect received.int_at("items.size") == 1 and received.int_at("items.0.issue") == 3
    expect freeze_issue(4).status() == 404
  })
}

test "a double uses two issues, or a reader's last one" {
  with_server(() => {
    ids = [subscriber("Ann", 1), subscriber("Bo", 2), subscriber("Cy", 3)]
    schedule(1, "double")
    expect freeze_issue(1).int_at("copies") == 3

    list = clerk().get("/issues/1/list")
    expect [0, 1, 2].map(at => list.int_at("items.{at}.charged")) == [1, 2, 2]
    expect ids.map(id => balance(id)) == [0, 0, 1]
  })
}

test "nothing that happens later changes a frozen list, or charges for it again" {
  with_server(() => {
    ann = subscriber("Ann", 5)
    schedule(1, "regular")
    first = freeze_issue(1)
    list = clerk().get("/issues/1/list")

    late = subscriber("Bo", 5)
    expect clerk().patch("/readers/{ann}", `{"name":"Ann Oak","address":"2 Oak St"}`).status()
      == 200
    expect manager().patch("/issues/1", `{"kind":"double"}`).text_at("error") == "frozen"
    expect manager().delete("/issues/1").text_at("error") == "frozen"
    kill()
    start([])

    again = freeze_issue(1)
    expect again.status() == 200 and again.body == first.body
    expect clerk().get("/issues/1/list").body == list.body
    expect clerk().get("/issues/1").text_at("frozen_at") == first.text_at("frozen_at")
    expect balance(ann) == 4 and balance(late) == 5

    publish(2, "regular")
    expect clerk().get("/issues/2/list").text_at("items.0.address") == "2 Oak St"
  })
}

test "a list says who froze it and when, whoever repeats the freeze" {
  with_server(() => {
    for number in 1..=2 { schedule(number, "regular") }
    wait(1m)
    began = scene_time()
    first = freeze_issue(1)
    expect first.text_at("frozen_by") == "meg"
    expect is_time_between(first.text_at("frozen_at"), began, scene_time())

    wait(1m)
    deputy = signed_in("max")
    expect deputy.post("/issues/1/freeze", "").body == first.body
    expect deputy.post("/issues/2/freeze", "").text_at("frozen_by") == "max"
  })
}

// Returns the status of a freeze of issue 0 or 1, which is sent again if it came too soon.
fn freeze_in_turn(number: Int) -> Int {
  reply = freeze_issue(number)
  if number == 0 or not is_out_of_order(reply, 0) { return reply.status() }
  expect becomes_true(1m, () => clerk().get("/issues/0/list").status() == 200)
  freeze_issue(number).status()
}

test "freezes that arrive together charge once, and never spend the same issue twice" {
  with_server(() => {
    (ann, bo) = (subscriber("Ann", 1), subscriber("Bo", 9))
    for number in 0..2 { schedule(number, "double") }
    statuses = simulate(only: [], () => tasks.map_index(4, i => freeze_in_turn(i % 2)))

    expect statuses.sorted() == [200, 200, 201, 201]
    expect balance(ann) == 0 and balance(bo) == 5
    expect clerk().get("/readers/{ann}/dispatches").int_at("items.size") == 1
  })
}

test "a freeze that's sent anything is refused, even if the issue is already frozen" {
  with_server(() => {
    ann = subscriber("Ann", 2)
    schedule(1, "regular")
    for is_frozen in [false, true] {
      for body in [`{"dry_run":true}`, "not json", "[]", "null", " ", "\{}\{}"] {
        expect manager().post("/issues/1/freeze", body).status() == 400
      }

      for query in ["dry_run=true", "dry_run", "dry_run=", "=true"] {
        expect manager().post("/issues/1/freeze?{query}", "").status() == 400
      }

      expect clerk().get("/issues/1/list").status() == if is_frozen { 200 } else { 409 }
      expect balance(ann) == if is_frozen { 1 } else { 2 }
      expect manager().post("/issues/1/freeze", "\{}").status() == if is_frozen { 200 } else { 201 }
    }

    expect manager().post("/issues/1/freeze?", " \{ }\n").status() == 200
  })
}

fn expect_freeze(number: Int, copies: Int) {
  reply = freeze_issue(number)
  expect reply.status() == 201 and reply.int_at("copies") == copies
}

test "issues are frozen in order of date, and then of number" {
  with_server(() => {
    (ann, bo) = (subscriber("Ann", 2), subscriber("Bo", 6))
    schedule(1, "regular", "2027-01-15")
    schedule(2, "regular", "2027-02-15")
    schedule(12, "double", "2027-12-01")

    before = stored_rows()
    expect is_out_of_order(freeze_issue(12), 1) and stored_rows() == before
    first = manager().post("/issues/1/freeze", "\{}")
    expect first.status() == 201 and first.int_at("copies") == 2
    expect balance(ann) == 1 and balance(bo) == 5
    expect is_out_of_order(freeze_issue(12), 2)

    schedule(900, "regular", "2027-02-01")
    schedule(3, "regular", "2027-02-15")
    expect is_out_of_order(freeze_issue(2), 900)
    expect_freeze(900, copies: 2)
    expect balance(ann) == 0 and balance(bo) == 4
    expect is_out_of_order(freeze_issue(3), 2)
    expect manager().delete("/issues/2").status() == 204
    expect_freeze(3, copies: 1)
    expect balance(bo) == 3

    schedule(4, "regular", "2027-01-01")
    again = freeze_issue(1)
    expect again.status() == 200 and again.body == first.body
    expect is_out_of_order(freeze_issue(12), 4)
    expect manager().patch("/issues/4", `{"date":"2028-01-01"}`).status() == 200
    expect_freeze(12, copies: 1)
    expect balance(bo) == 1
  })
}

test "the order holds for the furthest dates and numbers" {
  with_server(() => {
    schedule(0, "regular", "9999-12-31")
    schedule(999_999_999, "regular", "0001-01-01")
    expect is_out_of_order(freeze_issue(0), 999_999_999)
    for number in [999_999_999, 0] { expect_freeze(number, copies: 0) }
  })
}
