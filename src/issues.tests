import json
import server/scenarios
import ./office { clerk, freeze_issue, invisible_texts, manager, schedule, with_server }

with scenarios

test "the manager schedules issues, which are listed by number" {
  with_server(() => {
    schedule(10, "double")
    spring = manager().post("/issues", `{"number":9,"title":"Spring","date":"2027-03-15"}`)
    expect spring.status() == 201 and spring.text_at("kind") == "regular"

    listed = clerk().get("/issues")
    expect listed.int_at("items.0.number") == 9 and listed.text_at("items.0.date") == "2027-03-15"
    expect listed.int_at("items.1.number") == 10 and listed.text_at("items.1.kind") == "double"
  })
}

test "an issue needs a free number, a real date and a known kind" {
  with_server(() => {
    schedule(1, "regular")
    taken = manager().post("/issues", `{"number":1,"title":"Again","date":"2027-03-15"}`)
    expect taken.status() == 409 and taken.text_at("error") == "number_taken"
    for body in [
      `{"number":-1,"title":"Spring","date":"2027-03-15"}`,
      `{"number":1000000000,"title":"Spring","date":"2027-03-15"}`,
      `{"number":2,"title":" ","date":"2027-03-15"}`,
      `{"number":2,"title":"Spring","date":"2027-02-30"}`,
      `{"number":2,"title":"Spring","date":"2027-03-15","kind":"triple"}`,
    ] {
      expect manager().post("/issues", body).status() == 400
    }

    expect clerk().get("/issues").int_at("items.size") == 1
  })
}

test "a title that prints as nothing is refused" {
  with_server(() => {
    schedule(1, "regular")
    for title in invisible_texts {
      issue = json.object().put("number", 2).put("title", title).put("date", "2027-03-15")
      expect manager().post("/issues", issue.finish()).status() == 400
      expect manager().patch("/issues/1", json.object().put("title", title).finish()).status()
        == 400
    }
  })
}

test "a scheduled issue can be marked as double, or canceled" {
  with_server(() => {
    schedule(1, "regular")
    expect manager().patch("/issues/1", `{"kind":"double"}`).status() == 200
    shown = clerk().get("/issues/1")
    expect shown.text_at("kind") == "double" and shown.text_at("title") == "Issue 1"

    expect manager().delete("/issues/1").status() == 204
    expect clerk().get("/issues/1").status() == 404
    expect manager().patch("/issues/1", `{"kind":"regular"}`).status() == 404
    expect manager().delete("/issues/1").status() == 404
  })
}

test "an issue's title and date can be changed, and a freeze keeps them" {
  with_server(() => {
    schedule(1, "double")
    expect manager().patch("/issues/1", `{"title":"Late"}`).text_at("date") == "2027-04-01"
    expect manager().patch("/issues/1", `{"date":"2027-05-02"}`).status() == 200
    expect manager().patch("/issues/1", `{"kind":null}`).status() == 400
    _ = freeze_issue(1)
    shown = clerk().get("/issues/1")
    expect shown.text_at("title") == "Late" and shown.text_at("date") == "2027-05-02"
    expect shown.text_at("kind") == "double"
  })
}
