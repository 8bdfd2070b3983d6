import json
import server/scenarios { kill, start }
import ./office {
  add_reader, changes_of, clerk, details, freeze_supplement, manager, order_copy, publish,
  read_pages, renew, schedule, subscriber, with_server,
}

with scenarios

// One number from each item of a list, which has to be the same at each page size up to five.
fn numbers(path: Str, field: Str) -> List<Int> {
  whole = read_pages(path, 1000)
  for limit in 1..=5 { expect read_pages(path, limit) == whole }
  whole.map(item => json.parse(item).at(field).int())
}

test "a reader's entries are paged oldest first, with nobody else's" {
  with_server(() => {
    (ann, bo) = (add_reader("Ann"), add_reader("Bo"))
    for issues in [5, 1, 4, 2, 3] {
      _ = clerk().post("/readers/{ann}/purchases", "\{\"issues\":{issues}}")
      _ = clerk().post("/readers/{bo}/renewals", "\{\"issues\":{issues + 10}}")
      if issues == 4 {
        kill()
        start([])
      }
    }

    expect numbers("/readers/{ann}/entries", "issues") == [5, 1, 4, 2, 3]
    expect numbers("/readers/{bo}/entries", "issues") == [15, 11, 14, 12, 13]

    // A cursor from one reader's history starts another's from the top.
    cursor = clerk().get("/readers/{ann}/entries?limit=2").text_at("next")
    expect clerk().get("/readers/{bo}/entries?from={cursor}").body
      == clerk().get("/readers/{bo}/entries").body
  })
}

test "a reader's changes are paged oldest first, with nobody else's" {
  with_server(() => {
    ids = [add_reader("Ann"), add_reader("Bo")]
    for house in 0..12 {
      for id in ids { _ = clerk().patch("/readers/{id}", details(id, "{house}")) }
    }

    for at, id in ids {
      expect changes_of(id).map(it => "{it.name} {it.address}")
        == List.filled_by(12, house => "{id} {house}")

      cursor = clerk().get("/readers/{ids[1 - at]}/changes?limit=2").text_at("next")
      expect clerk().get("/readers/{id}/changes?from={cursor}").int_at("items.size") == 12
    }
  })
}

test "a reader's dispatches are paged by issue, whatever order those were frozen in" {
  with_server(() => {
    (ann, bo) = (subscriber("Ann", 9), subscriber("Bo", 2))
    for number in [10, 9, 0, 100, 2] { publish(number, "regular") }

    expect numbers("/readers/{ann}/dispatches", "issue") == [0, 2, 9, 10, 100]
    expect numbers("/readers/{bo}/dispatches", "issue") == [9, 10]
    expect read_pages("/readers/{bo}/dispatches", 1).all(item => item.contains(bo))
    expect clerk().get("/readers/nobody/dispatches").status() == 404
  })
}

test "an issue's list is paged without running into the next issue's" {
  with_server(() => {
    for issues in [4, 1, 3, 2] { _ = subscriber("Ann", issues) }
    for number in 1..=2 { publish(number, "double") }

    expect numbers("/issues/1/list", "charged") == [2, 1, 2, 2]
    expect numbers("/issues/2/list", "charged") == [2, 1]
  })
}

test "the schedule is paged by number, even if a page's last issue is then canceled" {
  with_server(() => {
    for number in [10, 999_999_999, 0, 9, 2] { schedule(number, "regular") }
    expect numbers("/issues", "number") == [0, 2, 9, 10, 999_999_999]

    cursor = clerk().get("/issues?limit=2").text_at("next")
    expect manager().delete("/issues/2").status() == 204
    expect clerk().get("/issues?limit=2&from={cursor}").int_at("items.0.number") == 9
  })
}

test "a search's pages skip the readers who don't match" {
  with_server(() => {
    for at, name in ["Bo", "Ann", "Bo", "Bo", "Joanna", "Anne", "Bo"] {
      _ = subscriber(name, at + 1)
    }

    expect numbers("/readers?name=ann", "balance") == [2, 5, 6]
  })
}

test "a page has 100 items, unless it's asked for from 1 to 1,000" {
  with_server(() => {
    for number in 0..101 { schedule(number, "regular") }
    expect clerk().get("/issues").int_at("items.size") == 100
    expect clerk().get("/issues?limit=1000").int_at("items.size") == 101
    for limit in [0, 1001] { expect clerk().get("/issues?limit={limit}").status() == 400 }
  })
}

test "a supplement's labels are paged by issue and reader, and a reader's by issue and age" {
  with_server(() => {
    (ann, bo) = (add_reader("Ann"), subscriber("Bo", 9))
    for number in [10, 9] { publish(number, "double") }

    renew(ann, 3)
    for (id, kind) in [(bo, "replacement"), (ann, "late")] {
      for issue in [10, 9] { _ = order_copy(id, issue, kind) }
    }

    _ = freeze_supplement(1)
    for number in 2..=10 {
      _ = order_copy(ann, 9, "replacement")
      _ = freeze_supplement(number)
    }

    expect numbers("/supplements/1/list", "issue") == [9, 9, 10, 10]
    expect numbers("/supplements/1/list", "charged") == [2, 0, 1, 0]
    expect numbers("/issues/9/list", "charged") == [2]
    expect numbers("/readers/{bo}/dispatches", "charged") == [2, 0, 2, 0]
    expect numbers("/readers/{ann}/dispatches", "supplement") == [1, 2, 3, 4, 5, 6, 7, 8, 9, 10, 1]
    for number in [-1, 0, 11] {
      expect clerk().get("/supplements/{number}/list").status() == 404
    }
  })
}
