import server/scenarios { anonymous }
import ./office {
  clerk, freeze_issue, freeze_supplement, manager, order_copy, schedule, subscriber, with_server,
}

with scenarios

// `status` is what the path gets without a query.
data Read { path: Text, takes: List<Text>, status: Int }

// Fills the server, and returns each read, both of what's there and of what isn't.
fn every_read() -> List<Read> {
  ann = subscriber("Ann", 2)
  for number in 1..=2 { schedule(number, "regular") }
  _ = (freeze_issue(1), order_copy(ann, 1, "replacement"), freeze_supplement(1))

  paged: List<Text> = ["from", "limit"]
  var reads: List<Read> = [
    Read { path: "/readers", takes: paged + ["name"], status: 200 },
    Read { path: "/orders", takes: paged + ["status"], status: 200 },
    Read { path: "/issues", takes: paged, status: 200 },
    Read { path: "/issues/2/list", takes: paged, status: 409 },
    Read { path: "/supplements", takes: paged, status: 200 },
    Read { path: "/reconciliation", takes: [], status: 200 },
  ]

  for (id, status) in [(ann, 200), ("nobody", 404)] {
    reads.push(Read { path: "/readers/{id}", takes: [], status })
    reads.push(Read { path: "/readers/{id}/orders", takes: paged + ["status"], status })
    for list in ["entries", "changes", "dispatches"] {
      reads.push(Read { path: "/readers/{id}/{list}", takes: paged, status })
    }
  }

  for (number, status) in [("1", 200), ("99", 404), ("-1", 404), ("one", 404)] {
    reads.push(Read { path: "/issues/{number}", takes: [], status })
    reads.push(Read { path: "/issues/{number}/list", takes: paged, status })
    reads.push(Read { path: "/supplements/{number}/list", takes: paged, status })
  }

  reads
}

test "each read takes its own parameters, and not those of another" {
  (name, value) = each(("from", "a"), ("limit", "1"), ("name", "Ann"), ("status", "sent"))
  with_server(() => {
    for Read { path, takes, status } in every_read() {
      expected = if takes.has(name) { status } else { 400 }
      expect clerk().get("{path}?{name}={value}").status() == expected
      for empty in ["{name}=", "&{name}&"] {
        // A limit has to be a number.
        expect clerk().get("{path}?{empty}").status()
          == if name == "limit" { 400 } else { expected }
      }

      expect manager().get("{path}?").status() == status
    }
  })
}

// The x keeps a drawn name from being one that the read knows.
test "no read answers while ignoring a parameter" (name: Text, value: Text) {
  unknown = "x{name.percent_encode()}={value.percent_encode()}"
  with_server(() => {
    for Read { path, takes, .. } in every_read() {
      known = takes.map(it => "{it}=&").join("")
      for query in [unknown, "{known}{unknown}", "{unknown}&{known}", "=1", "%ff"] {
        expect manager().get("{path}?{query}").status() == 400
      }

      expect anonymous().get("{path}?{unknown}").status() == 401
    }
  })
}

test "a parameter that a read takes isn't ignored when it's escaped, or sent twice" {
  with_server(() => {
    _ = (subscriber("Ann", 1), subscriber("Bo", 1))
    expect clerk().get("/readers?%6Eame=Bo").int_at("items.size") == 1
    expect clerk().get("/readers?name=Ann&name=Bo").status() == 400
  })
}
