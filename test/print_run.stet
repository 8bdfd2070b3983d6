// Takes the built server through two print runs, with readers who have the longest names and
// addresses, and who all paid under the longest reference. It also kills the server, to see that
// the lists and the references are on the disk. Then it sends the largest supplement.
// test/run.stet and slow/largest.stet each run this scenario, at a size of their own.
import exec
import json { Json }
import tasks
import web
import ./harness { clerks_at_once, freeze_issue, is_refused, max_readers, max_waiting, post, timed }

data Reader is Json { id: Text }
data Summary is Json { copies: Int }
data Label is Json { reader: Text, charged: Int }
data Order is Json { status: Text }
data DetailsChange is Json { old_name: Text, name: Text }
data Page<T> { items: List<T>, next: Text? }
Page<T: Json> is Json
data Totals is Json { bought: Int, dispatched: Int, balance: Int }
data Report is Json { reconciled: Bool, totals: Totals, readers: List<Reader> }

fn payment() -> Text {
  json.object().put("issues", 3).put("reference", "É".repeat(50)).finish()
}

fn fill(clerk: web.Client, count: Int) {
  address = "a\r\n".repeat(250)
  details = json.object().put("name", "n".repeat(200)).put("address", address).finish()
  _ = tasks.map_index(clerks_at_once, _ => {
    for _ in 0..count / clerks_at_once {
      id = clerk.post_json<Reader>("/readers", details).id
      _ = clerk.post_json<json.RawJson>("/readers/{id}/purchases", payment())
    }
  })

  if count < max_readers { return }
  if post(clerk, "/readers", details).status != 409 { panic("the limit on readers isn't kept") }
}

// `page_at` fetches the page that a cursor leads to.
fn read_all<T: Owned + Copy, E>(page_at: fn(Str) -> Page<T> fails E) -> List<T> fails E {
  var items = List<T>(), from = ""
  loop {
    page = page_at(from)
    items.extend(page.items)
    from = page.next else return items
  }
}

fn check_list(manager: web.Client, number: Int, count: Int, charged: Int) {
  var readers = Set<Text>()
  labels =
    read_all(from => manager.get_json<Page<Label>>("/issues/{number}/list?limit=1000&from={from}"))
  for label in labels {
    if label.charged != charged or readers.has(label.reader) { panic("a label is wrong") }
    readers.add(label.reader)
  }

  if readers.size != count { panic("the list has {readers.size} readers") }
}

// Fills more than the largest page with one reader's changes.
fn rename_often(clerk: web.Client) {
  id = copy clerk.get_json<Page<Reader>>("/readers").items[0].id
  var made = List<DetailsChange>(), old_name = "n".repeat(200)
  for turn in 0..=1000 {
    name = turn.zero_pad(200)
    body = json.object().put("name", name).finish()
    request = web.Request { method: "PATCH", body: :bytes("application/json", body) }
    _ = clerk.request("/readers/{id}", request)
    made.push(DetailsChange { old_name, name })
    old_name = name
  }

  shown = read_all(
    from => clerk.get_json<Page<DetailsChange>>("/readers/{id}/changes?limit=1000&from={from}")
  )
  if shown != made { panic("the reader's changes are wrong") }
}

fn pay_again(clerk: web.Client) {
  for reader in clerk.get_json<Page<Reader>>("/readers").items {
    status = post(clerk, "/readers/{reader.id}/renewals", payment()).status
    if status != 409 { panic("a payment was entered again, and got no 409") }
  }
}

fn check_report(manager: web.Client, count: Int) {
  report = manager.get_json<Report>("/reconciliation")
  spent = Totals { bought: 3 * count, dispatched: 3 * count, balance: 0 }
  if not report.reconciled or report.totals != spent or report.readers.size != count {
    panic("the report is wrong")
  }
}

fn order(issue: Int, kind: Str) -> Text {
  json.object().put("issue", issue).put("kind", kind).put("note", "n".repeat(1000)).finish()
}

// Half of the orders are for replacements of issue 1, and half for late copies of issue 3.
fn fill_orders(clerk: web.Client) {
  ids = clerk.get_json<Report>("/reconciliation").readers.map(reader => copy reader.id)
  _ = tasks.map_index(clerks_at_once, first => {
    for at in first..max_waiting / 2 by clerks_at_once {
      id = ids[at]
      _ = clerk.post_json<json.RawJson>("/readers/{id}/renewals", `{"issues":1}`)
      _ = clerk.post_json<json.RawJson>("/readers/{id}/orders", order(1, "replacement"))
      _ = clerk.post_json<json.RawJson>("/readers/{id}/orders", order(3, "late"))
    }
  })

  expect_no_room(clerk, "/readers/{ids[0]}/orders", order(2, "replacement"))

  // The report would show this payment, if it were saved without its order.
  expect_no_room(clerk, "/readers/{ids[ids.size - 1]}/renewals", `{"issues":1,"start_issue":3}`)
}

fn expect_no_room(clerk: web.Client, path: Url, body: Str) {
  if not is_refused(post(clerk, path, body), "too_many_orders") {
    panic("the limit on orders isn't kept")
  }
}

fn send_supplement(clerk: web.Client, manager: web.Client) {
  _ = manager.post_json<json.RawJson>(
    "/issues",
    `{"number":3,"title":"Missed","date":"2027-05-01"}`,
  )
  freeze_issue(manager, 3, copies: 0)
  timed("ordering", () => fill_orders(clerk))
  timed("freezing a supplement", () => {
    summary = manager.post_json<Summary>("/supplements/1/freeze", "\{}")
    if summary.copies != max_waiting { panic("the supplement has {summary.copies} copies") }
  })

  timed("reading a supplement", () => {
    labels =
      read_all(from => manager.get_json<Page<Label>>("/supplements/1/list?limit=1000&from={from}"))
    if labels.size != max_waiting or labels.sum(it => it.charged) != max_waiting / 2 {
      panic("the supplement's labels are wrong")
    }
  })

  timed("reading the orders", () => {
    orders = read_all(from => manager.get_json<Page<Order>>("/orders?limit=1000&from={from}"))
    if orders.count(it => it.status == "sent") != max_waiting { panic("an order wasn't sent") }
  })

  report = manager.get_json<Report>("/reconciliation")
  if not report.reconciled or report.totals.balance != 0 { panic("the report is wrong") }
}

// `count` is the number of readers, in whole hundreds, and more than 5,000.
pub fn run(count: Int) {
  var server = harness.start()
  (clerk, manager) = harness.clerk_and_manager()
  timed("adding readers", () => fill(clerk, count))
  for number in 1..=2 {
    issue = json.object().put("number", number).put("title", "Double").put("date", "2027-04-01")
    _ = manager.post_json<json.RawJson>("/issues", issue.put("kind", "double").finish())
    timed("freezing", () => freeze_issue(manager, number, count))
  }

  _ = exec.stop(server, :kill, 0s)
  timed("restarting", () => server = harness.start())
  timed("freezing again", () => freeze_issue(manager, 1, count))
  timed("paying again", () => pay_again(clerk))
  timed("reading a list", () => check_list(manager, 2, count, charged: 1))
  timed("reconciling", () => check_report(manager, count))
  timed("renaming", () => rename_often(clerk))
  timed("searching", () => {
    found = clerk.get_json<Page<Reader>>("/readers?name=nobody")
    if not found.items.is_empty() { panic("the search found someone") }
  })

  send_supplement(clerk, manager)
  harness.stop(server)
}
