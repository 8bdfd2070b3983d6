// The payment that makes the most orders, which is a late copy of each of 10,000 issues. Run this
// as slow/largest.stet is run.
import json { Json }
import web
import ../test/harness { freeze_issue, is_refused, max_waiting, post, timed }

data Created is Json { id: Text }
data Reader is Json { balance: Int }
data Order is Json { issue: Int }
data Recorded is Json { balance: Int, orders: List<Order> }

fn publish(manager: web.Client) {
  for number in 0..max_waiting {
    issue = json.object().put("number", number).put("title", "Daily").put("date", "2027-04-01")
    _ = manager.post_json<json.RawJson>("/issues", issue.finish())
    freeze_issue(manager, number, copies: 0)
  }
}

fn pay(clerk: web.Client, reader_id: Str) -> web.Response {
  sale = json.object().put("issues", max_waiting).put("start_issue", 0).finish()
  post(clerk, "/readers/{reader_id}/purchases", sale, headers: [("idempotency-key", "sale-1")])
}

// One order is waiting, so the payment's last order is one too many.
fn pay_without_room(clerk: web.Client, reader_id: Str) {
  other = clerk.post_json<Created>("/readers", `{"name":"Bo","address":"2 Oak St"}`)
  order = clerk.post_json<Created>("/readers/{other.id}/orders", `{"issue":0,"kind":"late"}`)
  reply = pay(clerk, reader_id)
  if not is_refused(reply, "too_many_orders") {
    panic("a payment with no room for its orders got {reply.status}")
  }

  for list in ["entries", "orders"] {
    page = clerk.get_json<json.RawJson>("/readers/{reader_id}/{list}")
    if page.text() != `{"items":[],"next":null}` { panic("a refused payment left {list}") }
  }

  if clerk.get_json<Reader>("/readers/{reader_id}").balance != 0 { panic("it was credited") }
  _ = clerk.request("/orders/{order.id}", web.Request { method: "DELETE" })
}

fn pay_and_retry(clerk: web.Client, reader_id: Str) {
  reply = pay(clerk, reader_id)
  if reply.status != 201 { panic("the payment got {reply.status}") }
  recorded = json.decode<Recorded>(reply.body)
  if recorded.balance != max_waiting
      or recorded.orders != List.filled_by(max_waiting, issue => Order { issue }) {
    panic("the payment's balance or orders are wrong")
  }

  retry = pay(clerk, reader_id)
  if retry.status != 201 or retry.body != reply.body { panic("the retry got {retry.status}") }
}

fn main() {
  server = harness.start()
  (clerk, manager) = harness.clerk_and_manager()
  timed("publishing", () => publish(manager))
  ann = clerk.post_json<Created>("/readers", `{"name":"Ann","address":"1 Elm St"}`)
  timed("paying without room", () => pay_without_room(clerk, ann.id))
  timed("paying", () => pay_and_retry(clerk, ann.id))
  harness.stop(server)
}
