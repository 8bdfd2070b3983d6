// Fills the built server with readers, while the clerks race for the last places, and freezes a
// list of them all. Their details are short, to keep this quick. slow/largest.stet has the longest.
import json
import tasks
import web
import ./harness { clerks_at_once, freeze_issue, max_readers, post }

// Returns false if the reader is refused for lack of room.
fn subscribe(clerk: web.Client) -> Bool {
  reply = post(clerk, "/readers", `{"name":"Ann","address":"1 Elm St"}`)
  answer = json.parse(reply.body)
  if reply.status == 409 and answer.at("message").text().contains("100,000") { return false }
  if reply.status != 201 { panic("adding a reader got {reply.status}") }
  _ = clerk.post_json<json.RawJson>("/readers/{answer.at("id").text()}/purchases", `{"issues":1}`)
  true
}

fn main() {
  server = harness.start()
  (clerk, manager) = harness.clerk_and_manager()
  added = tasks.map_index(clerks_at_once, _ => {
    var count = 0
    while count <= max_readers / clerks_at_once and subscribe(clerk) { count += 1 }
    count
  })

  if added.sum() != max_readers { panic("the server took {added.sum()} readers") }
  if subscribe(clerk) { panic("the server took one reader too many") }

  _ = manager.post_json<json.RawJson>("/issues", `{"number":1,"title":"Full","date":"2027-04-01"}`)
  freeze_issue(manager, 1, max_readers)
  harness.stop(server)
}
