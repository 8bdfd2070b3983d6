// What the scenes share: the server on a simulated network, disk and clock, and its staff.
import json { Json }
import time
import server/scenarios { Reply, TestClient, as_user, checkpoint }
import ./main

pub const staff_settings: List<Str> = [
  "CLERK_TOKENS=cleo:cleo-token-0123456789,carl:carl-token-0123456789",
  "MANAGER_TOKENS=meg:meg-token-0123456789,max:max-token-0123456789",
]

// Texts that aren't empty, but print as nothing.
pub const invisible_texts: List<Str> = [
  "\u{200b}",    // a zero-width space
  " \u{feff} ",  // a byte order mark, as from an empty cell of a spreadsheet
  "\u{ad}",      // a soft hyphen
  "\u{3164}",    // a Hangul filler, which counts as a letter
  "\u{2800}",    // an empty Braille cell, which counts as a symbol
  "\u{0}",
]

pub fn with_server(scene: fn()) { scenarios.run(main.main, settings: staff_settings, scene) }

pub fn scene_time() -> Moment { Moment.from_ms(checkpoint().at) }

// Whether a time that a reply shows is within these two.
pub fn is_time_between(shown: Str, began: Moment, ended: Moment) -> Bool {
  time.parse(shown) is some(at) and began <= at <= ended
}

pub fn signed_in(name: Str) -> TestClient {
  as_user(name).with_header("authorization", "Bearer {name}-token-0123456789")
}

pub fn clerk() -> TestClient { signed_in("cleo") }
pub fn manager() -> TestClient { signed_in("meg") }

// Returns the new reader's id.
pub fn add_reader(name: Str) -> Text {
  clerk().post("/readers", details(name, "1 Elm St")).text_at("id")
}

pub fn details(name: Str, address: Str) -> Text {
  json.object().put("name", name).put("address", address).finish()
}

pub fn balance(reader_id: Str) -> Int { clerk().get("/readers/{reader_id}").int_at("balance") }

const usual_date: Str = "2027-04-01"

pub fn schedule(number: Int, kind: Str, date: Str = usual_date) {
  issue = json.object().put("number", number).put("title", "Issue {number}")
  body = issue.put("date", date).put("kind", kind).finish()
  expect manager().post("/issues", body).status() == 201
}

pub fn freeze_issue(number: Int) -> Reply { manager().post("/issues/{number}/freeze", "") }

// Makes a past issue, by scheduling it and freezing its list.
pub fn publish(number: Int, kind: Str, date: Str = usual_date) {
  schedule(number, kind, date)
  expect freeze_issue(number).status() == 201
}

// Publishes regular issues, from number 1 on.
pub fn publish_up_to(last: Int) {
  for number in 1..=last { publish(number, "regular") }
}

// Issues 7, 5 and 9 are frozen in that order, and 11 is open. Only 5 is a double.
pub fn set_up_schedule() {
  publish(7, "regular", "2027-01-15")
  publish(5, "double", "2027-02-15")
  publish(9, "regular", "2027-03-15")
  schedule(11, "regular", "2027-04-15")
}

pub fn freeze_supplement(number: Int) -> Reply {
  manager().post("/supplements/{number}/freeze", "")
}

// Freezes a new supplement, which has to have this many copies.
pub fn expect_supplement(number: Int, copies: Int) {
  reply = freeze_supplement(number)
  expect reply.status() == 201 and reply.int_at("supplement") == number
  expect reply.int_at("copies") == copies
}

// Whether a freeze was refused, with a message that names this number and no other.
pub fn is_out_of_order(reply: Reply, earliest: Int) -> Bool {
  reply.status() == 409
    and reply.text_at("error") == "out_of_order"
    and reply.text_at("message").words().filter_map(word => word.to_int()) == [earliest]
}

// Returns the id of a new reader who has bought that many issues.
pub fn subscriber(name: Str, issues: Int) -> Text {
  id = add_reader(name)
  buy(id, issues)
  id
}

pub fn buy(reader_id: Str, issues: Int) {
  sale = json.object().put("issues", issues).finish()
  expect clerk().post("/readers/{reader_id}/purchases", sale).status() == 201
}

pub fn renew(reader_id: Str, issues: Int) {
  sale = json.object().put("issues", issues).finish()
  expect clerk().post("/readers/{reader_id}/renewals", sale).status() == 201
}

pub fn payment(issues: Int, reference: Str) -> Text {
  json.object().put("issues", issues).put("reference", reference).finish()
}

pub fn payment_from(issues: Int, start_issue: Int) -> Text {
  json.object().put("issues", issues).put("start_issue", start_issue).finish()
}

pub fn buy_from(id: Str, issues: Int, first: Int) -> Reply {
  clerk().post("/readers/{id}/purchases", payment_from(issues, first))
}

// The reply is a payment's, which has to have been accepted.
pub fn issues_ordered_by(reply: Reply) -> List<Int> {
  expect reply.status() == 201
  List.filled_by(reply.int_at("orders.size"), at => reply.int_at("orders.{at}.issue"))
}

pub fn entry_count(id: Str) -> Int { clerk().get("/readers/{id}/entries").int_at("items.size") }

// Whether a payment was refused, with a message that names this entry.
pub fn is_duplicate_of(reply: Reply, entry_id: Str) -> Bool {
  reply.status() == 409
    and reply.text_at("error") == "duplicate_payment"
    and reply.text_at("message").words().has(entry_id)
}

pub fn order_copy(reader_id: Str, issue: Int, kind: Str) -> Reply {
  body = json.object().put("issue", issue).put("kind", kind).finish()
  clerk().post("/readers/{reader_id}/orders", body)
}

// Returns the id of a new order, which has to be accepted.
pub fn place_order(reader_id: Str, issue: Int, kind: Str) -> Text {
  reply = order_copy(reader_id, issue, kind)
  expect reply.status() == 201 and reply.text_at("status") == "waiting"
  reply.text_at("id")
}

pub fn is_refused(reply: Reply, code: Str) -> Bool {
  reply.status() == 409 and reply.text_at("error") == code
}

// The ids in a list of orders, which is read two at a time.
pub fn orders_in(path: Str) -> List<Text> {
  read_pages(path, 2).map(item => json.parse(item).at("id").text())
}

// A list's labels, each as "issue name kind supplement charged".
pub fn labels_in(path: Str) -> List<Text> {
  read_pages(path, 2).map(item => {
    label = json.parse(item)
    from = "{label.at("kind").text()} {label.at("supplement").opt_int() else 0}"
    "{label.at("issue").int()} {label.at("name").text()} {from} {label.at("charged").int()}"
  })
}

// Reads a whole list, `limit` items at a time, and returns each item's JSON. Every page but the
// last has to be full, and the last can't be empty unless it's the first.
pub fn read_pages(path: Str, limit: Int) -> List<Text> {
  var items = List<Text>(), from = ""
  loop {
    page = clerk().get("{path}{if path.has('?') { "&" } else { "?" }}limit={limit}&from={from}")
    size = page.int_at("items.size")
    for at in 0..size { items.push(page.json_at("items.{at}")) }
    if page.json_at("next") == "null" {
      expect size <= limit and (size > 0 or from == "")
      return items
    }

    expect size == limit and page.text_at("next") != from
    from = page.text_at("next")
  }
}

pub data DetailsChange is Json {
  old_name: Text,
  old_address: Text,
  name: Text,
  address: Text,
  by: Text,
}

// A reader's changes of name or address, which are read one to a page.
pub fn changes_of(reader_id: Str) -> List<DetailsChange> {
  read_pages("/readers/{reader_id}/changes", 1).map(item => json.decode<DetailsChange>(item))
}

// The names that a search finds.
pub fn search_for(typed: Str) -> List<Text> {
  found = read_pages("/readers?name={typed.percent_encode()}", 100)
  found.map(item => json.parse(item).at("name").text())
}
