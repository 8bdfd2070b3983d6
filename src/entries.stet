// The routes that record what happens to a subscription, and the history that they leave.
import error
import json { Json }
import server/http { Created, Reply, Request, Response, SignedIn }
import server/verbs { Verbs }
import ./access { Clerk, Manager, require_role, role_that_records }
import ./account { Adjustment, Event, Quantity }
import ./orders { OrderView }
import ./paging { PageView, Wanted }
import ./state { database, Entry, IssueNumber, Note, Stamp }
import ./unasked { Asking, refuse_query }
import ./wording { NewReference, Reason }

pub fn add_routes(edit router: http.Router<Text>) {
  // A payment may make 10,000 orders.
  router.with(http.Options { cpu: 5s }, group => {
    group.write("POST /readers/:id/purchases", purchase)
    group.write("POST /readers/:id/renewals", renew)
  })

  router.write("POST /readers/:id/suspensions", suspend)
  router.write("POST /readers/:id/resumptions", resume)
  router.write("POST /readers/:id/corrections", correct)
  router.read("GET /readers/:id/entries", list)
}

// `issues` is how much the entry changed the balance.
data EntryView {
  id: Text,
  kind: Text,
  issues: Int,
  note: Text,
  reference: Text?,
  by: Text,
  at: Moment,
}

EntryView is Json { writes_null = true }

// `orders` is left out unless the entry is a payment that starts from a past issue.
data Recorded is Json { entry: EntryView, balance: Int, orders: List<OrderView>? }

fn kind_of(event: Event) -> Str {
  match event {
    :purchase(_) => "purchase"
    :renewal(_) => "renewal"
    :suspension => "suspension"
    :resumption => "resumption"
    :correction(_) => "correction"
  }
}

fn view(id: Str, entry: Entry) -> EntryView {
  EntryView {
    id,
    kind: kind_of(entry.event),
    issues: entry.event.bought() + entry.event.corrected(),
    note: entry.note,
    reference: entry.reference,
    by: entry.made.by,
    at: entry.made.at,
  }
}

data Sale is Json {
  issues: Quantity,
  note: Note = "",
  reference: NewReference?,
  start_issue: IssueNumber?,
}

fn purchase(clerk: Clerk, request: Request, id: Str, sale: Sale) -> Response {
  event = Event.purchase(sale.issues)
  record(clerk.caller, request, id, event, sale.note, sale.reference, sale.start_issue)
}

fn renew(clerk: Clerk, request: Request, id: Str, sale: Sale) -> Response {
  event = Event.renewal(sale.issues)
  record(clerk.caller, request, id, event, sale.note, sale.reference, sale.start_issue)
}

data Remark is Json { note: Note = "" }

fn suspend(clerk: Clerk, request: Request, id: Str, remark: Remark) -> Response {
  record(clerk.caller, request, id, :suspension, remark.note)
}

fn resume(clerk: Clerk, request: Request, id: Str, remark: Remark) -> Response {
  record(clerk.caller, request, id, :resumption, remark.note)
}

data Correction is Json { issues: Adjustment, note: Note }

fn correct(manager: Manager, request: Request, id: Str, correction: Correction) -> Response {
  record(manager.caller, request, id, :correction(correction.issues), correction.note)
}

fn record(
  caller: SignedIn<Text>,
  request: Request,
  reader_id: Str,
  event: Event,
  note: Note,
  reference: NewReference? = none,
  start_issue: IssueNumber? = none,
) -> Response {
  require (reference is none and start_issue is none) or event is :purchase(_) | :renewal(_)

  refuse_query(request)
  database.write(request, caller, (state, tx) => {
    require_role(tx.role, role_that_records(event))
    if event is :correction(_) {
      _ = error.check_field("note", Reason.of(note), "must say why the balance is being corrected")
    }

    var reader = state.reader(reader_id)
    if start_issue is some(start) { _ = state.issue(start) }
    entry = Entry { reader_id, event, note, made: Stamp.of(tx), reference }
    if state.earlier_payment(entry) is some(earlier) { return refuse_duplicate(earlier) }

    reader.account.apply(event) catch refusal { fail refusal.error() }
    state.readers.put(reader_id, reader)

    id = tx.new_id()
    state.entries.insert(id, entry)
    placed = if start_issue is some(start) {
      orders.place_from(edit state, edit tx, reader_id, start, paid: event.bought())
    } else {
      none
    }

    balance = reader.account.balance()
    Created(Recorded { entry: view(id, entry), balance, orders: placed }).respond()
  })
}

data ErrorView is Json { error: Text, message: Text }

// This has the shape of any other error, but an `error.Error`'s message can't hold an id.
fn refuse_duplicate(earlier_id: Str) -> Response {
  message = "Entry {earlier_id} already records this reader's payment with that reference."
  http.json(409, json.encode(ErrorView { error: "duplicate_payment", message }))
}

fn list(asking: Asking<Wanted>, request: Request, id: Str) -> PageView<EntryView> {
  wanted = asking.query
  database.read(request, state => {
    _ = state.reader(id)
    entries = state.entries.all_with_key(it => it.reader, id)
    paging.view(
      entries.page<EntryView>(wanted.from, wanted.limit, (key, entry) => view(key, entry))
    )
  })
}
