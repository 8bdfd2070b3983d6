// The routes that record what happens to a subscription, and the history that they leave.
import error
import json { Json }
import server/http { Created, Reply, Request, Response }
import server/saved_state { Tx }
import server/verbs { Verbs }
import ./access { Clerk, clerk_role, Manager, manager_role, require_role }
import ./account { Adjustment, Event, Quantity }
import ./orders { OrderView }
import ./paging { PageQuery, PageView }
import ./state { database, Entry, IssueNumber, Note, Stamp, State }
import ./unasked { Asking, refuse_any_query }
import ./wording { NewReference, Reason }

pub fn add_routes(edit router: http.Router<Text>) {
  // A payment may make 10,000 orders.
  router.with(http.Options { cpu: 5s }, group => {
    group.write("POST /readers/:id/purchases", purchase)
    group.write("POST /readers/:id/renewals", renew)
  })

  router.write("POST /readers/:id/suspensions", suspend)
  router.write("POST /readers/:id/resumptions", resume)
  router.write("POST /readers/:id/corrections", correct)
  router.read("GET /readers/:id/entries", list)
}

// `issues` is how much the entry changed the balance.
data EntryView {
  id: Text,
  kind: Text,
  issues: Int,
  note: Text,
  reference: Text?,
  by: Text,
  at: Moment,
}

EntryView is Json { writes_null = true }

// `orders` is left out unless the entry is a payment that starts from a past issue.
data Recorded is Json { entry: EntryView, balance: Int, orders: List<OrderView>? = none }

fn kind_of(event: Event) -> Str {
  match event {
    :purchase(_) => "purchase"
    :renewal(_) => "renewal"
    :suspension => "suspension"
    :resumption => "resumption"
    :correction(_) => "correction"
  }
}

fn view(id: Str, entry: Entry) -> EntryView {
  EntryView {
    id,
    kind: kind_of(entry.event),
    issues: entry.event.bought() + entry.event.corrected(),
    note: entry.note,
    reference: entry.reference,
    by: entry.made.by,
    at: entry.made.at,
  }
}

data Sale is Json {
  issues: Quantity,
  note: Note = "",
  reference: NewReference?,
  start_issue: IssueNumber?,
}

fn purchase(clerk: Clerk, request: Request, id: Str, sale: Sale) -> Response {
  pay(clerk, request, id, :purchase(sale.issues), sale)
}

fn renew(clerk: Clerk, request: Request, id: Str, sale: Sale) -> Response {
  pay(clerk, request, id, :renewal(sale.issues), sale)
}

fn pay(clerk: Clerk, request: Request, reader_id: Str, event: Event, sale: Sale) -> Response {
  require event is :purchase(_) | :renewal(_)

  refuse_any_query(request)
  database.write(request, clerk.caller, (state, tx) => {
    require_role(tx.role, clerk_role)
    made = Stamp.of(tx)
    payment = Entry { reader_id, event, note: sale.note, made, reference: sale.reference }
    recorded = {
      match sale.start_issue {
        none => record_payment(edit state, edit tx, payment)
        some(start) => record_payment_from(edit state, edit tx, payment, start)
      }
    } catch Duplicate(duplicate) {
      return duplicate.response()
    }

    Created(recorded).respond()
  })
}

data Remark is Json { note: Note = "" }

fn suspend(clerk: Clerk, request: Request, id: Str, remark: Remark) -> Response {
  suspend_or_resume(clerk, request, id, :suspension, remark)
}

fn resume(clerk: Clerk, request: Request, id: Str, remark: Remark) -> Response {
  suspend_or_resume(clerk, request, id, :resumption, remark)
}

fn suspend_or_resume(
  clerk: Clerk,
  request: Request,
  reader_id: Str,
  event: Event,
  remark: Remark,
) -> Response {
  require event is :suspension | :resumption

  refuse_any_query(request)
  database.write(request, clerk.caller, (state, tx) => {
    require_role(tx.role, clerk_role)
    entry = Entry { reader_id, event, note: remark.note, made: Stamp.of(tx) }
    Created(record(edit state, edit tx, entry)).respond()
  })
}

data Correction is Json { issues: Adjustment, note: Note }

fn correct(manager: Manager, request: Request, id: Str, correction: Correction) -> Response {
  Correction { issues, note } = correction
  refuse_any_query(request)
  database.write(request, manager.caller, (state, tx) => {
    require_role(tx.role, manager_role)
    _ = error.check_field("note", Reason.of(note), "must say why the balance is being corrected")
    entry = Entry { reader_id: id, event: :correction(issues), note, made: Stamp.of(tx) }
    Created(record(edit state, edit tx, entry)).respond()
  })
}

// Saves an entry of any kind, together with what it does to its reader's account.
fn record(edit state: State, edit tx: Tx, entry: Entry) -> Recorded {
  var reader = state.reader(entry.reader_id)
  reader.account.apply(entry.event) catch refusal { fail refusal.error() }
  state.readers.put(entry.reader_id, reader)

  id = tx.new_id()
  state.entries.insert(id, entry)
  Recorded { entry: view(id, entry), balance: reader.account.balance() }
}

fn record_payment(edit state: State, edit tx: Tx, payment: Entry) -> Recorded {
  if state.earlier_payment(payment) is some(earlier_id) { fail Duplicate { earlier_id } }
  record(edit state, edit tx, payment)
}

fn record_payment_from(
  edit state: State,
  edit tx: Tx,
  payment: Entry,
  start: IssueNumber,
) -> Recorded {
  // These come first to set the order of refusals. An unknown reader gets their 404 before an
  // unknown issue does, and that comes before the 409 for a duplicate or for an open issue.
  _ = state.reader(payment.reader_id)
  _ = state.issue(start)

  recorded = record_payment(edit state, edit tx, payment)
  paid = payment.event.bought()
  placed = orders.place_from(edit state, edit tx, payment.reader_id, start, paid)
  Recorded { ..recorded, orders: placed }
}

data Duplicate { earlier_id: Text }
data ErrorView is Json { error: Text, message: Text }

// This has the shape of any other error, but an `error.Error`'s message can't hold an id.
fn Duplicate.response(self) -> Response {
  message = "Entry {@earlier_id} already records this reader's payment with that reference."
  http.json(409, json.encode(ErrorView { error: "duplicate_payment", message }))
}

fn list(asking: Asking<PageQuery>, request: Request, id: Str) -> PageView<EntryView> {
  database.read(request, state => {
    _ = state.reader(id)
    entries = state.entries.all_with_key(it => it.reader, id)
    asking.query.page_of(entries, (key, entry) => view(key, entry))
  })
}
