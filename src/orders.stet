// The routes for orders of late copies and replacements.
import format
import json { Json }
import server/http { Created, Reply, Request, Response }
import server/saved_state { Tx }
import server/verbs { Verbs }
import ./access { Clerk, clerk_role, require_role }
import ./account { OrderKind, Quantity }
import ./late_start { issues_to_order }
import ./paging { PageQuery, PageView }
import ./refusals { Refusal }
import ./state { database, IssueNumber, Note, Order, Stamp, State, Status }
import ./unasked { Asking, refuse_body, refuse_any_query }

pub fn add_routes(edit router: http.Router<Text>) {
  router.write("POST /readers/:id/orders", place)
  router.write("DELETE /orders/:id", cancel)
  router.read("GET /orders", list)
  router.read("GET /readers/:id/orders", list_for_reader)
}

pub data OrderView {
  id: Text,
  reader: Text,
  issue: Int,
  kind: OrderKind,
  note: Text,
  status: Status,
  supplement: Int?,
  made_by: Text,
  made_at: Moment,
  cancelled_by: Text?,
  cancelled_at: Moment?,
}

pub OrderView is Json { writes_null = true }

fn view(id: Str, order: Order) -> OrderView {
  OrderView {
    id,
    reader: order.reader_id,
    issue: order.issue,
    kind: order.kind,
    note: order.note,
    status: order.status(),
    supplement: order.supplement,
    made_by: order.made.by,
    made_at: order.made.at,
    cancelled_by: order.cancelled?.by,
    cancelled_at: order.cancelled?.at,
  }
}

// The first reason that this new order can't be taken.
fn refusal(state: State, order: Order) -> Refusal? {
  if not state.is_frozen(order.issue) { return :not_frozen }

  was_sent = state.was_sent(order.issue, order.reader_id)
  if order.kind is :late and was_sent { return :already_sent }
  if order.kind is :replacement and not was_sent { return :never_sent }

  if state.is_on_order(order.issue, order.reader_id) { return :already_ordered }
  if not has_room_for(state, 1) { return :too_many_orders }

  none
}

const max_waiting = 10_000

fn has_room_for(state: State, new_orders: Size) -> Bool {
  state.orders.count_by(it => it.status, Status.waiting.name) + new_orders <= max_waiting
}

data NewOrder is Json { issue: IssueNumber, kind: OrderKind, note: Note = "" }

fn place(clerk: Clerk, request: Request, id: Str, new: NewOrder) -> Response {
  refuse_any_query(request)
  database.write(request, clerk.caller, (state, tx) => {
    require_role(tx.role, clerk_role)
    _ = state.reader(id)
    _ = state.issue(new.issue)
    made = Stamp.of(tx)
    order = Order { reader_id: id, issue: new.issue, kind: new.kind, note: new.note, made }
    Created(add(edit state, edit tx, order)).respond()
  })
}

fn add(edit state: State, edit tx: Tx, order: Order) -> OrderView {
  claim if succeeds {
    waiting_for(old state, order.copy_key()) == 0 and waiting_for(state, order.copy_key()) <= 1
  }

  claim every key: (Int, Text) {
    key == order.copy_key() or waiting_for(state, key) == waiting_for(old state, key)
  }

  if refusal(state, order) is some(reason) { fail reason.error() }

  id = tx.new_id()
  state.orders.insert(id, order)
  view(id, order)
}

// Makes the orders of a payment that starts from a past issue. This is part of the payment's own
// change, so if one of them is refused, nothing is saved.
pub fn place_from(
  edit state: State,
  edit tx: Tx,
  reader_id: Str,
  start: IssueNumber,
  paid: Quantity,
) -> List<OrderView> {
  // Nothing is charged, and the payment is left as it was recorded.
  claim identical(state, State { ..old state, orders: state.orders })

  if not state.is_frozen(start) { fail Refusal.not_frozen.error() }

  issues = issues_to_order(state, reader_id, start, paid)
  if not has_room_for(state, issues.size) { fail Refusal.no_room_for_payment.error() }

  made = Stamp.of(tx)
  var placed = List<OrderView>()
  for issue in issues {
    invariant every key: (Int, Text) {
      (was, now) = (waiting_for(old state, key), waiting_for(state, key))
      now == was or (was == 0 and now <= 1)
    }

    invariant every id: Text {
      if (old state).orders.row(id) is none and state.orders.row(id) is some(order) {
        waiting_for(old state, order.copy_key()) == 0
      }
    }

    placed.push(add(edit state, edit tx, Order { reader_id, issue, kind: :late, note: "", made }))
  }

  placed
}

spec fn waiting_for(state: State, copy_key: (Int, Text)) -> Int {
  state.orders.rows_with(it => it.waiting, copy_key).size()
}

fn cancel(clerk: Clerk, request: Request, id: Str, body: http.Body) -> Response {
  refuse_body(body)
  refuse_any_query(request)
  database.write(request, clerk.caller, (state, tx) => {
    require_role(tx.role, clerk_role)
    order = state.order(id)
    if order.status() is not :waiting { fail Refusal.not_waiting.error() }

    state.orders.put(id, Order { ..order, cancelled: Stamp.of(tx) })
    http.empty(204)
  })
}

data Search is http.Query { status: Status?, page: format.Flat<PageQuery> }

fn list(asking: Asking<Search>, request: Request) -> PageView<OrderView> {
  Search { status, page } = asking.query
  database.read(request, state => {
    if status is some(only) {
      orders = state.orders.all_with_key(it => it.status, only.name)
      page.value.page_of(orders, (id, order) => view(id, order))
    } else {
      page.value.page_of(state.orders.all(), (id, order) => view(id, order))
    }
  })
}

fn list_for_reader(asking: Asking<Search>, request: Request, id: Str) -> PageView<OrderView> {
  Search { status, page } = asking.query
  database.read(request, state => {
    _ = state.reader(id)
    page.value.page_of(state.orders.all_with_key(it => it.reader, id), (order_id, order) => {
      if status is none or status == order.status() { view(order_id, order) } else { none }
    })
  })
}
