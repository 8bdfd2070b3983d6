// Freezing the waiting orders into a supplement, which is an extra list for any past issues.
import error
import json { Json }
import server/http { Request, Response, SignedIn }
import server/verbs { Verbs }
import ./access { Manager, manager_role, require_role }
import ./paging { PageView, Wanted }
import ./state { Answer, database, Label, Order, Stamp, State, Supplement, SupplementNumber }
import ./unasked { refuse_body, refuse_query }

pub fn add_routes(edit router: http.Router<Text>) {
  router.with(http.Options { cpu: 30s, time_limit: 120s }, group => {
    group.write("POST /supplements/:number/freeze", freeze)
  })

  router.read("GET /supplements", list)
}

data Summary is Json { supplement: Int, copies: Int, frozen_by: Text, frozen_at: Moment }

fn summary(state: State, number: Int, supplement: Supplement) -> Summary {
  (copies, frozen) = (state.copies_in(number), supplement.frozen)
  Summary { supplement: number, copies, frozen_by: frozen.by, frozen_at: frozen.at }
}

// A repeat saves nothing. It gets the first freeze's summary, with 200 in place of 201.
fn freeze(
  manager: Manager,
  request: Request,
  number: SupplementNumber,
  body: http.Body,
) -> Response {
  refuse_body(body)
  refuse_query(request)
  database.write(request, manager.caller, (state, tx) => {
    require_role(tx.role, manager_role)
    if state.supplements.get(number) is some(earlier) {
      return http.json_of(200, summary(state, number, earlier))
    }

    if number > 1 and not state.supplements.has(number - 1) {
      next = state.supplements.size() + 1
      fail error.conflict("Supplement {next} comes next.", code: "out_of_order")
    }

    send_waiting(edit state, number)
    if state.copies_in(number) == 0 {
      fail error.conflict("There's no waiting order that can go.", code: "nothing_to_send")
    }

    supplement = Supplement { frozen: Stamp.of(tx) }
    state.supplements.insert(number, supplement)
    http.json_of(201, summary(state, number, supplement))
  })
}

fn send_waiting(edit state: State, number: SupplementNumber) {
  for order_id in waiting_in_turn(state) { send(edit state, number, order_id) }
}

// The ids of the waiting orders, with the earliest issue's first.
fn waiting_in_turn(state: State) -> List<Text> {
  state.waiting_orders().sorted_by(id => {
    order = state.orders.get(id) else panic("the order was just found")
    issue = state.issues.get(order.issue) else panic("a frozen issue is never removed")
    (issue.date, order.issue)
  })
}

// Puts the order in the supplement and charges for it, or leaves it waiting if it can't go.
fn send(edit state: State, number: SupplementNumber, order_id: Text) {
  order = state.order(order_id)
  var reader = state.reader(order.reader_id)
  charged = reader.account.dispatch_order(order.kind, state.issue(order.issue).kind) else return
  label = Label {
    reader_id: order.reader_id,
    name: reader.name,
    address: reader.address,
    charged,
    answers: Answer { order_id, kind: order.kind },
  }

  state.labels.insert((order.issue, number, order.reader_id), label)
  state.readers.put(order.reader_id, reader)
  state.orders.put(order_id, Order { ..order, supplement: number })
}

fn list(_: SignedIn<Text>, request: Request, wanted: Wanted) -> PageView<Summary> {
  database.read(request, state => {
    paging.view(state.supplements.all().page<Summary>(wanted.from, wanted.limit, (number, it) => {
      summary(state, number, it)
    }))
  })
}
