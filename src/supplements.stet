// Freezing the waiting orders into a supplement, which is an extra list for any past issues.
import error
import json { Json }
import server/http { Request, Response }
import server/verbs { Verbs }
import ./access { Manager, manager_role, require_role }
import ./charged_once { nobody_pays_twice }
import ./figures { all_balances_right }
import ./paging { PageQuery, PageView }
import ./refusals { Refusal }
import ./schedule { is_earlier, turn_of }
import ./state {
  Answer, could_go, database, is_right_supplement_label, Label, LabelKey, Order, Stamp, State,
  Supplement, SupplementNumber,
}
import ./unasked { Asking, refuse_body, refuse_any_query }

pub fn add_routes(edit router: http.Router<Text>) {
  router.with(http.Options { cpu: 30s, time_limit: 120s }, group => {
    group.write("POST /supplements/:number/freeze", freeze)
  })

  router.read("GET /supplements", list)
}

data Summary is Json { supplement: Int, copies: Int, frozen_by: Text, frozen_at: Moment }

fn summary(state: State, number: Int, supplement: Supplement) -> Summary {
  (copies, frozen) = (state.supplement_size(number), supplement.frozen)
  Summary { supplement: number, copies, frozen_by: frozen.by, frozen_at: frozen.at }
}

// A repeat saves nothing. It gets the first freeze's summary, with 200 in place of 201.
fn freeze(
  manager: Manager,
  request: Request,
  number: SupplementNumber,
  body: http.Body,
) -> Response {
  refuse_body(body)
  refuse_any_query(request)
  database.write(request, manager.caller, (state, tx) => {
    require_role(tx.role, manager_role)
    if state.supplements.get(number) is some(earlier) {
      return http.json_of(200, summary(state, number, earlier))
    }

    if number > 1 and not state.supplements.has(number - 1) {
      next = state.supplements.size() + 1
      fail error.conflict("Supplement {next} comes next.", code: "out_of_order")
    }

    send_waiting(edit state, number)
    if state.supplement_size(number) == 0 { fail Refusal.nothing_to_send.error() }

    supplement = Supplement { frozen: Stamp.of(tx) }
    state.supplements.insert(number, supplement)
    http.json_of(201, summary(state, number, supplement))
  })
}

fn send_waiting(edit state: State, number: SupplementNumber) {
  claim if succeeds {
    every id: Text { not is_left_out(state, id) }
  }

  claim if succeeds {
    every sent: Text {
      every left: Text {
        not (overtakes(old state, state, sent, left) and is_for_earlier(old state, left, sent))
      }
    }
  }

  claim if succeeds and all_balances_right(old state) { all_balances_right(state) }
  claim if succeeds and nobody_pays_twice(old state) { nobody_pays_twice(state) }

  ids = waiting_in_turn(state)
  for done, order_id in ids {
    invariant every id: Text {
      (state.orders.row(id) is none) == ((old state).orders.row(id) is none)
    }

    invariant every id: Text {
      if is_waiting(state, id) { state.orders.row(id) == (old state).orders.row(id) }
    }

    invariant every i in done..ids.size { is_waiting(state, ids[i]) }
    invariant every i in 0..done { not is_left_out(state, ids[i]) }
    invariant every i in 0..done {
      every j in 0..i { not overtakes(old state, state, ids[i], ids[j]) }
    }

    invariant every id: Text { is_only_charged(old state, state, id) }
    invariant every key: LabelKey {
      state.labels.row(key) == (old state).labels.row(key)
        or (state.labels.row(key) is some(label)
          and is_right_supplement_label(old state, state, key, label))
    }

    invariant if all_balances_right(old state) { all_balances_right(state) }
    invariant if nobody_pays_twice(old state) { nobody_pays_twice(state) }

    send(edit state, number, order_id)
  }
}

spec fn is_waiting(state: State, order_id: Text) -> Bool {
  state.orders.row(order_id) is some(order) and order.status() is :waiting
}

spec fn is_left_out(state: State, order_id: Text) -> Bool {
  state.orders.row(order_id) is some(order)
    and order.status() is :waiting
    and could_go(state, order)
}

// Whether one of a reader's late copies has been sent, while this other one still waits.
spec fn overtakes(before: State, after: State, sent: Text, left: Text) -> Bool {
  is_waiting(before, sent)
    and not is_waiting(after, sent)
    and is_waiting(after, left)
    and before.orders.row(sent) is some(one)
    and before.orders.row(left) is some(other)
    and one.reader_id == other.reader_id
    and one.kind is :late
    and other.kind is :late
}

spec fn is_for_earlier(state: State, order_id: Text, than: Text) -> Bool {
  state.orders.row(order_id) is some(one)
    and state.orders.row(than) is some(other)
    and is_earlier(state, one.issue, other.issue)
}

// Whether the reader is as they were, apart from any charges.
spec fn is_only_charged(before: State, after: State, id: Text) -> Bool {
  was = before.readers.row(id) else return after.readers.row(id) is none
  after.readers.row(id) is some(now)
    and now.name == was.name
    and now.address == was.address
    and now.account.is_suspended == was.account.is_suspended
}

// The ids of the waiting orders, with the earliest issue's first.
fn waiting_in_turn(state: State) -> List<Text> {
  claim every id: Text { result.has(id) == is_waiting(state, id) }
  claim every i in 0..result.size {
    every j in 0..i {
      result[i] != result[j] and not is_for_earlier(state, result[i], result[j])
    }
  }

  state.waiting_orders().sorted_by(id => {
    order = state.orders.get(id) else panic("the order was just found")
    issue = state.issues.get(order.issue) else panic("a frozen issue is never removed")
    turn_of(order.issue, issue)
  })
}

// Puts the order in the supplement and charges for it, or leaves it waiting if it can't go.
fn send(edit state: State, number: SupplementNumber, order_id: Text) {
  claim if succeeds and all_balances_right(old state) { all_balances_right(state) }
  claim if succeeds and is_waiting(old state, order_id) and nobody_pays_twice(old state) {
    nobody_pays_twice(state)
  }

  order = state.order(order_id)
  var reader = state.reader(order.reader_id)
  charged = reader.account.dispatch_order(order.kind, state.issue(order.issue).kind) else return
  label = Label {
    reader_id: order.reader_id,
    name: reader.name,
    address: reader.address,
    charged,
    answers: Answer { order_id, kind: order.kind },
  }

  state.labels.insert((order.issue, number, order.reader_id), label)
  state.readers.put(order.reader_id, reader)
  state.orders.put(order_id, Order { ..order, supplement: number })
}

fn list(asking: Asking<PageQuery>, request: Request) -> PageView<Summary> {
  database.read(request, state => {
    asking.query.page_of(state.supplements.all(), (number, it) => summary(state, number, it))
  })
}
