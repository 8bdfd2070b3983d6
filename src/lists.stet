// Freezing an issue's dispatch list, and reading back the labels of issues and supplements.
import error
import json { Json }
import server/http { Request, Response }
import server/verbs { Verbs }
import ./access { Manager, manager_role, require_role }
import ./account { IssueKind }
import ./paging { PageQuery, PageView }
import ./refusals { Refusal }
import ./schedule { earliest_open }
import ./state { database, is_owed, IssueNumber, Label, LabelKey, main_list, Stamp, State }
import ./unasked { Asking, refuse_body, refuse_any_query }

pub fn add_routes(edit router: http.Router<Text>) {
  router.with(http.Options { cpu: 30s, memory: 1 << 30, time_limit: 120s }, group => {
    group.write("POST /issues/:number/freeze", freeze)
  })

  router.read("GET /issues/:number/list", list_for_issue)
  router.read("GET /supplements/:number/list", list_for_supplement)
  router.read("GET /readers/:id/dispatches", list_for_reader)
}

data Summary is Json { issue: Int, copies: Int, frozen_by: Text, frozen_at: Moment }

// A repeat saves nothing. It gets the first freeze's summary, with 200 in place of 201.
fn freeze(manager: Manager, request: Request, number: IssueNumber, body: http.Body) -> Response {
  refuse_body(body)
  refuse_any_query(request)
  database.write(request, manager.caller, (state, tx) => {
    require_role(tx.role, manager_role)
    var issue = state.issue(number)
    if issue.frozen is some(earlier) { return http.json_of(200, summary(state, number, earlier)) }

    if earliest_open(state) is some(first) and first != number {
      fail error.conflict(
        "Issue {first} comes earlier. Freeze it, cancel it or change its date.",
        code: "out_of_order",
      )
    }

    add_labels(edit state, number, issue.kind)
    stamp = Stamp.of(tx)
    issue.frozen = stamp
    state.issues.put(number, issue)
    http.json_of(201, summary(state, number, stamp))
  })
}

// Puts each reader who gets the issue on its list, and charges them.
fn add_labels(edit state: State, number: Int, kind: IssueKind) {
  claim every id: Text {
    if (old state).readers.row(id) is some(was) and is_owed(was) {
      state.labels.row((number, main_list, id)) is not none
    }
  }

  claim every key: LabelKey {
    state.labels.row(key) == (old state).labels.row(key) or (key.0 == number and key.1 == main_list)
  }

  ids = state.readers.all().keys()
  for done, reader_id in ids {
    invariant every id: Text {
      state.labels.row((number, main_list, id)) is not none
        or state.readers.row(id) == (old state).readers.row(id)
    }

    invariant every i in 0..done {
      if (old state).readers.row(ids[i]) is some(was) and is_owed(was) {
        state.labels.row((number, main_list, ids[i])) is not none
      }
    }

    var reader = state.reader(reader_id)
    charged = reader.account.dispatch(kind) else continue
    label = Label { reader_id, name: reader.name, address: reader.address, charged }
    state.labels.insert((number, main_list, reader_id), label)
    state.readers.put(reader_id, reader)
  }
}

fn summary(state: State, number: Int, frozen: Stamp) -> Summary {
  copies = state.labels.count_under((number, main_list))
  Summary { issue: number, copies, frozen_by: frozen.by, frozen_at: frozen.at }
}

data LabelView {
  issue: Int,
  reader: Text,
  name: Text,
  address: Text,
  charged: Int,
  kind: Text,
  supplement: Int?,
}

LabelView is Json { writes_null = true }

fn view(key: LabelKey, label: Label) -> LabelView? {
  (issue, supplement, reader) = key
  LabelView {
    issue,
    reader,
    name: label.name,
    address: label.address,
    charged: label.charged,
    kind: if label.answers is some(answer) { answer.kind.name } else { "main" },
    supplement: if supplement == main_list { none } else { supplement },
  }
}

fn list_for_issue(
  asking: Asking<PageQuery>,
  request: Request,
  number: IssueNumber,
) -> PageView<LabelView> {
  database.read(request, state => {
    // An empty page would say that nobody gets the issue.
    if state.issue(number).frozen is none { fail Refusal.not_frozen.error() }

    labels = state.labels.all().under((number, main_list))
    asking.query.page_of(labels, view)
  })
}

fn list_for_supplement(
  asking: Asking<PageQuery>,
  request: Request,
  number: Int,
) -> PageView<LabelView> {
  database.read(request, state => {
    if not state.supplements.has(number) {
      fail error.new(404, "There's no such supplement.", code: "not_found")
    }

    labels = state.labels.all_with_key(it => it.supplement, number)
    asking.query.page_of(labels, view)
  })
}

fn list_for_reader(asking: Asking<PageQuery>, request: Request, id: Str) -> PageView<LabelView> {
  database.read(request, state => {
    _ = state.reader(id)
    labels = state.labels.all_with_key(it => it.reader, id)
    asking.query.page_of(labels, view)
  })
}
