// The routes for the schedule of issues.
import json { Json }
import time
import server/http { Created, Reply, Request, Response }
import server/verbs { Verbs }
import ./access { Manager, manager_role, require_role }
import ./account { IssueKind }
import ./paging { PageQuery, PageView }
import ./refusals { Refusal }
import ./state { database, Issue, IssueNumber, State }
import ./unasked { Asking, NoQuery, refuse_body, refuse_any_query }
import ./wording { NewName }

pub fn add_routes(edit router: http.Router<Text>) {
  router.write("POST /issues", add)
  router.read("GET /issues", list)
  router.read("GET /issues/:number", show)
  router.write("PATCH /issues/:number", amend)
  router.write("DELETE /issues/:number", cancel)
}

data IssueView { number: Int, title: Text, date: time.Date, kind: IssueKind, frozen_at: Moment? }
IssueView is Json { writes_null = true }

fn view(number: IssueNumber, issue: Issue) -> IssueView {
  IssueView {
    number,
    title: issue.title,
    date: issue.date,
    kind: issue.kind,
    frozen_at: issue.frozen?.at,
  }
}

data NewIssue is Json {
  number: IssueNumber,
  title: NewName,
  date: time.Date,
  kind: IssueKind = :regular,
}

fn add(manager: Manager, request: Request, new: NewIssue) -> Response {
  refuse_any_query(request)
  database.write(request, manager.caller, (state, tx) => {
    require_role(tx.role, manager_role)
    if state.issues.has(new.number) { fail Refusal.number_taken.error() }

    issue = Issue { title: new.title, date: new.date, kind: new.kind }
    state.issues.insert(new.number, issue)
    Created(view(new.number, issue)).respond()
  })
}

fn list(asking: Asking<PageQuery>, request: Request) -> PageView<IssueView> {
  database.read(
    request,
    state => asking.query.page_of(state.issues.all(), (number, issue) => view(number, issue)),
  )
}

fn show(_: Asking<NoQuery>, request: Request, number: IssueNumber) -> IssueView {
  database.read(request, state => view(number, state.issue(number)))
}

fn unfrozen(state: State, number: Int) -> Issue {
  issue = state.issue(number)
  if issue.frozen is not none { fail Refusal.frozen.error() }

  issue
}

data Amendment { title: NewName?, date: time.Date?, kind: IssueKind? }
Amendment is Json { null_is_none = false }

fn amend(
  manager: Manager,
  request: Request,
  number: IssueNumber,
  amendment: Amendment,
) -> Response {
  refuse_any_query(request)
  database.write(request, manager.caller, (state, tx) => {
    require_role(tx.role, manager_role)
    var issue = unfrozen(state, number)
    if amendment.title is some(title) { issue.title = title }
    if amendment.date is some(date) { issue.date = date }
    if amendment.kind is some(kind) { issue.kind = kind }
    state.issues.put(number, issue)
    http.json_of(200, view(number, issue))
  })
}

fn cancel(manager: Manager, request: Request, number: IssueNumber, body: http.Body) -> Response {
  refuse_body(body)
  refuse_any_query(request)
  database.write(request, manager.caller, (state, tx) => {
    require_role(tx.role, manager_role)
    _ = unfrozen(state, number)
    state.issues.remove(number)
    http.empty(204)
  })
}
