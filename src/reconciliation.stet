// The report that sets every balance beside the records behind it.
import format
import json { Json }
import server/http { Request }
import server/verbs { Verbs }
import ./figures { all_balances_right, Figures, figures_by_reader, is_balance_right }
import ./state { database, Label, LabelKey, main_list, State }
import ./unasked { Asking, NoQuery }

pub fn add_routes(edit router: http.Router<Text>) {
  // The report reads every list that was ever frozen, so it takes longer each year.
  router.with(http.Options { time_limit: 120s }, group => group.read("GET /reconciliation", show))
}

fn show(_: Asking<NoQuery>, request: Request) -> Report {
  database.read(request, state => reconcile(state))
}

data ReaderLine { id: Text, figures: format.Flat<Figures>, difference: Int }

// The size and the charges of an issue's own list, or of a supplement.
data ListLine { number: Int, copies: Int = 0, charged: Int = 0 }

data Report is Json {
  reconciled: Bool,
  mismatched: List<Text>,  // the ids of the readers whose difference isn't 0
  totals: Figures,
  issues: List<ListLine>,
  supplements: List<ListLine>,
  readers: List<ReaderLine>,
}

fn reconcile(state: State) -> Report {
  // A wrong balance is never passed over, and a right one is never blamed.
  claim every id: Text { result.mismatched.has(id) == not is_balance_right(state, id) }
  claim result.reconciled == all_balances_right(state)

  claim are_true_lines(result.readers, state)
  claim are_totals_of(result.totals, result.readers)
  claim are_true_issues(result.issues, state)
  claim are_true_supplements(result.supplements, state)

  readers = reader_lines(state)
  mismatched = readers.filter(line => line.difference != 0).map(line => copy line.id)
  Report {
    reconciled: mismatched.is_empty(),
    mismatched,
    totals: totals_of(readers),
    issues: frozen_issues(state),
    supplements: supplement_lines(state),
    readers,
  }
}

// Each line is right, nobody has two, and no reader or record is left out.
spec fn are_true_lines(lines: [ReaderLine], state: State) -> Bool {
  (every line in lines { line.is_true(state) })
    and (every i in 0..lines.size {
      every j in 0..i { lines[i].id != lines[j].id }
    })
    and every id: Text {
      (any line in lines { line.id == id })
        or (state.readers.row(id) is none and Figures {}.are_true(state, id))
    }
}

spec fn ReaderLine.is_true(self, state: State) -> Bool {
  shown = @figures.value
  shown.are_true(state, @id)
    and @difference == shown.balance - (shown.bought - shown.dispatched + shown.corrections)
}

fn reader_lines(state: State) -> List<ReaderLine> {
  claim are_true_lines(result, state)

  figures_by_reader(state).map((id, figures) => {
    ReaderLine { id, figures: format.Flat(figures), difference: figures.difference() }
  })
}

spec fn are_totals_of(totals: Figures, lines: [ReaderLine]) -> Bool {
  totals.bought == lines.sum(line => line.figures.value.bought)
    and totals.dispatched == lines.sum(line => line.figures.value.dispatched)
    and totals.corrections == lines.sum(line => line.figures.value.corrections)
    and totals.balance == lines.sum(line => line.figures.value.balance)
}

fn totals_of(lines: [ReaderLine]) -> Figures {
  claim are_totals_of(result, lines)

  var totals = Figures {}
  for line in lines {
    figures = line.figures.value
    totals.bought += figures.bought
    totals.dispatched += figures.dispatched
    totals.corrections += figures.corrections
    totals.balance += figures.balance
  }

  totals
}

// Each frozen issue has one line, which is right, and no other issue has any.
spec fn are_true_issues(lines: [ListLine], state: State) -> Bool {
  (every line in lines { line.is_true_issue(state) })
    and (every i in 0..lines.size {
      every j in 0..i { lines[i].number != lines[j].number }
    })
    and every number: Int {
      (any line in lines { line.number == number }) == is_frozen(state, number)
    }
}

spec fn is_frozen(state: State, number: Int) -> Bool {
  state.issues.row(number)?.frozen is not none
}

spec fn ListLine.is_true_issue(self, state: State) -> Bool {
  @copies == list_of(state, @number).size() and @charged == charges(list_of(state, @number))
}

spec fn list_of(state: State, number: Int) -> SpecMap<LabelKey, Label> {
  state.labels.contents().filter((key, _) => key.0 == number and key.1 == main_list)
}

spec fn charges(list: SpecMap<LabelKey, Label>) -> Int {
  list.entry_list().sum(it => it.value.charged)
}

fn frozen_issues(state: State) -> List<ListLine> {
  claim are_true_issues(result, state)

  var lines = List<ListLine>()
  for issue in state.issues.all() {
    invariant every number: Int {
      (any line in lines { line.number == number })
        == (is_frozen(state, number) and not _rest.rows_left().has(number))
    }

    if issue.value().frozen is not none { lines.push(issue_line(state, issue.key())) }
  }

  lines
}

fn issue_line(state: State, number: Int) -> ListLine {
  claim result.number == number and result.is_true_issue(state)

  spec list = list_of(state, number)
  spec var left = list
  var line = ListLine { number }
  for label in state.labels.all().under((number, main_list)) {
    invariant left == _rest.rows_left()
    invariant line.copies + left.size() == list.size()
    invariant line.charged + charges(left) == charges(list)

    spec left = left.without(label.key())
    line.copies += 1
    line.charged += label.value().charged
  }

  line
}

// Each supplement has one line, which is right, and there are no others.
spec fn are_true_supplements(lines: [ListLine], state: State) -> Bool {
  (every line in lines { line.is_true_supplement(state) })
    and (every i in 0..lines.size {
      every j in 0..i { lines[i].number != lines[j].number }
    })
    and every number: Int {
      (any line in lines { line.number == number }) == (state.supplements.row(number) is not none)
    }
}

spec fn ListLine.is_true_supplement(self, state: State) -> Bool {
  list = supplement_of(state, @number)
  @copies == list.size() and @charged == charges(list)
}

spec fn supplement_of(state: State, number: Int) -> SpecMap<LabelKey, Label> {
  state.labels.contents().filter((key, _) => key.1 == number and key.1 != main_list)
}

fn supplement_lines(state: State) -> List<ListLine> {
  claim are_true_supplements(result, state)

  state.supplements.all().keys().map(number => supplement_line(state, number))
}

fn supplement_line(state: State, number: Int) -> ListLine {
  claim result.number == number and result.is_true_supplement(state)

  spec list = supplement_of(state, number)
  spec var left = list
  var line = ListLine { number }
  for label in state.labels.all_with_key(it => it.supplement, number) {
    invariant left == _rest.rows_left()
    invariant line.copies + left.size() == list.size()
    invariant line.charged + charges(left) == charges(list)

    spec left = left.without(label.key())
    line.copies += 1
    line.charged += label.value().charged
  }

  line
}
