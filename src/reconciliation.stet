// The report that sets every balance beside the records behind it.
import format
import json { Json }
import server/http { Request, SignedIn }
import server/verbs { Verbs }
import ./figures { Figures, figures_by_reader }
import ./state { database, State }

pub fn add_routes(edit router: http.Router<Text>) {
  // The report reads every list that was ever frozen, so it takes longer each year.
  router.with(http.Options { time_limit: 120s }, group => group.read("GET /reconciliation", show))
}

fn show(_: SignedIn<Text>, request: Request) -> Report {
  database.read(request, state => reconcile(state))
}

data ReaderLine { id: Text, figures: format.Flat<Figures>, difference: Int }
data IssueLine { number: Int, copies: Int = 0, charged: Int = 0 }

data Report is Json {
  reconciled: Bool,
  mismatched: List<Text>,  // the ids of the readers whose difference isn't 0
  totals: Figures,
  issues: List<IssueLine>,
  readers: List<ReaderLine>,
}

fn reconcile(state: State) -> Report {
  var totals = Figures {}, readers = List<ReaderLine>()
  for id, figures in figures_by_reader(state) {
    totals.bought += figures.bought
    totals.dispatched += figures.dispatched
    totals.corrections += figures.corrections
    totals.balance += figures.balance
    readers.push(ReaderLine { id, figures: format.Flat(figures), difference: figures.difference() })
  }

  mismatched = readers.filter(line => line.difference != 0).map(line => copy line.id)
  Report {
    reconciled: mismatched.is_empty(),
    mismatched,
    totals,
    issues: frozen_issues(state),
    readers,
  }
}

fn frozen_issues(state: State) -> List<IssueLine> {
  var lines = List<IssueLine>()
  for issue in state.issues.all() {
    if issue.value().frozen is none { continue }
    var line = IssueLine { number: issue.key() }
    for label in state.labels.all().under(issue.key()) {
      line.copies += 1
      line.charged += label.value().charged
    }

    lines.push(line)
  }

  lines
}
