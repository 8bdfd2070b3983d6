// The report that sets every balance beside the records behind it. It adds up the entries and the
// frozen lists afresh, so that it would show an account that had drifted from them.
import format
import json { Json }
import server/http { Request, SignedIn }
import server/verbs { Verbs }
import ./state { database, State }

pub fn add_routes(edit router: http.Router<Text>) {
  // The report reads every list that was ever frozen, so it takes longer each year.
  router.with(http.Options { time_limit: 120s }, group => group.read("GET /reconciliation", show))
}

fn show(_: SignedIn<Text>, request: Request) -> Report {
  database.read(request, state => reconcile(state))
}

data Figures { bought: Int = 0, dispatched: Int = 0, corrections: Int = 0, balance: Int = 0 }

// How far the balance is above what the records call for.
fn Figures.difference(self) -> Int { @balance - (@bought - @dispatched + @corrections) }

data ReaderLine { id: Text, figures: format.Flat<Figures>, difference: Int }
data IssueLine { number: Int, copies: Int = 0, charged: Int = 0 }

data Report is Json {
  reconciled: Bool,
  mismatched: List<Text>,  // the ids of the readers whose difference isn't 0
  totals: Figures,
  issues: List<IssueLine>,
  readers: List<ReaderLine>,
}

fn reconcile(state: State) -> Report {
  var totals = Figures {}, readers = List<ReaderLine>()
  for id, figures in figures_by_reader(state) {
    totals.bought += figures.bought
    totals.dispatched += figures.dispatched
    totals.corrections += figures.corrections
    totals.balance += figures.balance
    readers.push(ReaderLine { id, figures: format.Flat(figures), difference: figures.difference() })
  }

  mismatched = readers.filter(line => line.difference != 0).map(line => copy line.id)
  Report {
    reconciled: mismatched.is_empty(),
    mismatched,
    totals,
    issues: frozen_issues(state),
    readers,
  }
}

// A record whose reader was missing would get a line too, with a balance of 0.
fn figures_by_reader(state: State) -> Map<Text, Figures> {
  var by_reader = Map<Text, Figures>()
  for row in state.readers.all() {
    by_reader[row.key()] = Figures { balance: row.value().account.balance() }
  }

  for row in state.entries.all() {
    entry = row.value()
    edit figures = by_reader.get_or_insert(entry.reader_id, Figures {})
    figures.bought += entry.event.bought()
    figures.corrections += entry.event.corrected()
  }

  for row in state.labels.all() {
    label = row.value()
    by_reader.get_or_insert(label.reader_id, Figures {}).dispatched += label.charged
  }

  by_reader
}

fn frozen_issues(state: State) -> List<IssueLine> {
  var lines = List<IssueLine>()
  for issue in state.issues.all() {
    if issue.value().frozen is none { continue }
    var line = IssueLine { number: issue.key() }
    for label in state.labels.all().under(issue.key()) {
      line.copies += 1
      line.charged += label.value().charged
    }

    lines.push(line)
  }

  lines
}
