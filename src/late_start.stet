// Which late copies a payment orders, when it starts from a past issue.
import ./account { Quantity }
import ./state { Issue, State }

// The issues' numbers, earliest first.
pub fn issues_to_order(state: State, reader_id: Str, start: Int, paid: Quantity) -> List<Int> {
  var chosen = List<Int>(), cost = 0
  for (number, issue) in missed_from(state, reader_id, start) {
    if cost >= paid { break }
    chosen.push(number)
    cost += issue.kind.cost
  }

  chosen
}

// The frozen issues from `start` on, earliest first. It leaves out those that the reader was sent
// or has on order, since they may not order a late copy of one.
fn missed_from(state: State, reader_id: Str, start: Int) -> List<(Int, Issue)> {
  first = state.issue(start)
  missed = state.issues.all().to_list().filter(((number, issue)) => {
    issue.frozen is not none
      and (issue.date, number) >= (first.date, start)
      and not state.was_sent(number, reader_id)
      and not state.is_on_order(number, reader_id)
  })

  missed.sorted_by(((number, issue)) => (issue.date, number))
}
