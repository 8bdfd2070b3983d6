// The order that issues come in. Freezes, a payment's orders and a reader's late copies follow it.
import time
import ./state { Issue, State }

// An earlier issue has a lower turn. Issues go by date, and then by number.
pub fn turn_of(number: Int, issue: Issue) -> (time.Date, Int) { (issue.date, number) }

// The number of the issue whose turn it is to be frozen, or none if they all are.
pub fn earliest_open(state: State) -> Int? {
  claim if result is some(first) { is_open(state, first) }
  claim every number: Int {
    if is_open(state, number) {
      result is some(first) and not is_earlier(state, number, first)
    }
  }

  open = state.issues.all().to_list().filter(((_, issue)) => issue.frozen is none)
  open.min_by(((number, issue)) => turn_of(number, issue))?.0
}

spec fn is_open(state: State, number: Int) -> Bool {
  state.issues.row(number) is some(issue) and issue.frozen is none
}

// The claims about turns go by this. Like the stored rule's `jumps_the_queue`, it's written apart
// from `turn_of`, so that one slip can't change both.
pub spec fn is_earlier(state: State, number: Int, than: Int) -> Bool {
  state.issues.row(number) is some(one)
    and state.issues.row(than) is some(other)
    and (one.date < other.date or (one.date == other.date and number < than))
}
