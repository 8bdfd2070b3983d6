// Which late copies a payment orders, when it starts from a past issue.
import ./account { Quantity }
import ./lists { is_earlier }
import ./state { Issue, State }

type Numbered = (Int, Issue)

// The issues' numbers, earliest first.
pub fn issues_to_order(state: State, reader_id: Str, start: Int, paid: Quantity) -> List<Int> {
  missed = missed_from(state, reader_id, start)
  missed[..count_covered(missed, paid)].map(((number, _)) => number)
}

// How many of these issues a payment covers, from the first on.
fn count_covered(issues: [Numbered], paid: Quantity) -> Size {
  claim result <= issues.size
  claim result == issues.size or cost_of(issues[..result]) >= paid
  claim result == 0 or cost_of(issues[..result - 1]) < paid

  // The reader is never ordered more copies than they paid for.
  claim result <= paid

  var cost = 0
  for count, (_, issue) in issues {
    invariant count <= cost and cost == cost_of(issues[..count])

    if cost >= paid { return count }
    cost += issue.kind.cost
  }

  issues.size
}

spec fn cost_of(issues: [Numbered]) -> Int {
  issues.sum(it => if it.1.kind is :double { 2 } else { 1 })
}

// The frozen issues from `start` on, earliest first. It leaves out those that the reader was sent
// or has on order, since they may not order a late copy of one.
fn missed_from(state: State, reader_id: Str, start: Int) -> List<Numbered> {
  claim if succeeds {
    every it in result {
      state.issues.row(it.0) == it.1 and is_missed(state, reader_id, start, it.0)
    }
  }

  claim if succeeds {
    every number: Int {
      if state.issues.row(number) is some(issue) and is_missed(state, reader_id, start, number) {
        result.has((number, issue))
      }
    }
  }

  claim if succeeds {
    every i in 0..result.size {
      every j in 0..i { not is_earlier(state, result[i].0, result[j].0) }
    }
  }

  first = state.issue(start)
  missed = state.issues.all().to_list().filter(((number, issue)) => {
    issue.frozen is not none
      and (issue.date, number) >= (first.date, start)
      and not state.was_sent(number, reader_id)
      and not state.is_on_order(number, reader_id)
  })

  missed.sorted_by(((number, issue)) => (issue.date, number))
}

spec fn is_missed(state: State, reader_id: Str, start: Int, number: Int) -> Bool {
  state.issues.row(number)?.frozen is not none
    and not is_earlier(state, number, start)
    and not state.was_sent(number, reader_id)
    and not state.is_on_order(number, reader_id)
}
