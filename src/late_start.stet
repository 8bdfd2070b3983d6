// Which late copies a payment orders, when it starts from a past issue.
import ./account { Quantity }
import ./schedule { is_earlier, turn_of }
import ./state { Issue, State }

type Numbered = (Int, Issue)

// The issues' numbers, earliest first.
pub fn issues_to_order(state: State, reader_id: Str, start: Int, paid: Quantity) -> List<Int> {
  // An issue is ordered only if some of the payment is left after all the missed ones before it,
  // including those that were already on order.
  claim if succeeds {
    every number: Int {
      result.has(number)
        == (is_missed(state, reader_id, start, number)
          and cost_before(state, all_missed(state, reader_id, start), number) < paid
          and not state.is_on_order(number, reader_id))
    }
  }

  missed = missed_from(state, reader_id, start)
  prove every i in 0..missed.size {
    cost_before(state, all_missed(state, reader_id, start), missed[i].0) == cost_of(missed[..i])
  } by {
    earlier_ones_are_in_front(state, all_missed(state, reader_id, start), missed, i)
  }

  covered = missed[..count_covered(missed, paid)].map(((number, _)) => number)
  covered.filter(number => not state.is_on_order(number, reader_id))
}

// How many of these issues a payment covers, from the first on.
fn count_covered(issues: [Numbered], paid: Quantity) -> Size {
  claim result <= issues.size
  claim result == issues.size or cost_of(issues[..result]) >= paid
  claim every i in 0..issues.size { (i < result) == (cost_of(issues[..i]) < paid) }

  // The reader is never ordered more copies than they paid for.
  claim result <= paid

  var cost = 0
  for count, (_, issue) in issues {
    invariant count <= cost and cost == cost_of(issues[..count])

    if cost >= paid { return count }
    cost += issue.kind.cost
  }

  issues.size
}

// The frozen issues from `start` on, earliest first. It leaves out those that the reader was sent.
fn missed_from(state: State, reader_id: Str, start: Int) -> List<Numbered> {
  claim if succeeds {
    every it in result {
      state.issues.row(it.0) == it.1 and is_missed(state, reader_id, start, it.0)
    }
  }

  claim if succeeds {
    every number: Int {
      if state.issues.row(number) is some(issue) and is_missed(state, reader_id, start, number) {
        result.has((number, issue))
      }
    }
  }

  claim if succeeds { is_permutation(all_missed(state, reader_id, start), result) }
  claim if succeeds { are_in_turn(state, result) }

  first = turn_of(start, state.issue(start))
  missed = state.issues.all().to_list().filter(((number, issue)) => {
    issue.frozen is not none
      and turn_of(number, issue) >= first
      and not state.was_sent(number, reader_id)
  })

  prove missed == all_missed(state, reader_id, start)
  missed.sorted_by(((number, issue)) => turn_of(number, issue))
}

spec fn all_missed(state: State, reader_id: Str, start: Int) -> [Numbered] {
  state.issues.entries().filter(it => is_missed(state, reader_id, start, it.0))
}

spec fn is_missed(state: State, reader_id: Str, start: Int, number: Int) -> Bool {
  state.issues.row(number)?.frozen is not none
    and not is_earlier(state, number, start)
    and not state.was_sent(number, reader_id)
}

spec fn are_in_turn(state: State, issues: [Numbered]) -> Bool {
  every i in 0..issues.size {
    every j in 0..i { is_earlier(state, issues[j].0, issues[i].0) }
  }
}

spec fn cost_of(issues: [Numbered]) -> Int { issues.sum(it => price(it)) }

// The cost of just those that are earlier than this issue.
spec fn cost_before(state: State, issues: [Numbered], number: Int) -> Int {
  issues.sum(it => price_if_earlier(state, it, number))
}

spec fn price_if_earlier(state: State, it: Numbered, than: Int) -> Int {
  if is_earlier(state, it.0, than) { price(it) } else { 0 }
}

spec fn price(it: Numbered) -> Int {
  if it.1.kind is :double { 2 } else { 1 }
}

// Once the issues are sorted, those that are earlier than one are those in front of it.
proof fn earlier_ones_are_in_front(state: State, issues: [Numbered], sorted: [Numbered], at: Int) {
  require is_permutation(issues, sorted), are_in_turn(state, sorted), 0 <= at < sorted.size
  claim cost_before(state, issues, sorted[at].0) == cost_of(sorted[..at])

  number = sorted[at].0
  sum_join(sorted[..at], sorted[at..], it => price_if_earlier(state, it, number))
  sum_same(sorted[at..], it => price_if_earlier(state, it, number), _ => 0)
}
