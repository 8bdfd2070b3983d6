// The owner's rule that nobody pays twice for an issue, stated over all the rows. It goes by the
// rows and not by their indexes, so it would notice a slip in one of those.
import ./state { LabelKey, State }

// `State.rules` proves that every change keeps this true. The first part is the owner's rule, and
// the others are why the next freeze can't break it.
pub spec fn nobody_pays_twice(state: State) -> Bool {
  one_label_is_charged(state)
    and labels_are_of_frozen_issues(state)
    and late_orders_are_unsent(state)
    and orders_wait_alone(state)
}

pub proof fn nobody_has_paid_at_first() { claim nobody_pays_twice(State {}) }

spec fn one_label_is_charged(state: State) -> Bool {
  every key: LabelKey {
    every other: Int {
      other == key.1 or not (is_charged(state, key) and is_charged(state, (key.0, other, key.2)))
    }
  }
}

spec fn is_charged(state: State, key: LabelKey) -> Bool {
  state.labels.row(key) is some(label) and label.charged != 0
}

spec fn labels_are_of_frozen_issues(state: State) -> Bool {
  every key: LabelKey {
    state.labels.row(key) is none or state.issues.row(key.0)?.frozen is not none
  }
}

spec fn late_orders_are_unsent(state: State) -> Bool {
  every id: Text {
    if state.orders.row(id) is some(order) and order.status() is :waiting {
      state.issues.row(order.issue)?.frozen is not none and every list: Int {
        order.kind is :replacement or state.labels.row((order.issue, list, order.reader_id)) is none
      }
    }
  }
}

spec fn orders_wait_alone(state: State) -> Bool {
  every id: Text {
    every other_id: Text {
      if state.orders.row(id) is some(order)
          and state.orders.row(other_id) is some(other)
          and order.status() is :waiting
          and other.status() is :waiting
          and order.issue == other.issue
          and order.reader_id == other.reader_id {
        id == other_id
      }
    }
  }
}
