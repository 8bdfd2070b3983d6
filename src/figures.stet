// Adds up each reader's entries and labels in the frozen lists, for the reconciliation report. It
// starts afresh from those records, so that it would show an account that had drifted from them.
import ./state { Entry, Label, LabelKey, State }

pub data Figures { bought: Int = 0, dispatched: Int = 0, corrections: Int = 0, balance: Int = 0 }

// How far the balance is above what the records call for.
pub fn Figures.difference(self) -> Int { @balance - (@bought - @dispatched + @corrections) }

// Whether these are the figures that the stored rows give for that reader.
pub spec fn Figures.are_true(self, state: State, id: Text) -> Bool {
  @bought == bought_by(state, id)
    and @corrections == corrected_for(state, id)
    and @dispatched == charged_to(state, id)
    and @balance == stored_balance(state, id)
}

// The spec's own rule: a balance is what was bought, less what was dispatched, plus corrections.
pub spec fn is_balance_right(state: State, id: Text) -> Bool {
  stored_balance(state, id)
    == bought_by(state, id) - charged_to(state, id) + corrected_for(state, id)
}

// `State.rules` proves that every change keeps this true.
pub spec fn all_balances_right(state: State) -> Bool {
  every id: Text { is_balance_right(state, id) }
}

pub proof fn a_new_magazine_reconciles() { claim all_balances_right(State {}) }

// Each sum has two forms. A proof follows a table's `sum` through the routes' edits, and a sum over
// its contents through the loops below.
spec fn bought_by(state: State, id: Text) -> Int {
  claim result == bought_in(state.entries.contents(), id)

  state.entries.sum(entry => if entry.reader_id == id { entry.event.bought() } else { 0 })
}

spec fn corrected_for(state: State, id: Text) -> Int {
  claim result == corrected_in(state.entries.contents(), id)

  state.entries.sum(entry => if entry.reader_id == id { entry.event.corrected() } else { 0 })
}

spec fn charged_to(state: State, id: Text) -> Int {
  claim result == charged_in(state.labels.contents(), id)

  state.labels.sum(label => if label.reader_id == id { label.charged } else { 0 })
}

spec fn bought_in(entries: SpecMap<Text, Entry>, id: Text) -> Int {
  entries.entry_list().sum(it => if it.value.reader_id == id { it.value.event.bought() } else { 0 })
}

spec fn corrected_in(entries: SpecMap<Text, Entry>, id: Text) -> Int {
  entries.entry_list().sum(it => {
    if it.value.reader_id == id { it.value.event.corrected() } else { 0 }
  })
}

spec fn charged_in(labels: SpecMap<LabelKey, Label>, id: Text) -> Int {
  labels.entry_list().sum(it => if it.value.reader_id == id { it.value.charged } else { 0 })
}

spec fn stored_balance(state: State, id: Text) -> Int {
  reader = state.readers.row(id) else return 0
  reader.account.bought - reader.account.dispatched + reader.account.corrected
}

spec fn figures_of(by_reader: Map<Text, Figures>, id: Text) -> Figures {
  by_reader.get(id) else Figures {}
}

// A record whose reader was missing would get figures too, with a balance of 0.
pub fn figures_by_reader(state: State) -> Map<Text, Figures> {
  claim every id: Text { figures_of(result, id).are_true(state, id) }
  claim every id: Text { result.has(id) or state.readers.row(id) is none }

  var by_reader = stored_balances(state)
  add_entries(edit by_reader, state)
  add_charges(edit by_reader, state)
  by_reader
}

spec fn is_just_balance(figures: Figures, state: State, id: Text) -> Bool {
  figures == Figures { balance: figures.balance } and figures.balance == stored_balance(state, id)
}

fn stored_balances(state: State) -> Map<Text, Figures> {
  claim every id: Text { result.has(id) == (state.readers.row(id) is not none) }
  claim every id: Text { is_just_balance(figures_of(result, id), state, id) }

  var by_reader = Map<Text, Figures>()
  for row in state.readers.all() {
    invariant every id: Text {
      by_reader.has(id) == (state.readers.row(id) is not none and not _rest.rows_left().has(id))
    }

    invariant every id: Text {
      if by_reader.get(id) is some(figures) { is_just_balance(figures, state, id) }
    }

    by_reader[row.key()] = Figures { balance: row.value().account.balance() }
  }

  by_reader
}

fn add_entries(edit by_reader: Map<Text, Figures>, state: State) {
  spec all = state.entries.contents()
  claim every id: Text { by_reader.has(id) or not (old by_reader).has(id) }
  claim every id: Text {
    (now, was) = (figures_of(by_reader, id), figures_of(old by_reader, id))
    now.bought == was.bought + bought_in(all, id)
      and now.corrections == was.corrections + corrected_in(all, id)
      and was == Figures { ..now, bought: was.bought, corrections: was.corrections }
  }

  // The walk has these same rows left, but in an order that a proof can't follow a sum through.
  spec var left = all
  for row in state.entries.all() {
    invariant left == _rest.rows_left()
    invariant every id: Text {
      (now, was) = (figures_of(by_reader, id), figures_of(old by_reader, id))
      now.bought + bought_in(left, id) == was.bought + bought_in(all, id)
        and now.corrections + corrected_in(left, id) == was.corrections + corrected_in(all, id)
        and was == Figures { ..now, bought: was.bought, corrections: was.corrections }
    }

    spec left = left.without(row.key())
    entry = row.value()
    edit figures = by_reader.get_or_insert(entry.reader_id, Figures {})
    figures.bought += entry.event.bought()
    figures.corrections += entry.event.corrected()
  }
}

fn add_charges(edit by_reader: Map<Text, Figures>, state: State) {
  spec all = state.labels.contents()
  claim every id: Text { by_reader.has(id) or not (old by_reader).has(id) }
  claim every id: Text {
    (now, was) = (figures_of(by_reader, id), figures_of(old by_reader, id))
    now.dispatched == was.dispatched + charged_in(all, id)
      and was == Figures { ..now, dispatched: was.dispatched }
  }

  spec var left = all
  for row in state.labels.all() {
    invariant left == _rest.rows_left()
    invariant every id: Text {
      (now, was) = (figures_of(by_reader, id), figures_of(old by_reader, id))
      now.dispatched + charged_in(left, id) == was.dispatched + charged_in(all, id)
        and was == Figures { ..now, dispatched: was.dispatched }
    }

    spec left = left.without(row.key())
    label = row.value()
    by_reader.get_or_insert(label.reader_id, Figures {}).dispatched += label.charged
  }
}
