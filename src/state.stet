// The stored rows and their tables. The parts in state/ have the lookups, and the rules that every
// change has to follow.
part state/lookups, state/rules, state/reader_rules, state/list_rules, state/order_rules

import error
import time
import server/saved_state { Tx }
import server/store
import ./access { clerk_role, manager_role }
import ./account { Account, Charge, Event, IssueKind, OrderKind }
import ./charged_once { nobody_pays_twice }
import ./figures { all_balances_right }
import ./wording { is_visible, reference_key }

pub type Name = Text
  where it.size <= 200 and is_label(it) and not it.has('\n'),
    "must be one line of up to 200 bytes that isn't blank, with no control characters"

pub type Address = Text
  where it.size <= 500 and is_label(it),
    "must be text of up to 500 bytes that isn't blank, with no control characters but line feeds"

// Whether this can be printed on a mailing label.
fn is_label(text: Str) -> Bool {
  text.chars.any(c => not c.is_space())
    and text.chars.all(c => c == '\n' or not c.is_unsafe_to_print())
}

pub type Note = Text where it.size <= 1000, "must be text of up to 1,000 bytes"

// What the clerk knows a payment by, such as a cheque's number.
pub type Reference = Text
  where it.size <= 100 and is_label(it) and not it.has('\n'),
    "must be one line of up to 100 bytes that isn't blank, with no control characters"

pub data Reader { name: Name, address: Address, account: Account = Account {} }

// Who did something, and when.
pub data Stamp { by: Text, at: Moment }

pub fn Stamp.of(tx: Tx) -> Stamp { Stamp { by: tx.user_id, at: tx.now } }

// A change of a reader's name, their address or both. Its key is the reader's id, and the number of
// changes that they'd had before it.
pub data DetailsChange {
  old_name: Name,
  old_address: Address,
  name: Name,
  address: Address,
  made: Stamp,
}

pub data Entry {
  reader_id: Text,
  event: Event,
  note: Note,
  made: Stamp,
  reference: Reference? = none,
}

// Two entries are for the same payment if they have the same key.
fn Entry.payment_key(self) -> (Text, Text)? { (copy @reader_id, reference_key(try @reference)) }

// A rule keeps payments apart. If their index were unique, a later Stet whose `fold` ignored more
// could refuse to open the data, and so would this one for entries from when spaces counted.
pub data EntryIndexes { reader: store.Index<Text>, payment: store.Index<(Text, Text)> }

pub EntryIndexes is store.Indexes<Text, Entry> {
  fn add_keys(edit self, _id: Text, entry: Entry) {
    @reader.add(entry.reader_id)
    if entry.payment_key() is some(key) { @payment.add(key) }
  }
}

pub type IssueNumber = Int where 0 <= it <= 999_999_999

pub data Issue { title: Name, date: time.Date, kind: IssueKind, frozen: Stamp? = none }

// A label's key is the issue's number, the supplement's number or `main_list`, and the reader's id.
// So nobody can be on a list twice for one issue, and a reader's labels for it sort oldest first.
pub type LabelKey = (Int, Int, Text)

// This stands for an issue's own list. Supplements are numbered from 1.
pub const main_list = 0

pub type SupplementNumber = Int where it >= 1

pub data Supplement { frozen: Stamp }

// One row of an issue's list or of a supplement. It records that a reader was sent a copy, with
// their name and address as they were at the freeze. It repeats the reader's id from its key, since
// `totals_match` only sees rows.
pub data Label {
  reader_id: Text,
  name: Name,
  address: Address,
  charged: Charge,
  answers: Answer? = none,
}

// The order that a supplement's label was sent for.
pub data Answer { order_id: Text, kind: OrderKind }

// The last two have only the supplements' labels, so an issue's own list takes no room in them.
pub data LabelIndexes {
  reader: store.Index<Text>,
  supplement: store.Index<Int>,
  issue_and_reader: store.Index<(Int, Text)>,
}

pub LabelIndexes is store.Indexes<LabelKey, Label> {
  fn add_keys(edit self, key: LabelKey, _label: Label) {
    (issue, supplement, reader_id) = key
    @reader.add(reader_id)
    if supplement != main_list {
      @supplement.add(supplement)
      @issue_and_reader.add((issue, copy reader_id))
    }
  }
}

pub type Status = waiting | sent | cancelled

// A clerk's request for one copy of a frozen issue, which waits for a supplement to take it.
pub data Order {
  reader_id: Text,
  issue: IssueNumber,
  kind: OrderKind,
  note: Note,
  made: Stamp,
  cancelled: Stamp? = none,
  supplement: SupplementNumber? = none,  // the one that it was sent in
} where cancelled is none or supplement is none

pub fn Order.status(self) -> Status {
  if @cancelled is not none {
    :cancelled
  } else if @supplement is not none {
    :sent
  } else {
    :waiting
  }
}

// Two orders are for the same copy if they have the same key.
pub fn Order.copy_key(self) -> (Int, Text) { (@issue, copy @reader_id) }

pub data OrderIndexes {
  reader: store.Index<Text>,
  status: store.Index<Text>,
  waiting: store.Index<(Int, Text)>,
}

pub OrderIndexes is store.Indexes<Text, Order> {
  fn add_keys(edit self, _id: Text, order: Order) {
    @reader.add(order.reader_id)
    @status.add(order.status().name)
    if order.status() is :waiting { @waiting.add(order.copy_key()) }
  }
}

pub type State {
  pub readers: store.Table<Text, Reader> = store.Table(),                               // by id
  pub entries: store.Table<Text, Entry, store.InMemory, EntryIndexes> = store.Table(),  // by id
  pub issues: store.Table<Int, Issue> = store.Table(),                                  // by number
  pub labels: store.Table<LabelKey, Label, store.InMemory, LabelIndexes> = store.Table(),
  pub orders: store.Table<Text, Order, store.InMemory, OrderIndexes> = store.Table(),  // by id
  pub supplements: store.Table<Int, Supplement> = store.Table(),                       // by number
  pub changes: store.Table<(Text, Int), DetailsChange> = store.Table(),
}

pub State is store.Tables { labels as store.key_version(2, by: on_main_list) }

// Before there were supplements, a label's key was just its issue and its reader.
fn on_main_list(old: (Int, Text)) -> LabelKey? { (old.0, main_list, copy old.1) }

// A freeze is one change that may touch every reader, so there has to be a limit to their number.
// The limits on that change, here and in lists.stet, leave room for this many of the largest.
const max_readers = 100_000

pub const store_options: saved_state.Options = saved_state.Options { max_change_bytes: 256 << 20 }

pub const database = saved_state.Database<State>.new()
