// The questions that routes and rules ask of the tables.
part of state

pub fn State.reader(self, id: Str) -> Reader {
  @readers.get(id) else fail error.new(404, "There's no such reader.", code: "not_found")
}

pub fn State.issue(self, number: Int) -> Issue {
  @issues.get(number) else fail error.new(404, "There's no such issue.", code: "not_found")
}

pub fn State.order(self, id: Str) -> Order {
  @orders.get(id) else fail error.new(404, "There's no such order.", code: "not_found")
}

pub fn State.waiting_orders(self) -> List<Text> {
  @orders.all_with_key(it => it.status, Status.waiting.name).keys()
}

pub fn State.supplement_size(self, supplement: Int) -> Int {
  @labels.count_by(it => it.supplement, supplement)
}

// The id of the oldest stored entry that's for the same payment as this new one.
pub fn State.earlier_payment(self, entry: Entry) -> Text? {
  // These go by the rows, so they'd notice a slip in the index, which the rule also relies on.
  claim if result is some(id) {
    @entries.row(id) is some(other)
      and other.reader_id == entry.reader_id
      and other.reference is some(theirs)
      and entry.reference is some(ours)
      and reference_key(theirs) == reference_key(ours)
  }

  claim every id: Text {
    if @entries.row(id) is some(other)
        and other.reader_id == entry.reader_id
        and other.reference is some(theirs)
        and entry.reference is some(ours)
        and reference_key(theirs) == reference_key(ours) {
      result is not none
    }
  }

  ids = @entries.all_with_key(it => it.payment, try entry.payment_key()).keys()
  ids.first()
}

pub fn State.is_frozen(self, number: Int) -> Bool {
  @issues.get(number) is some(issue) and issue.frozen is not none
}

// Whether the reader was sent the issue, on its list or in a supplement.
pub fn State.was_sent(self, number: Int, reader_id: Str) -> Bool {
  claim result == any list: Int { @labels.row((number, list, reader_id)) is not none }

  @labels.has((number, main_list, reader_id))
    or @labels.count_by(it => it.issue_and_reader, (number, reader_id)) > 0
}

// Whether the reader has an order waiting for the issue.
pub fn State.is_on_order(self, number: Int, reader_id: Str) -> Bool {
  claim result == any id: Text {
    @orders.row(id) is some(order)
      and order.status() is :waiting
      and order.issue == number
      and order.reader_id == reader_id
  }

  @orders.count_by(it => it.waiting, (number, reader_id)) > 0
}
