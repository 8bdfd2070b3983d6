// The rules for freezing an issue's list, and for keeping whatever is frozen as it is.
part of state

inline fn guard_lists(before: State, after: State, edit tx: Tx) {
  State { issues, labels, supplements, .. } = after

  // Labels are only ever added, and only by the change that freezes their issue or supplement.
  lists_are_fixed = issues.all_old_rows(before.issues, issue => issue.frozen is none)
    and supplements.all_old_rows(before.supplements, _ => false)
    and labels.all_changes(before.labels, ((number, supplement, _), was, _) => {
      was is none
        and if supplement == main_list {
          not before.is_frozen(number) and after.is_frozen(number)
        } else {
          not before.supplements.has(supplement) and supplements.has(supplement)
        }
    })

  kept_lists_fixed = tx.keeps_rule("a frozen list never changes", lists_are_fixed)
  proved require kept_lists_fixed

  labels_are_right = labels.all_changes(
    before.labels,
    ((number, supplement, reader_id), _, now) => {
      if supplement != main_list { return true }
      now is some(label)
        and issues.get(number) is some(issue)
        and before.readers.get(reader_id) is some(reader)
        and is_owed(reader)
        and label == expected_label(reader_id, reader, issue.kind)
    },
  )

  kept_labels_right = tx.keeps_rule("a label is for a reader who is owed it", labels_are_right)
  proved require kept_labels_right

  nobody_is_missed = issues.all_changes(before.issues, (number, _, _) => {
    not after.is_frozen(number) or lists_everyone_owed(before, after, number)
  })

  kept_nobody_missed = tx.keeps_rule("a list has everyone who is owed it", nobody_is_missed)
  proved require kept_nobody_missed

  // This only binds a freeze. Afterwards, an open issue may be given an earlier date.
  are_in_order = issues.all_changes(before.issues, (number, _, now) => {
    not (now is some(issue) and issue.frozen is not none and jumps_the_queue(after, number, issue))
  })

  kept_in_order = tx.keeps_rule("issues are frozen in order", are_in_order)
  proved require kept_in_order
}

// The rules state who gets an issue, and at what charge, apart from `Account.dispatch`, so that one
// slip can't change both.
pub fn is_owed(reader: Reader) -> Bool {
  reader.account.balance() > 0 and not reader.account.is_suspended
}

fn expected_label(reader_id: Str, reader: Reader, kind: IssueKind) -> Label {
  charged: Charge = if kind is :double and reader.account.balance() >= 2 { 2 } else { 1 }
  Label { reader_id, name: reader.name, address: reader.address, charged }
}

fn lists_everyone_owed(before: State, after: State, number: Int) -> Bool {
  before.readers.all().keys().all(id => {
    not (before.readers.get(id) is some(reader) and is_owed(reader))
      or after.labels.has((number, main_list, id))
  })
}

// Whether an issue that's earlier than this one is still waiting for its list.
fn jumps_the_queue(state: State, number: Int, issue: Issue) -> Bool {
  state.issues.all().keys().any(other_number => {
    state.issues.get(other_number) is some(other)
      and other.frozen is none
      and (other.date < issue.date or (other.date == issue.date and other_number < number))
  })
}
