// The rules that every change to the tables has to follow. Those on roles, stamps and wording cover
// many tables, and are here. The others are in the parts beside this one, by subject.
part of state

pub State is saved_state.Stored {
  // This runs after every change. If a rule is broken, nothing is saved. Each `proved require` also
  // has the prover show that no route can break its rule.
  fn rules(before: State, after: State, edit tx: Tx) {
    // A new table won't compile until it's listed here.
    State { readers: _, entries: _, issues: _, labels: _, orders: _, supplements: _, changes: _ } =
      after

    guard_readers(before, after, edit tx)
    guard_entries(before, after, edit tx)
    guard_totals(before, after, edit tx)
    guard_lists(before, after, edit tx)
    guard_orders(before, after, edit tx)
    guard_supplements(before, after, edit tx)
    guard_roles(before, after, edit tx)
    guard_stamps(before, after, edit tx)
    guard_wording(before, after, edit tx)
    guard_changes(before, after, edit tx)

    // The rules above only read what has changed. This says what they come to, over all the rows.
    if not tx.skips_proof {
      proved require if all_balances_right(before) { all_balances_right(after) }
      proved require if nobody_pays_twice(before) { nobody_pays_twice(after) }
    }
  }
}

// Each route has already refused the wrong role. One that forgets to can't prove these rules.
inline fn guard_roles(before: State, after: State, edit tx: Tx) {
  role = tx.role
  same_details =
    after.readers.all_changes(before.readers, (_, was, now) => not details_differ(was, now))
  details_by_clerk = role == clerk_role or same_details
  kept_details = tx.keeps_rule("only a clerk keeps a reader's details", details_by_clerk)
  proved require kept_details

  by_own_role = after.entries.all_new_values(
    before.entries,
    entry => entry.event,
    event => role == access.role_that_records(event),
  )
  kept_own_role = tx.keeps_rule("each entry is made by its own role", by_own_role)
  proved require kept_own_role

  same_issues = after.issues.all_changes(before.issues, (_, _, _) => false)
  issues_by_manager = role == manager_role or same_issues
  kept_schedule = tx.keeps_rule("only the manager keeps the schedule", issues_by_manager)
  proved require kept_schedule

  orders_by_own_role = after.orders.all_changes(before.orders, (_, _, now) => {
    now?.supplement is not none or role == clerk_role
  })

  kept_ordering = tx.keeps_rule("only a clerk makes or cancels an order", orders_by_own_role)
  proved require kept_ordering

  same_supplements = after.supplements.all_changes(before.supplements, (_, _, _) => false)
  supplements_by_manager = role == manager_role or same_supplements
  kept_supplements = tx.keeps_rule("only the manager freezes a supplement", supplements_by_manager)
  proved require kept_supplements
}

// This doesn't call `Stamp.of`, as the routes do, so that one slip can't change both.
inline fn guard_stamps(before: State, after: State, edit tx: Tx) {
  truth = Stamp { by: tx.user_id, at: tx.now }
  are_true = after.entries.all_new_values(before.entries, it => it.made, made => made == truth)
    and after.issues.all_changes(before.issues, (_, _, now) => (now?.frozen else truth) == truth)
    and after.orders.all_new_values(before.orders, it => it.made, made => made == truth)
    and after.changes.all_new_values(before.changes, it => it.made, made => made == truth)
    and after.supplements.all_new_values(before.supplements, it => it.frozen, it => it == truth)
    and after.orders.all_new_values(
      before.orders,
      it => it.cancelled,
      it => (it else truth) == truth,
    )

  kept_stamps = tx.keeps_rule("a record says who made it, and when", are_true)
  proved require kept_stamps
}

// These only ask it of new text, so a row that's already blank can still be charged or mended.
inline fn guard_wording(before: State, after: State, edit tx: Tx) {
  are_visible = after.readers.all_new_values(before.readers, it => it.name, it => is_visible(it))
    and after.readers.all_new_values(before.readers, it => it.address, it => is_visible(it))
    and after.issues.all_new_values(before.issues, it => it.title, it => is_visible(it))

  kept_visible = tx.keeps_rule("a name, an address or a title isn't blank", are_visible)
  proved require kept_visible

  have_reasons = after.entries.all_changes(before.entries, (_, _, now) => {
    not (now is some(entry) and entry.event is :correction(_) and not is_visible(entry.note))
  })

  kept_reasons = tx.keeps_rule("a correction gives a reason", have_reasons)
  proved require kept_reasons

  references_fit = after.entries.all_changes(before.entries, (_, _, now) => {
    entry = now else return true
    reference = entry.reference else return true
    is_visible(reference) and entry.event is :purchase(_) | :renewal(_)
  })

  kept_references = tx.keeps_rule("a reference is a payment's, and isn't blank", references_fit)
  proved require kept_references
}
