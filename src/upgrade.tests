// Starts the server on data in the shape that it had before there were supplements.
import time
import server/rules
import server/saved_state { Tx }
import server/scenarios { kill, run_command, start }
import server/store
import ./account { Account }
import ./main
import ./office {
  balance, changes_of, clerk, freeze_issue, is_duplicate_of, is_refused, order_copy, payment,
  staff_settings,
}
import ./state { Entry, Issue, Reader, Stamp }

data OldLabel { reader_id: Text, name: Text, address: Text, charged: Int }

type OldState {
  readers: store.Table<Text, Reader> = store.Table(),
  entries: store.Table<Text, Entry> = store.Table(),
  issues: store.Table<Int, Issue> = store.Table(),
  labels: store.Table<(Int, Text), OldLabel> = store.Table(),
}

OldState is store.Tables

OldState is saved_state.Stored {
  fn rules(_before: OldState, _after: OldState, edit _tx: Tx) {}
}

const old_database = saved_state.Database<OldState>.new()

// Ann has paid twice, under references that didn't match then, and has been sent a double.
fn OldState.fill(edit self) {
  made = Stamp { by: "cleo", at: Moment.epoch() }
  account = Account { bought: 4, dispatched: 2 }
  @readers.insert("ann", Reader { name: "Ann", address: "9 New Rd", account })
  paid = Entry { reader_id: "ann", event: :purchase(2), note: "", made }
  @entries.insert("first", Entry { ..paid, reference: "CHQ 41" })
  @entries.insert("second", Entry { ..paid, reference: "CHQ41" })

  date = time.Date.of(2027, 1, 15) else panic("that's a date")
  @issues.insert(7, Issue { title: "Winter", date, kind: :double, frozen: made })
  label = OldLabel { reader_id: "ann", name: "Ann", address: "1 Elm St", charged: 2 }
  @labels.insert((7, "ann"), label)
}

fn either_build() -> u8 {
  if Env.args().is_empty() { return main.main() }

  {
    with saved_state.Store = old_database.open() {
      old_database.change(rules.no_caller(), (state, _) => state.fill())
    }
  } catch _ {
    return 1
  }

  0
}

test "lists and payments from before supplements are kept as they were" with scenarios {
  scenarios.run(either_build, autostart: false, settings: staff_settings + ["DATA=data"], () => {
    expect run_command("old").exit_code == 0

    // The first start upgrades the data, and the second reads what that left.
    for _ in 0..2 {
      start([])
      list = clerk().get("/issues/7/list")
      expect list.int_at("items.size") == 1 and list.text_at("items.0.address") == "1 Elm St"
      expect list.text_at("items.0.kind") == "main" and list.json_at("items.0.supplement") == "null"
      expect is_refused(order_copy("ann", 7, "late"), "already_sent")
      expect clerk().get("/readers/ann/dispatches").body == list.body
      again = freeze_issue(7)
      expect again.status() == 200 and again.int_at("copies") == 1 and balance("ann") == 2

      expect clerk().get("/readers/ann/entries").int_at("items.size") == 2
      expect is_duplicate_of(clerk().post("/readers/ann/renewals", payment(1, "CHQ41")), "first")
      expect changes_of("ann").is_empty()
      report = clerk().get("/reconciliation")
      expect report.json_at("reconciled") == "true"
      expect report.json_at("issues") == `[{"number":7,"copies":1,"charged":2}]`
      kill()
    }
  })
}
