// The stored data, and the rules that every change to it has to follow.
import error
import server/saved_state { Tx }
import server/store
import ./access { clerk_role }

pub type Name = Text
  where it.size <= 200 and is_label(it) and not it.has('\n'),
    "must be one line of text, of up to 200 bytes"

pub type Address = Text where it.size <= 500 and is_label(it), "must be text of up to 500 bytes"

// Whether this can be printed on a mailing label.
fn is_label(text: Str) -> Bool {
  text.chars.any(c => not c.is_space())
    and text.chars.all(c => c == '\n' or not c.is_unsafe_to_print())
}

pub data Reader { name: Name, address: Address }

pub type State {
  pub readers: store.Table<Text, Reader> = store.Table(),  // by id
}

pub State is store.Tables

pub const database = saved_state.Database<State>.new()

pub fn State.reader(self, id: Str) -> Reader {
  @readers.get(id) else fail error.new(404, "There's no such reader.", code: "not_found")
}

pub State is saved_state.Stored {
  // This runs after every change. If a rule is broken, nothing is saved.
  fn rules(before: State, after: State, edit tx: Tx) {
    State { readers } = after  // A new table won't compile until it's listed here.

    by_clerk = tx.role == clerk_role or readers.all_changes(before.readers, (_, _, _) => false)
    tx.guard_rule("only a clerk keeps a reader's details", by_clerk)
  }
}
