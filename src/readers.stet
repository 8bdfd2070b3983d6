// The routes for readers, their addresses, and the record of changes to those.
import format
import json { Json }
import server/http { Created, Reply, Request, Response }
import server/verbs { Verbs }
import ./access { Clerk, clerk_role, require_role }
import ./paging { PageQuery, PageView }
import ./state { database, DetailsChange, Reader, Stamp }
import ./unasked { Asking, NoQuery, refuse_any_query }
import ./wording { address_to_save, NewName, search_key, SentAddress }

pub fn add_routes(edit router: http.Router<Text>) {
  router.write("POST /readers", add)
  router.read("GET /readers", list)
  router.read("GET /readers/:id", show)
  router.write("PATCH /readers/:id", amend)
  router.read("GET /readers/:id/changes", list_changes)
}

data Details is Json { name: NewName, address: SentAddress }
data ReaderView is Json { id: Text, name: Text, address: Text, balance: Int, suspended: Bool }

fn view(id: Str, reader: Reader) -> ReaderView {
  ReaderView {
    id,
    name: reader.name,
    address: reader.address,
    balance: reader.account.balance(),
    suspended: reader.account.is_suspended,
  }
}

fn add(clerk: Clerk, request: Request, details: Details) -> Response {
  refuse_any_query(request)
  database.write(request, clerk.caller, (state, tx) => {
    require_role(tx.role, clerk_role)
    id = tx.new_id()
    reader = Reader { name: details.name, address: address_to_save(details.address) }
    state.readers.insert(id, reader)
    Created(view(id, reader)).respond()
  })
}

data Search is http.Query { name: Text = "", page: format.Flat<PageQuery> }

fn list(asking: Asking<Search>, request: Request) -> PageView<ReaderView> {
  Search { name, page } = asking.query
  part = search_key(name)
  database.read(request, state => {
    page.value.page_of(state.readers.all(), (id, reader) => {
      if search_key(reader.name).contains(part) { view(id, reader) } else { none }
    })
  })
}

fn show(_: Asking<NoQuery>, request: Request, id: Str) -> ReaderView {
  database.read(request, state => view(id, state.reader(id)))
}

data Amendment { name: NewName?, address: SentAddress? }
Amendment is Json { null_is_none = false }

fn amend(clerk: Clerk, request: Request, id: Str, amendment: Amendment) -> Response {
  refuse_any_query(request)
  database.write(request, clerk.caller, (state, tx) => {
    require_role(tx.role, clerk_role)
    was = state.reader(id)
    var reader = was
    if amendment.name is some(name) { reader.name = name }
    if amendment.address is some(address) { reader.address = address_to_save(address) }
    if reader != was {
      change = DetailsChange {
        old_name: was.name,
        old_address: was.address,
        name: reader.name,
        address: reader.address,
        made: Stamp.of(tx),
      }

      state.changes.insert((id, state.changes.count_under(id)), change)
      state.readers.put(id, reader)
    }

    http.json_of(200, view(id, reader))
  })
}

data DetailsChangeView is Json {
  old_name: Text,
  old_address: Text,
  name: Text,
  address: Text,
  by: Text,
  at: Moment,
}

fn view_change(change: DetailsChange) -> DetailsChangeView {
  DetailsChange { old_name, old_address, name, address, made } = change
  DetailsChangeView { old_name, old_address, name, address, by: made.by, at: made.at }
}

fn list_changes(
  asking: Asking<PageQuery>,
  request: Request,
  id: Str,
) -> PageView<DetailsChangeView> {
  database.read(request, state => {
    _ = state.reader(id)
    asking.query.page_of(state.changes.all().under(id), (_, change) => view_change(change))
  })
}
