// The routes for readers and their addresses.
import json { Json }
import server/http { Created, Reply, Request, Response, SignedIn }
import server/verbs { Verbs }
import ./access { Clerk, clerk_role, require_role }
import ./paging { PageSize, PageView }
import ./state { database, Reader }
import ./unasked { refuse_query }
import ./wording { address_to_save, NewName, search_key, SentAddress }

pub fn add_routes(edit router: http.Router<Text>) {
  router.write("POST /readers", add)
  router.read("GET /readers", list)
  router.read("GET /readers/:id", show)
  router.write("PATCH /readers/:id", amend)
}

data Details is Json { name: NewName, address: SentAddress }
data ReaderView is Json { id: Text, name: Text, address: Text, balance: Int, suspended: Bool }

fn view(id: Str, reader: Reader) -> ReaderView {
  ReaderView {
    id,
    name: reader.name,
    address: reader.address,
    balance: reader.account.balance(),
    suspended: reader.account.is_suspended,
  }
}

fn add(clerk: Clerk, request: Request, details: Details) -> Response {
  refuse_query(request)
  database.write(request, clerk.caller, (state, tx) => {
    require_role(tx.role, clerk_role)
    id = tx.new_id()
    reader = Reader { name: details.name, address: address_to_save(details.address) }
    state.readers.insert(id, reader)
    Created(view(id, reader)).respond()
  })
}

data Search is http.Query { name: Text = "", from: Text = "", limit: PageSize = paging.usual_size }

fn list(_: SignedIn<Text>, request: Request, search: Search) -> PageView<ReaderView> {
  part = search_key(search.name)
  database.read(request, state => {
    paging.view(state.readers.all().page<ReaderView>(search.from, search.limit, (id, reader) => {
      if search_key(reader.name).contains(part) { view(id, reader) } else { none }
    }))
  })
}

fn show(_: SignedIn<Text>, request: Request, id: Str) -> ReaderView {
  database.read(request, state => view(id, state.reader(id)))
}

data Changes { name: NewName?, address: SentAddress? }
Changes is Json { null_is_none = false }

fn amend(clerk: Clerk, request: Request, id: Str, changes: Changes) -> Response {
  refuse_query(request)
  database.write(request, clerk.caller, (state, tx) => {
    require_role(tx.role, clerk_role)
    var reader = state.reader(id)
    if changes.name is some(name) { reader.name = name }
    if changes.address is some(address) { reader.address = address_to_save(address) }
    state.readers.put(id, reader)
    http.json_of(200, view(id, reader))
  })
}
