// The routes for readers and their addresses.
import json { Json }
import server/http { Created, Reply, Request, Response }
import server/verbs { Verbs }
import ./access { Clerk }
import ./state { Address, database, Name, Reader }

pub fn add_routes(edit router: http.Router<Text>) { router.write("POST /readers", add) }

data Details is Json { name: Name, address: Address }
data ReaderView is Json { id: Text, name: Text, address: Text }

fn view(id: Str, reader: Reader) -> ReaderView {
  ReaderView { id, name: reader.name, address: reader.address }
}

fn add(clerk: Clerk, request: Request, details: Details) -> Response {
  database.write(request, clerk.caller, (state, tx) => {
    id = tx.new_id()
    reader = Reader { name: details.name, address: details.address }
    state.readers.insert(id, reader)
    Created(view(id, reader)).respond()
  })
}
