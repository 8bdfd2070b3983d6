// A service that tracks magazine subscriptions by issues owed. NOTES.md lists what must always
// hold, state/rules.stet enforces it on every change, and access.stet says who may do what.
import cores
import settings
import system
import server/config
import server/http
import server/saved_state
import ./access { StaffTokens }
import ./entries
import ./issues
import ./lists
import ./orders
import ./readers
import ./reconciliation
import ./state { database, store_options }
import ./supplements
import ./unasked

// No write takes a query, so one that went ahead with `?dry_run=true` would have ignored it.
claim before saved_state.Database.write(_, request, _, _) {
  (request.target().cut('?').1 else "") == ""
}

// No read answers from the data until its query has been checked.
claim before saved_state.Database.read(_, _, _) inside http.run_route {
  unasked.refuse_unknown_parameters returned _
}

fn add_routes(edit router: http.Router<Text>) {
  // The rules on roles only cover changes. This keeps readers' addresses from strangers.
  claim before http.Router.adds(_, route, _) {
    route.entry is :credential or route.text == "GET /healthz"
  }

  readers.add_routes(edit router)
  entries.add_routes(edit router)
  issues.add_routes(edit router)
  lists.add_routes(edit router)
  orders.add_routes(edit router)
  supplements.add_routes(edit router)
  reconciliation.add_routes(edit router)
  router.health("/healthz", () => true)
}

fn main() {
  system.private_file_modes()  // Readers' addresses aren't for this machine's other users.
  host = settings.host("HOST") else "127.0.0.1"
  port = settings.port("PORT") else 8080
  tokens = StaffTokens.from_env()
  http_config = http.Config {
    max_body: 65_536,
    max_kept_response: 4 << 20,  // A payment's retry gets its reply, which may have 10,000 orders.
    logged_params: ["id", "number"],
  }

  // Check the settings first, since opening the data may upgrade it, and that can't be undone.
  http_config.validate(host)
  with saved_state.Store = database.open(store_options) {
    cores.each(config.core_count(port), _ => {
      http.serve(
        host,
        port,
        http_config,
        request => tokens.sign_in(request),
        http.coded_errors,
        add_routes,
        store: database.upkeep(),
      )
    })
  }
}
