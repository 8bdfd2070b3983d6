// What the scripts share: the built server, its limits, and its staff's clients.
import exec
import json { Json }
import settings
import web

pub const max_readers = 100_000
pub const max_waiting = 10_000
pub const clerks_at_once = 100

const clerk_token: Literal = "clerk-token-0123456789"
const manager_token: Literal = "manager-token-0123456789"

pub fn start() -> exec.Child {
  program = settings.program("PROGRAM") else panic("PROGRAM isn't set")
  options = exec.Start {
    output: :pipe,
    settings: [
      exec.EnvVar { name: "CLERK_TOKENS", value: "cleo:{clerk_token}" },
      exec.EnvVar { name: "MANAGER_TOKENS", value: "meg:{manager_token}" },
    ],
    overrides: exec.any_environment(),
  }

  :started(server) = exec.start(program, options) else panic("the server didn't start")
  if Exec.stream(server, :output)?.next() is none { panic("the server didn't start") }
  server
}

pub fn stop(server: exec.Child) {
  if exec.stop(server, :term, 30s) is not :exited(0) { panic("the server didn't stop cleanly") }
}

pub fn clerk_and_manager() -> (web.Client, web.Client) {
  (client(clerk_token), client(manager_token))
}

fn client(token: Str) -> web.Client {
  url = settings.url("URL") else panic("URL isn't set")
  web.Client { site: web.site(url), auth: web.bearer_from_secret(copy token, url), timeout: 120s }
}

// Returns the reply whatever its status, where `post_json` would fail on a refusal.
pub fn post(staff: web.Client, path: Url, body: Str, headers: [(Str, Str)] = []) -> web.Response {
  request = web.Request { method: "POST", headers, body: :bytes("application/json", body) }
  :response(reply) = staff.send(path, request) else panic("a request got no reply")
  reply
}

pub fn is_refused(reply: web.Response, code: Str) -> Bool {
  reply.status == 409 and json.parse(reply.body).at("error").text() == code
}

data Summary is Json { copies: Int }

pub fn freeze_issue(manager: web.Client, number: Int, copies: Int) {
  summary = manager.post_json<Summary>("/issues/{number}/freeze", "\{}")
  if summary.copies != copies { panic("the list has {summary.copies} copies") }
}

pub fn timed<E>(name: Str, step: fn() fails E) {
  began = Clock.monotonic()
  step()
  Console.print("{name}: {Clock.monotonic() - began}")
}
