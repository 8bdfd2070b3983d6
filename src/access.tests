import server/scenarios { anonymous, checkpoint, count_writes_containing, run_command }
import server/two_worlds
import ./main
import ./office {
  clerk, details, manager, place_order, publish, signed_in, staff_settings, subscriber, with_server,
}

with scenarios

test "only a clerk's token adds a reader" {
  with_server(() => {
    ann = details("Ann", "1 Elm St")
    expect anonymous().post("/readers", ann).status() == 401
    expect signed_in("stranger").post("/readers", ann).status() == 401
    expect manager().post("/readers", ann).status() == 403
    expect clerk().post("/readers", ann).status() == 201
  })
}

test "the wrong role is told who may do it, before its body is read" {
  with_server(() => {
    expect manager().post("/readers", "\{}").text_at("message") == "Only a clerk may do this."
    expect clerk().post("/issues", "\{}").text_at("message")
      == "Only the circulation manager may do this."
  })
}

test "the server won't start if one token has both roles" {
  both = ["CLERK_TOKENS=cleo:one-token-0123456789", "MANAGER_TOKENS=meg:one-token-0123456789"]
  scenarios.run(main.main, autostart: false, settings: both, () => {
    expect run_command("").exit_code == 2
  })
}

test "the server won't start without tokens for both roles" {
  scenarios.run(main.main, autostart: false, settings: [staff_settings[each(0, 1)]], () => {
    expect run_command("").exit_code == 2
  })
}

test "a stranger can't tell that someone subscribes" {
  two_worlds.run(with_server, worlds => {
    outsiders = [anonymous(), signed_in("stranger")]
    ann = details("Ann", "1 Elm St")
    _ = worlds.secretly(owner: clerk(), outsiders, () => clerk().post("/readers", ann))

    // The search can't make up an order's id, so this gives it one.
    bo = subscriber("Bo", 1)
    publish(1, "regular")
    order_id = place_order(bo, 1, "replacement")
    for outsider in outsiders { expect outsider.delete("/orders/{order_id}").status() == 401 }
  })
}

test "no token is logged or saved, and no address is logged" {
  with_server(() => {
    since = checkpoint()
    ann = details("Ann", "1 Elm St")
    for name in ["cleo", "meg", "stranger"] { _ = signed_in(name).post("/readers", ann) }
    expect clerk().post("/readers", details("", "1 Elm St")).status() == 400

    expect since.was_logged("/readers") and count_writes_containing("1 Elm St") > 0
    expect not since.was_logged("-token-") and count_writes_containing("-token-") == 0
    expect not since.was_logged("1 Elm St")
  })
}
