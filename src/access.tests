import server/scenarios { anonymous, run_command }
import ./main
import ./office { clerk, details, manager, signed_in, with_server }

with scenarios

test "only a clerk's token adds a reader" {
  with_server(() => {
    ann = details("Ann", "1 Elm St")
    expect anonymous().post("/readers", ann).status() == 401
    expect signed_in("stranger").post("/readers", ann).status() == 401
    expect manager().post("/readers", ann).status() == 403
    expect clerk().post("/readers", ann).status() == 201
  })
}

test "the wrong role is told who may do it, before its body is read" {
  with_server(() => {
    expect manager().post("/readers", "\{}").text_at("message") == "Only a clerk may do this."
    expect clerk().post("/issues", "\{}").text_at("message")
      == "Only the circulation manager may do this."
  })
}

test "the server won't start if one token has both roles" {
  both = ["CLERK_TOKENS=cleo:one-token-0123456789", "MANAGER_TOKENS=meg:one-token-0123456789"]
  scenarios.run(main.main, autostart: false, settings: both, () => {
    expect run_command("").exit_code == 2
  })
}
