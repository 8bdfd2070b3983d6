import server/scenarios { stored_rows }
import ./office { clerk, details, with_server }

with scenarios

test "a clerk adds a reader" {
  with_server(() => {
    reply = clerk().post("/readers", details("Zoë Ash", "1 Elm St\nLeeds"))
    expect reply.status() == 201
    expect reply.text_at("name") == "Zoë Ash" and reply.text_at("address") == "1 Elm St\nLeeds"
    expect stored_rows("readers").size == 1
  })
}

test "details that can't go on a label are refused" {
  with_server(() => {
    for name in ["", " \u{a0}", "Ann\nAsh", "Ann\u{1b}", "a".repeat(201)] {
      expect clerk().post("/readers", details(name, "1 Elm St")).status() == 400
    }

    for address in ["", "\n", "1 Elm\u{0}", "a".repeat(501)] {
      expect clerk().post("/readers", details("Ann", address)).status() == 400
    }

    expect clerk().post("/readers", details("a".repeat(200), "a".repeat(500))).status() == 201
  })
}
