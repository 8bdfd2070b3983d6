import json
import tasks
import server/scenarios { kill, start, stored_rows, wait }
import ./office {
  add_reader, balance, clerk, freeze_issue, invisible_texts, is_duplicate_of, is_time_between,
  manager, payment, publish, scene_time, schedule, signed_in, subscriber, with_server,
}
import ./wording { reference_key }

with scenarios

test "purchases and renewals add to the balance, and stay in the reader's history" {
  with_server(() => {
    (ann, bo) = (add_reader("Ann"), add_reader("Bo"))
    bought = clerk().post("/readers/{ann}/purchases", `{"issues":6,"note":"cheque 41"}`)
    expect bought.status() == 201 and bought.int_at("balance") == 6
    expect clerk().post("/readers/{ann}/renewals", `{"issues":12}`).int_at("balance") == 18

    kill()
    start([])
    expect balance(ann) == 18 and balance(bo) == 0
    history = manager().get("/readers/{ann}/entries")
    expect history.int_at("items.size") == 2
    expect history.json_at("items.0") == bought.json_at("entry")
    expect history.text_at("items.0.kind") == "purchase" and history.text_at("items.0.by") == "cleo"
    expect history.text_at("items.0.note") == "cheque 41"
    expect history.text_at("items.1.kind") == "renewal" and history.int_at("items.1.issues") == 12
    expect manager().get("/readers/{bo}/entries").int_at("items.size") == 0
  })
}

test "a sale needs a reader and a sensible number of issues" {
  with_server(() => {
    ann = add_reader("Ann")
    for route in ["purchases", "renewals"] {
      for issues in ["0", "-1", "1.5", "10001", "9223372036854775808", "null"] {
        expect clerk().post("/readers/{ann}/{route}", "\{\"issues\":{issues}}").status() == 400
      }

      expect clerk().post("/readers/nobody/{route}", `{"issues":1}`).status() == 404
    }

    expect balance(ann) == 0
    expect clerk().get("/readers/nobody/entries").status() == 404
  })
}

test "an entry may move 10,000 issues, and have a note of 1,000 bytes" {
  with_server(() => {
    ann = add_reader("Ann")
    for (staff, route, issues) in [
      (clerk(), "purchases", 10_000),
      (clerk(), "renewals", 10_000),
      (manager(), "corrections", 10_000),
      (manager(), "corrections", -10_000),
    ] {
      for (size, status) in [(1001, 400), (1000, 201)] {
        body = json.object().put("issues", issues).put("note", "n".repeat(size)).finish()
        expect staff.post("/readers/{ann}/{route}", body).status() == status
      }
    }

    expect balance(ann) == 20_000
  })
}

test "an entry shows when it was made" {
  with_server(() => {
    began = scene_time()
    history = clerk().get("/readers/{subscriber("Ann", 1)}/entries")
    expect is_time_between(history.text_at("items.0.at"), began, scene_time())
  })
}

test "a sale that's sent again under its idempotency key is recorded once" {
  with_server(() => {
    ann = add_reader("Ann")
    retrying = clerk().with_header("idempotency-key", "cheque-41")
    for _ in 0..2 {
      expect retrying.post("/readers/{ann}/purchases", `{"issues":6}`).status() == 201
    }

    expect balance(ann) == 6
  })
}

test "a suspension keeps the balance, and lasts until a clerk ends it" {
  with_server(() => {
    ann = add_reader("Ann")
    expect clerk().post("/readers/{ann}/resumptions", "\{}").text_at("error") == "not_suspended"
    expect clerk().post("/readers/{ann}/suspensions", `{"note":"abroad"}`).status() == 201
    again = clerk().post("/readers/{ann}/suspensions", "\{}")
    expect again.status() == 409 and again.text_at("error") == "already_suspended"
    expect again.text_at("message") == "The reader is already suspended."

    expect clerk().post("/readers/{ann}/renewals", `{"issues":4}`).status() == 201
    expect clerk().get("/readers/{ann}").json_at("suspended") == "true"
    expect clerk().post("/readers/{ann}/resumptions", "\{}").int_at("balance") == 4
    expect clerk().get("/readers/{ann}").json_at("suspended") == "false"

    history = clerk().get("/readers/{ann}/entries")
    expect history.int_at("items.size") == 3
    expect history.text_at("items.0.kind") == "suspension" and history.int_at("items.0.issues") == 0
    expect history.text_at("items.2.kind") == "resumption"
  })
}

test "a correction gives back a lost copy, and leaves the frozen list alone" {
  with_server(() => {
    ann = subscriber("Ann", 2)
    publish(1, "double")
    list = clerk().get("/issues/1/list")

    lost = manager().post("/readers/{ann}/corrections", `{"issues":2,"note":"Issue 1 was lost"}`)
    expect lost.status() == 201 and lost.int_at("balance") == 2
    expect lost.text_at("entry.kind") == "correction" and lost.int_at("entry.issues") == 2
    expect clerk().get("/issues/1/list").body == list.body
  })
}

test "a correction needs a reason, and can't take a balance below zero" {
  with_server(() => {
    ann = subscriber("Ann", 3)
    path = "/readers/{ann}/corrections"
    for body in [
      `{"issues":1}`,
      `{"issues":1,"note":" "}`,
      `{"issues":0,"note":"typo"}`,
      `{"issues":-10001,"note":"typo"}`,
    ] {
      expect manager().post(path, body).status() == 400
    }

    overdrawn = manager().post(path, `{"issues":-4,"note":"refund"}`)
    expect overdrawn.status() == 409 and overdrawn.text_at("error") == "negative_balance"
    expect clerk().get("/readers/{ann}/entries").int_at("items.size") == 1
    expect manager().post(path, `{"issues":-3,"note":"refund"}`).int_at("balance") == 0
  })
}

test "a reason that prints as nothing is refused" {
  with_server(() => {
    ann = add_reader("Ann")
    for note in invisible_texts {
      correction = json.object().put("issues", 1).put("note", note).finish()
      expect manager().post("/readers/{ann}/corrections", correction).status() == 400
    }
  })
}

test "when a refund races a freeze for a reader's last issue, just one gets it" {
  with_server(() => {
    ann = subscriber("Ann", 1)
    schedule(1, "regular")
    (refund, frozen) = simulate(
      only: [],
      () => tasks.all(
        () => manager().post("/readers/{ann}/corrections", `{"issues":-1,"note":"refund"}`),
        () => freeze_issue(1),
      ),
    )

    expect (refund.status(), frozen.int_at("copies")) is (201, 0) | (409, 1)
    expect balance(ann) == 0
  })
}

test "an entry shows its reference as it was sent, or null" {
  with_server(() => {
    ann = add_reader("Ann")
    bought = clerk().post("/readers/{ann}/purchases", payment(6, " Chèque 41 "))
    expect bought.status() == 201 and bought.text_at("entry.reference") == " Chèque 41 "
    _ = clerk().post("/readers/{ann}/renewals", payment(1, "é".repeat(50)))
    _ = clerk().post("/readers/{ann}/renewals", `{"issues":1}`)
    _ = clerk().post("/readers/{ann}/renewals", `{"issues":1,"reference":null}`)
    _ = clerk().post("/readers/{ann}/suspensions", "\{}")

    kill()
    start([])
    history = clerk().get("/readers/{ann}/entries")
    expect history.json_at("items.0") == bought.json_at("entry")
    expect history.text_at("items.1.reference") == "é".repeat(50)
    for at in 2..5 { expect history.json_at("items.{at}.reference") == "null" }
  })
}

test "a reference follows the rules for a name, and has at most 100 bytes" {
  with_server(() => {
    path = "/readers/{add_reader("Ann")}/{each("purchases", "renewals")}"
    for reference in ["", " ", "CHQ\n41", "CHQ\r\n41", "CHQ\t41", "a".repeat(101), "é".repeat(51)] {
      expect clerk().post(path, payment(1, reference)).status() == 400
    }

    for blank in invisible_texts { expect clerk().post(path, payment(1, blank)).status() == 400 }
    expect clerk().post(path, payment(1, "a".repeat(100))).int_at("balance") == 1
  })
}

test "only a purchase or a renewal takes a reference" {
  with_server(() => {
    ann = add_reader("Ann")
    for route in ["suspensions", "resumptions"] {
      expect clerk().post("/readers/{ann}/{route}", `{"reference":"CHQ 41"}`).status() == 400
    }

    correction = `{"issues":1,"note":"lost","reference":"CHQ 41"}`
    expect manager().post("/readers/{ann}/corrections", correction).status() == 400
    expect clerk().get("/readers/{ann}/entries").int_at("items.size") == 0
  })
}

test "a payment that's entered again is refused, but a retry or another reader's isn't" {
  with_server(() => {
    (ann, bo) = (add_reader("Ann"), subscriber("Bo", 1))
    retrying = clerk().with_header("idempotency-key", "cheque-41")
    first = retrying.post("/readers/{ann}/purchases", payment(6, "CHQ 41"))
    expect first.status() == 201 and first.int_at("balance") == 6
    retry = retrying.post("/readers/{ann}/purchases", payment(6, "CHQ 41"))
    expect retry.status() == 201 and retry.body == first.body

    before = stored_rows()
    for other in [
      signed_in("carl"),
      signed_in("carl").with_header("idempotency-key", "cheque-41"),
    ] {
      again = other.post("/readers/{ann}/renewals", payment(3, " chq 41 "))
      expect is_duplicate_of(again, first.text_at("entry.id"))
    }

    expect balance(ann) == 6 and stored_rows() == before
    gift = clerk().post("/readers/{bo}/purchases", payment(6, "CHQ 41"))
    expect gift.status() == 201 and gift.int_at("balance") == 7
  })
}

test "neither a correction nor time frees a reference" {
  with_server(() => {
    ann = add_reader("Ann")
    retrying = clerk().with_header("idempotency-key", "cheque-41")
    id = retrying.post("/readers/{ann}/purchases", payment(6, "CHQ 41")).text_at("entry.id")
    bounced = manager().post("/readers/{ann}/corrections", `{"issues":-6,"note":"It bounced"}`)
    expect bounced.status() == 201

    wait(48h)  // The idempotency key has lapsed by then.
    expect is_duplicate_of(retrying.post("/readers/{ann}/purchases", payment(6, "CHQ 41")), id)
    expect balance(ann) == 0
  })
}

test "references match if they differ only in case, accents, spaces and invisible characters" {
  (first, second, do_match) = each(
    ("Chèque 41", "CHEQUE 41", true),
    ("Che\u{300}que 41", "Ch\u{e8}que 41", true),
    ("CHQ 41", "\u{a0}CHQ 41\u{3000}", true),
    ("Strauß 1", "STRAUSS 1", true),
    ("CHQ 41", "CHQ 4", false),
    ("CHQ 41", "CHQ 411", false),
    ("CHQ 41", "chq41", true),
    ("CHQ 41", "CHQ  41", true),
    ("CHQ 41", "CHQ 41\u{200b}", true),
    ("CHQ 41", "\u{feff}C\u{ad}H\u{3164}Q\u{a0}4\u{2800}1", true),
    ("\u{d55c} 1", "\u{1112}\u{200b}\u{1161} \u{11ab}1", true),
    ("CHQ 41", "CHQ-41", false),
  )

  with_server(() => {
    path = "/readers/{add_reader("Ann")}/purchases"
    id = clerk().post(path, payment(1, first)).text_at("entry.id")
    reply = clerk().post(path, payment(1, second))
    expect if do_match { is_duplicate_of(reply, id) } else { reply.status() == 201 }
  })
}

test "of sixteen renewals that two clerks send at once with one reference, one is recorded" {
  with_server(() => {
    ann = subscriber("Ann", 6)
    (path, transfer) = ("/readers/{ann}/renewals", payment(1, "BACS 7"))
    replies = simulate(
      only: [],
      () => tasks.map_index(16, at => signed_in(["cleo", "carl"][at % 2]).post(path, transfer)),
    )

    id = clerk().get("/readers/{ann}/entries").text_at("items.1.id")
    expect replies.count(reply => reply.status() == 201) == 1
    expect replies.count(reply => is_duplicate_of(reply, id)) == 15 and balance(ann) == 7

    kill()
    start([])
    expect is_duplicate_of(clerk().post(path, transfer), id)
    for _ in 0..2 {
      expect clerk().post(path, `{"issues":1}`).json_at("entry.reference") == "null"
    }

    expect balance(ann) == 9 and clerk().get("/reconciliation").json_at("reconciled") == "true"
  })
}

test "a space or an invisible character never makes a new reference" (start: Text, end: Text) {
  for blank in [" ", "\u{a0}", "\u{2003}"] + invisible_texts {
    expect reference_key("{start}{blank}{end}") == reference_key("{start}{end}")
  }
}
