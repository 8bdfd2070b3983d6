import json
import server/scenarios { kill, start, stored_rows, wait }
import ./office {
  add_reader, changes_of, clerk, details, invisible_texts, is_time_between, manager, scene_time,
  search_for, with_server,
}

with scenarios

test "a clerk adds a reader" {
  with_server(() => {
    reply = clerk().post("/readers", details("Zoë Ash", "1 Elm St\nLeeds"))
    expect reply.status() == 201
    expect reply.text_at("name") == "Zoë Ash" and reply.text_at("address") == "1 Elm St\nLeeds"
    expect stored_rows("readers").size == 1
  })
}

test "details that can't go on a label are refused" {
  with_server(() => {
    for name in ["", " \u{a0}", "Ann\nAsh", "Ann\u{1b}", "a".repeat(201)] {
      expect clerk().post("/readers", details(name, "1 Elm St")).status() == 400
    }

    for address in ["", "\n", "1 Elm\u{0}", "a".repeat(501)] {
      expect clerk().post("/readers", details("Ann", address)).status() == 400
    }

    expect clerk().post("/readers", details("a".repeat(200), "a".repeat(500))).status() == 201
  })
}

test "a refusal for a control character says so" {
  with_server(() => {
    for body in [details("Ann", "1 Elm St\rLeeds"), details("Ann\tAsh", "1 Elm St")] {
      refusal = clerk().post("/readers", body)
      expect refusal.status() == 400 and refusal.text_at("message").contains("control characters")
    }

    expect clerk().post("/readers", details("Ann", "")).text_at("message").contains("blank")
  })
}

test "each CR LF in an address is saved as a line feed, before its bytes are counted" {
  with_server(() => {
    added = clerk().post("/readers", details("Cy", "2 Oak St\r\nYork"))
    path = "/readers/{added.text_at("id")}"
    expect added.status() == 201 and clerk().get(path).text_at("address") == "2 Oak St\nYork"

    for (sent, saved) in [
      ("{"a".repeat(250)}\r\n{"b".repeat(249)}", "{"a".repeat(250)}\n{"b".repeat(249)}"),
      ("a{"\r\n".repeat(499)}", "a{"\n".repeat(499)}"),
      ("a\nb\r\nc", "a\nb\nc"),
    ] {
      expect clerk().post("/readers", details("Di", sent)).text_at("address") == saved
      expect clerk().patch(path, json.object().put("address", sent).finish()).status() == 200
      expect clerk().get(path).text_at("address") == saved
    }
  })
}

test "any other carriage return is refused, and so is an address that's still blank or too long" {
  too_long = "{"a".repeat(250)}\r\n{"b".repeat(250)}"
  with_server(() => {
    path = "/readers/{add_reader("Ann")}"
    for address in ["a\rb", "a\r", "a\r\r\nb", "a\n\rb", "\r\n", "\u{200b}\r\n", too_long] {
      expect clerk().post("/readers", details("Cy", address)).status() == 400
      expect clerk().patch(path, json.object().put("address", address).finish()).status() == 400
    }

    expect clerk().post("/readers", details("Cy\r\nYoung", "2 Oak St")).status() == 400
    expect clerk().patch(path, `{"name":"Ann\r\nAsh"}`).status() == 400
  })
}

test "a name or an address that prints as nothing is refused" {
  with_server(() => {
    ann = add_reader("Ann")
    for blank in invisible_texts {
      expect clerk().post("/readers", details("Bo", blank)).status() == 400
      expect clerk().post("/readers", details(blank, "2 Oak St")).status() == 400
      for field in ["name", "address"] {
        change = json.object().put(field, blank).finish()
        expect clerk().patch("/readers/{ann}", change).status() == 400
      }
    }

    // Persian is spelled with an invisible character between some of its letters.
    expect clerk().post("/readers", details("علی\u{200c}رضا", "東京")).status() == 201
  })
}

test "a change of address keeps the name" {
  with_server(() => {
    ann = add_reader("Ann")
    expect clerk().patch("/readers/{ann}", `{"address":"2 Oak St"}`).status() == 200
    for body in [`{"address":""}`, `{"address":null}`, `{"name":"Bo","balance":9}`] {
      expect clerk().patch("/readers/{ann}", body).status() == 400
    }

    shown = clerk().get("/readers/{ann}")
    expect shown.text_at("name") == "Ann" and shown.text_at("address") == "2 Oak St"
    expect clerk().get("/readers/nobody").status() == 404
    expect clerk().patch("/readers/nobody", `{"name":"Bo"}`).status() == 404
  })
}

test "each change of details keeps its own time" {
  with_server(() => {
    path = "/readers/{add_reader("Ann")}"
    spans = ["Bo", "Cy"].map(name => {
      wait(1m)
      began = scene_time()
      expect clerk().patch(path, details(name, "1 Elm St")).status() == 200
      (began, scene_time())
    })

    kill()
    start([])
    shown = clerk().get("{path}/changes")
    for turn, (began, ended) in spans {
      expect is_time_between(shown.text_at("items.{turn}.at"), began, ended)
    }
  })
}

test "a change is recorded just when what's saved differs, however slightly" {
  with_server(() => {
    ann = clerk().post("/readers", details("Ann", "1 Elm St\nLeeds")).text_at("id")
    for body in ["\{}", details("Ann", "1 Elm St\r\nLeeds")] {
      expect clerk().patch("/readers/{ann}", body).status() == 200
    }

    expect clerk().patch("/readers/{ann}", details("Bo", "")).status() == 400
    expect changes_of(ann).is_empty()

    for name in ["ANN", "ANN\u{200b}"] {
      expect clerk().patch("/readers/{ann}", details(name, "1 Elm St\nLeeds")).status() == 200
    }

    expect changes_of(ann).map(change => copy change.old_name) == ["Ann", "ANN"]
  })
}

test "readers are listed in pages, oldest first, and found by part of a name" {
  with_server(() => {
    for name in ["Cy Young", "Ann Ash", "Émile Nash"] { _ = add_reader(name) }

    first = clerk().get("/readers?limit=2")
    expect first.int_at("items.size") == 2 and first.text_at("items.0.name") == "Cy Young"
    last = clerk().get("/readers?limit=2&from={first.text_at("next")}")
    expect last.text_at("items.0.name") == "Émile Nash" and last.json_at("next") == "null"

    expect clerk().get("/readers?name=ASH").int_at("items.size") == 2
    expect clerk().get("/readers?name=%C3%A9mile").int_at("items.size") == 1
  })
}

test "a search finds a name however its capitals and accents were typed" {
  (name, typed) = each(
    ("Κώστας", "ΚΏΣ"),     // A word's last Σ has a lower case of its own.
    ("Κώστας", "ΚΩΣΤΑΣ"),  // Greek capitals usually drop their accents.
    ("Jo Strauß", "STRAUSS"),
    ("İpek Işık", "ipek"),
    ("İpek Işık", "IŞIK"),
    ("Zoe\u{308} Ash", "Zo\u{eb}"),  // These are two ways to write ë.
    ("Zo\u{eb} Ash", "Zoe\u{308}"),
    ("\u{1112}\u{1161}\u{11ab}", "\u{d55c}"),  // And these are two ways to write 한.
    ("Ann\u{a0}Ash", "Ann Ash"),
    ("Pat O’Neil", "O'Neil"),
  )

  with_server(() => {
    _ = add_reader("Cy Young")
    id = add_reader(name)
    found = clerk().get("/readers?name={typed.percent_encode()}")
    expect found.int_at("items.size") == 1
    expect found.text_at("items.0.id") == id and found.text_at("items.0.name") == name
  })
}

table Space   | text: Str {
  plain       | " "
  no_break    | "\u{a0}"
  thin        | "\u{2009}"
  ideographic | "\u{3000}"
}

table Invisible    | text: Str {
  zero_width_space | "\u{200b}"
  non_joiner       | "\u{200c}"
  word_joiner      | "\u{2060}"
  byte_order_mark  | "\u{feff}"
  soft_hyphen      | "\u{ad}"
  hangul_filler    | "\u{3164}"
  braille_cell     | "\u{2800}"
}

// A way to type a name that reads the same. `hidden` goes round the places between its characters.
data Typing { gap: List<Space>, hidden: [Invisible?; 3] } where 1 <= gap.size <= 3

fn Typing.of(self, name: Str) -> Text {
  var typed = ""
  for at, c in name.replace(" ", @gap.map(it => it.text).join("")).char_list() {
    typed.add("{@hidden[at % 3]?.text else ""}{c}")
  }

  typed
}

// The last word is 한, in parts that have to be composed.
test "spacing and invisible characters never change what's found" (entered: Typing, typed: Typing) {
  name = entered.of(" Bo Zoe\u{308} \u{1112}\u{1161}\u{11ab} ")
  run_together = entered.of("BoZoë한")
  with_server(() => {
    _ = (add_reader(name), add_reader(run_together))
    for part in ["Bo Zoë 한", " o z ", "e 한"] { expect search_for(typed.of(part)) == [name] }
    expect search_for(typed.of("oz")) == [run_together]
    expect search_for(typed.of(" zoe ")) == [name, run_together]
    expect search_for(typed.of("B o")) == []
  })
}

test "no route deletes a reader" {
  with_server(() => {
    ann = add_reader("Ann")
    for staff in [clerk(), manager()] { expect staff.delete("/readers/{ann}").status() == 405 }
    expect clerk().get("/readers/{ann}").status() == 200
  })
}
