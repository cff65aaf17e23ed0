// Whatever people write in their own words has to say something.
import json
import keys
import server/scenarios { Reply }
import ./desk { admin, at, hire, with_server }

with scenarios
with Keys, keys.KeyChecks = desk.fake_keys()

table Space   | text: Str {
  plain       | " "
  tab         | "\t"
  newline     | "\n"
  line_return | "\r"
  no_break    | "\u{a0}"
  em          | "\u{2003}"
  zero_width  | "\u{200b}"
  ideographic | "\u{3000}"
}

// Sends `text` in each field that takes free text, and returns each field's name with its reply.
fn send_everywhere(text: Str) -> List<(Text, Reply)> {
  (dee, cal) = (hire("dee", "dispatcher"), hire("cal", "captain"))
  account = json.object().put("name", text).put("role", "captain")
  flight = json.object().put("number", text).put("captain_id", cal.id)
  report = json.object().put("report", text).put("airport", "KSEA")
  [
    ("reason", dee.cancel(dee.add_flight(cal), text)),
    ("name", admin().post("/accounts", account.finish())),
    ("number", dee.client.post("/flights", flight.put("departs_at", at("12:00")).finish())),
    ("report", dee.client.post("/weather", report.put("expires_at", at("12:00")).finish())),
  ]
}

// Two of these and a letter fit in the shortest field, which is a flight's number.
type Spaces = List<Space> where it.size <= 19

test "no field takes white space alone, and each takes it around a letter" (spaces: Spaces) {
  set_time_limit(120s)
  blank = spaces.map(space => space.text).join("")
  with_server(() => {
    for (field, reply) in send_everywhere(blank) {
      expect reply.status() == 400
      expect reply.text_at("field") == field
    }

    for (_, reply) in send_everywhere("{blank}x{blank}") { expect reply.status() == 201 }
  })
}

test "no field takes text that shows as blank" {
  blank = each("\u{200e}", "\u{ad}", "\u{3164}", " \u{fe0f}")
  with_server(() => {
    for (field, reply) in send_everywhere(blank) {
      expect reply.status() == 400
      expect reply.text_at("field") == field
    }
  })
}

test "a name that shows something is kept as it was sent" {
  name = each("李", "Ann\u{ad}Marie")
  with_server(() => {
    account = json.object().put("name", name).put("role", "captain")
    expect admin().post("/accounts", account.finish()).status() == 201
    expect admin().get("/accounts").text_at("items.1.name") == name
  })
}
