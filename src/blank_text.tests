// Whatever people write in their own words has to say something.
import json
import keys
import server/scenarios { Reply, as_user }
import ./desk { Person, admin, draft, hire, post_account, refuses, with_new_token, with_server }
import ./rules/words

with scenarios
with Keys, keys.KeyChecks = desk.fake_keys()

// Unicode's White_Space, and from `soft_hyphen` on, its Default_Ignorable_Code_Point.
table Unseen       | first: Int | last: Int {
  controls         | 0x9        | 0xd
  space            | 0x20       | 0x20
  next_line        | 0x85       | 0x85
  no_break         | 0xa0       | 0xa0
  ogham            | 0x1680     | 0x1680
  typographic      | 0x2000     | 0x200a
  separators       | 0x2028     | 0x2029
  narrow           | 0x202f     | 0x202f
  mathematical     | 0x205f     | 0x205f
  ideographic      | 0x3000     | 0x3000
  soft_hyphen      | 0xad       | 0xad
  grapheme_joiner  | 0x34f      | 0x34f
  arabic_mark      | 0x61c      | 0x61c
  jamo_fillers     | 0x115f     | 0x1160
  khmer_vowels     | 0x17b4     | 0x17b5
  mongolian        | 0x180b     | 0x180f
  zero_width       | 0x200b     | 0x200f
  embeddings       | 0x202a     | 0x202e
  operators        | 0x2060     | 0x206f
  hangul_filler    | 0x3164     | 0x3164
  selectors        | 0xfe00     | 0xfe0f
  byte_order       | 0xfeff     | 0xfeff
  halfwidth_filler | 0xffa0     | 0xffa0
  reserved         | 0xfff0     | 0xfff8
  shorthand        | 0x1bca0    | 0x1bca3
  musical          | 0x1d173    | 0x1d17a
  tags             | 0xe0000    | 0xe0fff
}

fn Unseen.text(self, place: u16) -> Text {
  code = @first + Int(place) % (@last - @first + 1)
  "{Char.of(u32(code)) else panic("it's no surrogate")}"
}

// Sends `text` in each field that takes free text, and returns each field's name with its reply.
fn send_everywhere(text: Str) -> List<(Text, Reply)> {
  (dee, cal) = (hire("dee", "dispatcher"), hire("cal", "captain"))
  [
    ("reason", dee.cancel(dee.add_flight(cal), text)),
    ("name", post_account(text, "captain")),
    ("number", dee.post_flight(cal, "12:00", number: text)),
    ("report", dee.enter_weather("KSEA", "12:00", report: text)),
  ]
}

// Two of these and a letter fit in the shortest field, which is a flight's number.
type Blank = List<(Unseen, u16)> where it.size <= 19

test "no field takes unseen characters alone, and each takes them around a letter" (unseen: Blank) {
  set_time_limit(120s)
  blank = unseen.map(((range, place)) => range.text(place)).join("")
  with_server(() => {
    for (field, reply) in send_everywhere(blank) { expect refuses(reply, field) }

    for (_, reply) in send_everywhere("{blank}x{blank}") { expect reply.status() == 201 }
  })
}

test "no field takes text that shows as blank" {
  blank = each(" ", "\t\n", "\u{200e}", "\u{ad}", "\u{3164}", " \u{fe0f}")
  with_server(() => {
    for (field, reply) in send_everywhere(blank) { expect refuses(reply, field) }

    // Those are the first admin, and the two that `send_everywhere` hired.
    expect admin().get("/accounts").int_at("items.size") == 3
  })
}

test "a name that shows something is kept as it was sent" {
  name = each("Mary Ann", "李", "Ann\u{ad}Marie")
  with_server(() => {
    expect post_account(name, "captain").status() == 201
    expect admin().get("/accounts").text_at("items.1.name") == name
  })
}

test "every other character is enough by itself" {
  for code in 0..=0x10ffff {
    c = Char.of(u32(code)) else continue
    is_unseen = Unseen.all.any(range => range.first <= code <= range.last)
    expect words.is_visible("{c}") == not is_unseen
  }
}

test "blank text that's on record is still shown, and its account and its flight keep working" {
  blank = each(" ", "\u{ad}")
  with_server(() => {
    desk.execute("""
      with hired as (insert into account (name, role) values ({blank}, 'captain') returning id),
      known as (insert into airport values ('KBFI')),
      reported as (insert into weather_report values (99, 'KBFI', {blank}, now(), 1, now()))
      insert into flight (number, captain_id, departs_at)
      select {blank}::text, id, now() from hired, generate_series(1, 2)
      """)
    desk.execute("""
      update flight
      set state = 'canceled', cancellation_reason = {blank}, recorded_by = 1, recorded_at = now()
      where id = 2
      """)

    dee = hire("dee", "dispatcher")
    for shown in [
      dee.client.get("/accounts").text_at("items.1.name"),
      dee.client.get("/weather/KBFI").text_at("report"),
      dee.move(1, "12:00").text_at("number"),
      dee.page(2).text_at("cancellation.reason"),
    ] {
      expect shown == blank
    }

    cal = with_new_token(Person { id: 2, client: as_user("cal") })
    account = json.object().put("id", 2).put("name", blank).put("role", "captain")
    expect cal.client.get("/accounts").json_at("items") == "[{account.finish()}]"

    dee.enter_all_weather()
    expect dee.post_draft(1, draft(0)).status() == 201 and cal.sign(1, 1).status() == 201
  })
}
