import keys
import server/scenarios
import ./desk { admin, at, hire, with_server }

with scenarios
with Keys, keys.KeyChecks = desk.fake_keys()

test "the last report that was entered is an airport's weather" {
  with_server(() => {
    (dee, cal) = (hire("dee", "dispatcher"), hire("cal", "captain"))
    expect cal.client.get("/weather/KSEA").status() == 404
    expect dee.enter_weather("KSEA", "15:00").status() == 201
    expect dee.enter_weather("KSEA", "10:00").status() == 201
    expect dee.enter_weather("KSFO", "11:00").status() == 201

    latest = cal.client.get("/weather/KSEA")
    expect latest.text_at("expires_at") == at("10:00") and latest.int_at("entered_by") == dee.id
  })
}

test "only a dispatcher enters weather" {
  with_server(() => {
    for role in ["captain", "supervisor", "admin"] {
      expect hire(role, role).enter_weather("KSEA", "10:00").status() == 403
    }

    expect admin().get("/weather/KSEA").status() == 403
  })
}

test "a report needs an airport's code, some text and an expiry time" {
  with_server(() => {
    dee = hire("dee", "dispatcher")
    expect dee.enter_weather("ksea", "10:00").status() == 400
    expect dee.client.post("/weather", `{"airport":"KSEA","report":"CAVOK"}`).status() == 400
    for report in [" ", "a\u{0}b"] {
      expect dee.enter_weather("KSEA", "10:00", report).status() == 400
    }
  })
}

test "an expiry time is kept exactly, however far off it is" {
  with_server(() => {
    dee = hire("dee", "dispatcher")
    for expiry in ["0000-01-01T00:00:00.000Z", "9999-12-31T23:59:59.999999Z"] {
      expect dee.enter_weather("KSEA", expiry).status() == 201
      expect dee.client.get("/weather/KSEA").text_at("expires_at") == expiry
    }
  })
}
