import json
import keys
import server/scenarios
import ./desk { drafted_flight, with_server }

with scenarios
with Keys, keys.KeyChecks = desk.fake_keys()

test "a time is refused if its offset takes it out of the years 0 to 9999" {
  with_server(() => {
    (dee, cal, flight) = drafted_flight()
    for time in ["9999-12-31T23:59:59-12:00", "0000-01-01T00:00:00+12:00"] {
      report = json.object().put("airport", "KSEA").put("report", "CAVOK").put("expires_at", time)
      expect dee.client.post("/weather", report.finish()).text_at("field") == "expires_at"

      new = json.object().put("number", "ST1").put("captain_id", cal.id).put("departs_at", time)
      expect dee.client.post("/flights", new.finish()).text_at("field") == "departs_at"

      moved = json.object().put("departs_at", time)
      expect dee.client.patch("/flights/{flight}", moved.finish()).text_at("field") == "departs_at"
    }
  })
}
