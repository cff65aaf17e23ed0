// These find each route by themselves, including any that's added later.
import keys
import sim
import server/access_test { Customer }
import server/request_search
import server/scenarios
import server/two_worlds
import ./desk { admin, all_sign, draft, flight_at, hire, with_server }

with scenarios
with Keys, keys.KeyChecks = desk.fake_keys()

// Captains are the ones who are kept apart. Everyone else works on all flights.
fn set_up_captain(name: Str) -> Customer {
  (captain, dee, sue) =
    (hire(name, "captain"), hire("dee", "dispatcher"), hire("sue", "supervisor"))
  dee.enter_all_weather("13:00")
  _ = captain.client.get("/weather/KSEA")
  for departs in ["11:00", "12:00"] {
    flight = dee.add_drafted(captain, departs)
    _ = captain.sign(flight, 1)
    _ = dee.reroute(flight)
    all_sign([dee, captain], flight, 2)
    _ = captain.withdraw(flight, 2)
  }

  _ = dee.cancel(dee.add_flight(captain))
  _ = captain.depart(dee.add_released(captain, "12:00"), 1)

  // Generated requests seldom release a flight, so this one is left ready to depart.
  _ = dee.add_released(captain, "12:00")

  Customer {
    people: [captain.client],
    staff: [dee.client, sue.client, admin()],
    staff_only: [
      "POST /accounts/*",
      "POST /weather",
      "POST /flights",
      "PATCH /flights/:id",
      "POST /flights/:id/releases",
      "POST /flights/:id/cancellation",
      "GET /unreleased-flights",
    ],
    refused: [(sue.client, "POST PATCH /*"), (admin(), "/* except /accounts/* /healthz")],
  }
}

test "each route keeps captains apart" {
  set_time_limit(5m)
  access_test.run(with_server, set_up_captain, [:shared("/weather/*")])
}

// Flights and versions are numbered in order, so that they exist isn't a secret.
test "a captain can't tell what another's release says, or whether it's signed" {
  set_time_limit(5m)
  two_worlds.run(with_server, worlds => {
    (dee, cal, flight) = flight_at(:drafted)
    kim = hire("kim", "captain")
    dee.enter_all_weather("13:00")
    _ = dee.add_drafted(kim)
    _ = worlds.secretly_either(
      owner: cal.client,
      outsiders: [kim.client, admin()],
      () => {
        _ = dee.reroute(flight)
        _ = dee.sign(flight, 2)
        cal.sign(flight, 2)
      },
      () => dee.post_draft(flight, draft(1).replace("KOAK", "KSJC")),
    )

    for version in 0..=3 {
      _ = kim.release(flight, version)
      _ = kim.sign(flight, version)
      _ = kim.withdraw(flight, version)
      _ = kim.depart(flight, version)
    }

    worlds.also_get(["/flights?limit=1"])
  })
}

test "no run of requests breaks a rule of the database, or gets a 500" (seed: sim.Seed) {
  set_time_limit(5m)
  request_search.run(with_server, seed, set_up_captain)
}
