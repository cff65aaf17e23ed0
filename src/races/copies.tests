// Copies of one keyed write that arrive at the same time.
import keys
import tasks
import server/scenarios
import ../desk { flight_at, with_key, with_server }
import ./racing { outcome }

with scenarios
with Keys, keys.KeyChecks = desk.fake_keys()

test "two copies of a signing get the same reply, even if fresh weather comes between them" {
  set_time_limit(120s)
  reporter = each(0..3)
  with_server(() => {
    (dee, cal, flight) = flight_at(:ready_to_sign)
    expect dee.enter_weather("KOAK", "08:00").status() == 201
    retrier = with_key(cal, "tap")
    var replies = simulate(only: [], () => tasks.map_index(3, i => {
      if i == reporter { dee.enter_weather("KOAK", "13:00") } else { retrier.sign(flight, 1) }
    }))

    expect replies.remove(reporter).status() == 201
    first = replies[0]
    expect outcome(first) == "201" or outcome(first) == "409 weather_expired"
    expect replies[1].body == first.body and retrier.sign(flight, 1).body == first.body
    expect cal.release(flight, 1).int_at("signatures.size")
      == if first.status() == 201 { 1 } else { 0 }
  })
}
