import keys
import server/scenarios { Reply, wait }
import ./desk { at, flight_ids, hire, refusal, with_server }

with scenarios
with Keys, keys.KeyChecks = desk.fake_keys()

test "a dispatcher schedules a flight for a captain, in the future" {
  with_server(() => {
    (dee, cal, sue) = (hire("dee", "dispatcher"), hire("cal", "captain"), hire("sue", "supervisor"))
    expect dee.post_flight(cal, "12:00").status() == 201
    expect refusal(dee.post_flight(dee, "12:00")) == "400 not_a_captain"
    expect refusal(dee.post_flight(desk.Person { ..cal, id: 99 }, "12:00")) == "400 not_a_captain"
    expect refusal(dee.post_flight(cal, "08:00")) == "400 in_the_past"
    expect refusal(cal.post_flight(cal, "12:00")) == "403 wrong_role"
    expect refusal(sue.post_flight(cal, "12:00")) == "403 wrong_role"
  })
}

test "upcoming flights are listed soonest first, and a captain sees only their own" {
  with_server(() => {
    (dee, cal, kim) = (hire("dee", "dispatcher"), hire("cal", "captain"), hire("kim", "captain"))
    (late, early) = (dee.add_flight(cal, "12:00"), dee.add_flight(kim, "09:30"))
    all = dee.client.get("/flights")
    expect all.int_at("items.0.id") == early and all.int_at("items.1.id") == late

    own = cal.client.get("/flights")
    expect own.int_at("items.size") == 1 and own.int_at("items.0.id") == late
    expect dee.client.get("/flights?until={at("09:30")}").int_at("items.size") == 1

    wait(1h)
    expect dee.client.get("/flights").int_at("items.size") == 1
    expect dee.client.get("/flights?from={at("09:00")}").int_at("items.size") == 2
  })
}

test "a new flight is scheduled wherever it's shown, and time alone doesn't change that" {
  with_server(() => {
    (dee, cal, sue) = (hire("dee", "dispatcher"), hire("cal", "captain"), hire("sue", "supervisor"))
    expect dee.post_flight(cal, "12:00").text_at("state") == "scheduled"
    expect dee.client.patch("/flights/1", `{}`).text_at("state") == "scheduled"

    wait(4h)
    expect cal.client.get("/flights/1").text_at("flight.state") == "scheduled"
    expect cal.client.get("/flights?from={at("09:00")}").text_at("items.0.state") == "scheduled"
    expect sue.client.get("/unreleased-flights").text_at("items.0.flight.state") == "scheduled"
  })
}

fn ids(page: Reply) -> List<Int> {
  List.filled_by(page.int_at("items.size"), i => page.int_at("items.{i}.id"))
}

test "flights of every state are listed unless one is picked, and pages stay full" {
  with_server(() => {
    (dee, cal, sue) = (hire("dee", "dispatcher"), hire("cal", "captain"), hire("sue", "supervisor"))
    dee.enter_all_weather()
    (a, b) = (dee.add_flight(cal, "12:00"), dee.add_released(cal, "12:10"))
    [c, d, e] = ["12:20", "12:30", "12:40"].map(departs => dee.add_flight(cal, departs))
      else panic("there are three")
    expect cal.depart(b, 1).status() == 201 and dee.cancel(c).status() == 201

    wait(2h)
    expect ids(cal.client.get("/flights")) == [a, b, c, d, e]
    expect ids(cal.client.get("/flights?state=departed")) == [b]
    expect ids(cal.client.get("/flights?state=canceled")) == [c]
    expect ids(cal.client.get("/flights?state=canceled&until={at("12:10")}")).is_empty()
    expect ids(hire("kim", "captain").client.get("/flights?state=departed")).is_empty()

    path = "/flights?state=scheduled&limit=2"
    first = cal.client.get(path)
    expect ids(first) == [a, d]
    expect ids(cal.client.get("{path}&after={first.text_at("next")}")) == [e]

    board = sue.board("?limit=2")
    expect flight_ids(board) == [a, d]
    expect flight_ids(sue.board("?limit=2&after={board.text_at("next")}")) == [e]

    for value in ["gone", "", "0", "Departed", "cancelled", "departed,canceled"] {
      expect (value, cal.client.get("/flights?state={value}").status()) == (value, 400)
    }
  })
}
