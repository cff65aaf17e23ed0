// Compares the server with a plain model of three flights, which calls none of the server's code.
// After each step, every flight's whole history and both lists of flights have to match.
// Each write has an idempotency key, and the model does nothing when one is retried.
import json
import keys
import server/scenarios { Call, Reply, wait }
import ./desk { Person, hire, refusal, with_key, with_server }

with scenarios
with Keys, keys.KeyChecks = desk.fake_keys()

// ## The model

table Place     | code: Str {
  seattle       | "KSEA"
  san_francisco | "KSFO"
  oakland       | "KOAK"
  san_jose      | "KSJC"
}

table Via  | waypoints: Str {
  coast    | `["OED","BDEGA4"]`
  backward | `["BDEGA4","OED"]`
  direct   | `[]`
}

// Most have the same total as the usual load, so only their components tell them apart.
table Load | stated: Str {
  usual    | `{"total_kg":6500,"components":{"reserve":1300,"taxi":200,"trip":5000}}`
  shifted  | `{"total_kg":6500,"components":{"reserve":1200,"taxi":300,"trip":5000}}`
  padded   | `{"total_kg":6500,"components":{"extra":0,"reserve":1300,"taxi":200,"trip":5000}}`
  heavy    | `{"total_kg":7000,"components":{"trip":7000}}`
  short    | `{"total_kg":6500,"components":{"taxi":200,"trip":5000}}`
}

// They're hired in this order, after the first admin.
table Who | id: Int | seat: Str {
  dee     | 2       | "dispatcher"
  don     | 3       | "dispatcher"
  cal     | 4       | "captain"
  kim     | 5       | "captain"
}

data Plan {
  origin: Place = :seattle,
  via: Via = :coast,
  destination: Place = :san_francisco,
  alternate: Place = :oakland,
  load: Load = :usual,
}

// Times are whole hours from the start of the first day. The scene runs a moment after each.
data Schedule { captain: Who, departs: Int }

// The server chooses these, so they're noted when it first shows them, and mustn't change later.
data Stamp { id: Int = 0, at: Text = "" }
data Signed { by: Who, hour: Int, at: Text = "" }
data TakenBack { signed: Signed, at: Text = "" }

data Version {
  plan: Plan,
  schedule: Schedule,
  by: Who,
  stamp: Stamp = Stamp {},
  signed: List<Signed> = [],
  taken_back: List<TakenBack> = [],
}

// A departure and a cancellation are kept as they should be shown.
data Flight {
  id: Int,
  schedule: Schedule,
  versions: List<Version> = [],
  departure: Text? = none,
  cancellation: Text? = none,
}

data Report { place: Place, hour: Int, shown: Text }
data World { hour: Int = 9, expiries: Map<Place, Int> = Map(), reports: List<Report> = [] }

fn Flight.state(self) -> Str {
  if @departure is not none { return "departed" }
  if @cancellation is not none { "canceled" } else { "scheduled" }
}

fn Flight.is_final(self) -> Bool { @state() != "scheduled" }

fn Flight.is_released(self) -> Bool {
  @cancellation is none and @versions.last() is some(latest) and latest.signed.size == 2
}

fn Version.has_signed(self, seat: Str) -> Bool { @signed.any(signed => signed.by.seat == seat) }

fn World.bad_weather(self, plan: Plan) -> List<(Text, Place)> {
  var found = List<(Text, Place)>()
  for place in [plan.origin, plan.destination, plan.alternate] {
    if @expiries.get(place) is some(until) {
      if until <= @hour { found.push_unique(("weather_expired", place)) }
    } else {
      found.push_unique(("weather_missing", place))
    }
  }

  found
}

fn World.weather_by(self, hour: Int, plan: Plan) -> List<Text> {
  var found = List<Text>()
  for place in [plan.origin, plan.destination, plan.alternate] {
    report = @reports.last_where(report => report.place == place and report.hour <= hour)
      else panic("both signed on a report")
    found.push_unique(report.shown)
  }

  found
}

// This and the next four return what the server should answer.
fn Flight.draft(edit self, world: World, by: Who, based_on: Int, plan: Plan) -> Text {
  if plan.load == :short { return "400 fuel_mismatch" }
  if plan.alternate == plan.destination { return "400 bad_alternate" }
  if @is_final() { return "409 {@state()}" }
  if based_on != @versions.size { return "409 superseded" }
  if @schedule.departs <= world.hour { return "409 departure_passed" }
  if @versions.last()?.plan == plan { return "409 unchanged" }
  @versions.push(Version { plan, schedule: @schedule, by })
  "201"
}

fn Flight.reschedule(edit self, world: World, by: Who, schedule: Schedule) -> Text {
  if schedule.captain.seat != "captain" { return "400 not_a_captain" }
  if @is_final() { return "409 {@state()}" }
  if schedule.departs <= world.hour { return "400 in_the_past" }
  if schedule != @schedule and @versions.last()?.plan is some(plan) {
    @versions.push(Version { plan, schedule, by })
  }

  @schedule = schedule
  "200"
}

fn Flight.sign(edit self, world: World, by: Who, version: Int) -> Text {
  if version < 1 or (by.seat == "captain" and by != @schedule.captain) { return "404" }
  if @is_final() { return "409 {@state()}" }
  if version != @versions.size { return "409 superseded" }
  if @schedule.departs <= world.hour { return "409 departure_passed" }
  edit latest = @versions[version - 1]
  if latest.has_signed(by.seat) { return "409 already_signed" }
  if world.bad_weather(latest.plan).first() is some((reason, _)) { return "409 {reason}" }
  latest.signed.push(Signed { by, hour: world.hour })
  "201"
}

fn Flight.withdraw(edit self, by: Who, version: Int) -> Text {
  if version < 1 or (by.seat == "captain" and by != @schedule.captain) { return "404" }
  if @is_final() { return "409 {@state()}" }
  own = @versions[version - 1].signed.find_where(signed => signed.by == by)
    else return "409 not_signed"
  if version != @versions.size { return "409 superseded" }
  edit latest = @versions[version - 1]
  latest.taken_back.push(TakenBack { signed: latest.signed.remove(own) })
  "201"
}

// `stated` is an hour, and the departure is then said to be at half past it.
fn Flight.may_depart(self, world: World, by: Who, version: Int, stated: Int?) -> Text {
  if version < 1 or (by.seat == "captain" and by != @schedule.captain) { return "404" }
  if @is_final() { return "409 {@state()}" }
  if version != @versions.size { return "409 superseded" }
  if not @is_released() { return "409 not_released" }
  if stated is some(hour) and not @versions[version - 1].signed[1].hour <= hour < world.hour {
    return "400 bad_departure_time"
  }

  "201"
}

// ## What the server should show

fn time_text(hour: Int) -> Text {
  "2027-03-{(1 + hour / 24).zero_pad(2)}T{(hour % 24).zero_pad(2)}:00:00.000Z"
}

fn object(members: Str) -> Text { "\{{members}\}" }

fn array(items: [Text]) -> Text { "[{items.join(",")}]" }

fn Plan.members(self) -> Text {
  route = object(
    "\"origin\":\"{@origin.code}\",\"via\":{@via.waypoints},\"destination\":\"{@destination.code}\""
  )

  "\"route\":{route},\"alternate\":\"{@alternate.code}\",\"fuel\":{@load.stated}"
}

fn Schedule.members(self) -> Text {
  "\"captain_id\":{@captain.id},\"departs_at\":\"{time_text(@departs)}\""
}

fn Flight.shown_version(self, number: Int) -> Text {
  version = @versions[number - 1]
  is_void = number < @versions.size or @cancellation is not none
  status = if number < @versions.size {
    "superseded"
  } else if @cancellation is not none {
    "canceled"
  } else if @is_released() {
    "released"
  } else {
    "awaiting_signatures"
  }

  signatures = version.signed.map(signed => {
    signer = json.object().put("seat", signed.by.seat).put("signer_id", signed.by.id)
    signer.put("signed_at", signed.at).put("is_void", is_void).finish()
  })

  withdrawals = version.taken_back.map(taken => {
    signer = json.object().put("seat", taken.signed.by.seat).put("signer_id", taken.signed.by.id)
    signer.put("signed_at", taken.signed.at).put("withdrawn_at", taken.at).finish()
  })

  object(
    "\"id\":{version.stamp.id},\"flight_id\":{@id},\"version\":{number},\"status\":\"{status}\","
      + "{version.schedule.members()},{version.plan.members()},\"drafted_by\":{version.by.id},"
      + "\"drafted_at\":\"{version.stamp.at}\",\"signatures\":{array(signatures)},"
      + "\"withdrawals\":{array(withdrawals)}"
  )
}

fn Flight.history(self) -> Text {
  array(List.filled_by(@versions.size, i => @shown_version(@versions.size - i)))
}

fn Flight.blockers(self, world: World) -> List<Text> {
  if @cancellation is not none { return [`{"reason":"canceled"}`] }
  if @is_released() { return [] }
  var found = List<Text>()
  if @schedule.departs <= world.hour { found.push(`{"reason":"departure_passed"}`) }
  latest = @versions.last() else return found + [`{"reason":"no_release"}`]
  for (reason, place) in world.bad_weather(latest.plan) {
    found.push(json.object().put("reason", reason).put("airport", place.code).finish())
  }

  for seat in ["dispatcher", "captain"] {
    if latest.has_signed(seat) { continue }
    found.push(json.object().put("reason", "unsigned").put("seat", seat).finish())
  }

  found
}

fn Flight.warnings(self, world: World) -> List<Text> {
  if not @is_released() or @is_final() { return [] }
  world.bad_weather(@versions[@versions.size - 1].plan).map(((reason, place)) => {
    json.object().put("reason", reason).put("airport", place.code).finish()
  })
}

fn Flight.shown(self) -> Text {
  object(
    "\"id\":{@id},\"number\":\"ST{@id}\",{@schedule.members()},\"version\":{@versions.size},"
      + "\"state\":\"{@state()}\""
  )
}

fn Flight.standing(self, world: World) -> Text {
  (departure, cancellation) = (@departure else "null", @cancellation else "null")
  object(
    "\"flight\":{@shown()},\"is_released\":{@is_released()},\"blockers\":{array(@blockers(world))},"
      + "\"warnings\":{array(@warnings(world))},"
      + "\"departure\":{departure},\"cancellation\":{cancellation}"
  )
}

// ## Playing steps on both

type Which = first | second | third
type Hours = Int where 0 <= it <= 3

type Edit = origin(Place) | via(Via) | destination(Place) | alternate(Place) | load(Load)

fn Plan.edited(self, change: Edit) -> Plan {
  match change {
    :origin(origin) => Plan { ..self, origin }
    :via(via) => Plan { ..self, via }
    :destination(destination) => Plan { ..self, destination }
    :alternate(alternate) => Plan { ..self, alternate }
    :load(load) => Plan { ..self, load }
  }
}

// A flight that's moved, or a report that's entered, for 0 hours from now is already in the past.
type Step =
  | change(Which, Edit)
  | change_previous(Which, Edit)
  | assign(Which, Who)
  | move(Which, Hours)
  | enter_weather(Place, Hours)
  | sign(Which, Who)
  | sign_previous(Which, Who)
  | cosign(Which)
  | withdraw(Which, Who)
  | withdraw_previous(Which, Who)
  | depart(Which, Who)
  | depart_previous(Which)
  | depart_hours_ago(Which, Hours)
  | cancel(Which)
  | retry_every_write
  | wait_an_hour
  | wait_most_of_a_day

// Those who write, and each request that they've sent, with its first reply.
type Crew { people: List<Person>, sent: List<(Call, Reply)> = [] }

fn Crew.send(edit self, by: Who, method: Str, path: Str, body: Str = "") -> Reply {
  call = with_key(@people[Int(by)], "key-{@sent.size}").client.new_request(method, path, body)
  reply = call.send()
  @sent.push((call, reply))
  reply
}

fn Crew.retry_every_write(self) {
  for (call, first) in @sent {
    retried = call.send()
    expect (retried.status(), retried.body) == (first.status(), first.body)
  }
}

type Game { crew: Crew, supervisor: Person, world: World, flights: List<Flight> }

fn answer(reply: Reply) -> Text {
  if reply.status() is 400 | 409 { refusal(reply) } else { "{reply.status()}" }
}

fn Game.add_flight(edit self, schedule: Schedule) {
  id = @flights.size + 1
  body = object("\"number\":\"ST{id}\",{schedule.members()}")
  expect @crew.send(:dee, "POST", "/flights", body).int_at("id") == id
  @flights.push(Flight { id, schedule })
}

fn Game.change(edit self, which: Which, change: Edit, behind: Int) {
  edit flight = @flights[Int(which)]
  plan = (flight.versions.last()?.plan else Plan {}).edited(change)
  based_on = flight.versions.size - behind
  body = object("\"based_on\":{based_on},{plan.members()}")
  reply = @crew.send(:dee, "POST", "/flights/{flight.id}/releases", body)
  expect answer(reply) == flight.draft(@world, :dee, based_on, plan)
  if reply.status() == 201 {
    flight.stamp_latest(@world, reply)
    expect reply.body == flight.shown_version(flight.versions.size)
  }
}

// `member` is the one that's sent, and `schedule` is what it should lead to.
fn Game.reschedule(edit self, which: Which, member: Str, schedule: Schedule) {
  edit flight = @flights[Int(which)]
  before = flight.versions.size
  reply = @crew.send(:don, "PATCH", "/flights/{flight.id}", object(member))
  expect answer(reply) == flight.reschedule(@world, :don, schedule)
  if flight.versions.size > before {
    flight.stamp_latest(@world, @supervisor.release(flight.id, before + 1))
  }
}

fn Game.sign(edit self, which: Which, by: Who, behind: Int = 0) {
  edit flight = @flights[Int(which)]
  version = flight.versions.size - behind
  reply = @crew.send(by, "POST", "/flights/{flight.id}/releases/{version}/signatures")
  expect answer(reply) == flight.sign(@world, by, version)
  if reply.status() == 201 {
    edit signed = flight.versions[version - 1].signed
    signed[signed.size - 1].at = @world.this_hour(reply.text_at("signed_at"))
  }
}

fn Game.withdraw(edit self, which: Which, by: Who, behind: Int = 0) {
  edit flight = @flights[Int(which)]
  version = flight.versions.size - behind
  reply = @crew.send(by, "POST", "/flights/{flight.id}/releases/{version}/withdrawals")
  expect answer(reply) == flight.withdraw(by, version)
  if reply.status() == 201 {
    edit taken_back = flight.versions[version - 1].taken_back
    taken_back[taken_back.size - 1].at = @world.this_hour(reply.text_at("withdrawn_at"))
  }
}

fn Game.depart(edit self, which: Which, by: Who, behind: Int = 0, stated: Int? = none) {
  edit flight = @flights[Int(which)]
  version = flight.versions.size - behind
  stated_at = stated.map(hour => time_text(hour).replace(":00:00", ":30:00"))
  body = stated_at.map(time => json.object().put("departed_at", time).finish()) else ""
  reply = @crew.send(by, "POST", "/flights/{flight.id}/releases/{version}/departure", body)
  expect answer(reply) == flight.may_depart(@world, by, version, stated)
  if reply.status() != 201 { return }

  now = @world.this_hour(reply.text_at("recorded_at"))
  weather = @world.weather_by(stated else @world.hour, flight.versions[version - 1].plan)
  flight.departure = object(
    "\"version\":{version},\"departed_at\":\"{stated_at else now}\",\"recorded_by\":{by.id},"
      + "\"recorded_at\":\"{now}\",\"weather\":{array(weather)}"
  )
  expect flight.departure == reply.body
}

fn Game.cancel(edit self, which: Which) {
  edit flight = @flights[Int(which)]
  reason = "No crew for ST{flight.id}"
  body = json.object().put("reason", reason).finish()
  reply = @crew.send(:don, "POST", "/flights/{flight.id}/cancellation", body)
  expect answer(reply) == if flight.is_final() { "409 {flight.state()}" } else { "201" }
  if reply.status() != 201 { return }

  shown = json.object().put("reason", reason).put("recorded_by", Who.don.id)
  now = @world.this_hour(reply.text_at("recorded_at"))
  flight.cancellation = shown.put("recorded_at", now).finish()
  expect flight.cancellation == reply.body
}

fn Flight.stamp_latest(edit self, world: World, shown: Reply) {
  stamp = Stamp { id: shown.int_at("id"), at: world.this_hour(shown.text_at("drafted_at")) }
  @versions[@versions.size - 1].stamp = stamp
}

fn World.this_hour(self, time: Str) -> Text {
  expect time.starts_with(time_text(@hour).first_bytes("2027-03-01T09".size))
  time
}

fn Game.play(edit self, step: Step) {
  match step {
    :change(which, change) => @change(which, change, 0)
    :change_previous(which, change) => @change(which, change, 1)
    :assign(which, captain) => {
      schedule = Schedule { ..@flights[Int(which)].schedule, captain }
      @reschedule(which, "\"captain_id\":{captain.id}", schedule)
    }
    :move(which, hours) => {
      schedule = Schedule { ..@flights[Int(which)].schedule, departs: @world.hour + hours }
      @reschedule(which, "\"departs_at\":\"{time_text(schedule.departs)}\"", schedule)
    }
    :enter_weather(place, hours) => {
      @world.expiries[place] = @world.hour + hours
      report = json.object().put("airport", place.code).put("report", "CAVOK")
      body = report.put("expires_at", time_text(@world.hour + hours)).finish()
      entered = @crew.send(:dee, "POST", "/weather", body)
      expect entered.status() == 201
      @world.reports.push(Report { place, hour: @world.hour, shown: entered.body })
    }
    :sign(which, by) => @sign(which, by)
    :sign_previous(which, by) => @sign(which, by, behind: 1)
    :cosign(which) => {
      captain = @flights[Int(which)].schedule.captain
      for by in [captain, :dee] { @sign(which, by) }
    }
    :withdraw(which, by) => @withdraw(which, by)
    :withdraw_previous(which, by) => @withdraw(which, by, behind: 1)
    :depart(which, by) => @depart(which, by)
    :depart_previous(which) => @depart(which, :dee, behind: 1)
    :depart_hours_ago(which, hours) => @depart(which, :don, stated: @world.hour - hours)
    :cancel(which) => @cancel(which)
    :retry_every_write => @crew.retry_every_write()
    :wait_an_hour => @wait_hours(1)
    :wait_most_of_a_day => @wait_hours(23)
  }
}

fn Game.wait_hours(edit self, hours: Int) {
  wait(1h * hours)
  @world.hour += hours
}

fn Game.compare(self) {
  in_order = @flights.sorted_by(flight => (flight.schedule.departs, flight.id))
  for state in ["scheduled", "departed", "canceled"] {
    expect @supervisor.client.get("/flights?from={time_text(0)}&state={state}").json_at("items")
      == array(in_order.filter(flight => flight.state() == state).map(flight => flight.shown()))
  }

  in_window =
    in_order.filter(flight => not flight.is_final() and @world.hour - flight.schedule.departs < 24)
  unreleased = in_window.filter(flight => not flight.is_released())
  expect @supervisor.client.get("/unreleased-flights").json_at("items")
    == array(unreleased.map(flight => flight.standing(@world)))

  with_warnings =
    in_window.filter(flight => not flight.is_released() or not flight.warnings(@world).is_empty())
  expect @supervisor.client.get("/unreleased-flights?with_warnings=true").json_at("items")
    == array(with_warnings.map(flight => flight.standing(@world)))

  for flight in @flights {
    (own, other) = if flight.schedule.captain == :cal {
      (Who.cal, Who.kim)
    } else {
      (Who.kim, Who.cal)
    }

    captain = @crew.people[Int(own)].client
    expect captain.get("/flights/{flight.id}").body == flight.standing(@world)
    expect captain.get("/flights/{flight.id}/releases").json_at("items") == flight.history()
    expect @crew.people[Int(other)].client.get("/flights/{flight.id}").status() == 404
  }
}

// Two flights start with a release that can be signed, and the third with none.
fn agree_on(steps: [Step]) {
  with_server(() => {
    crew = Crew { people: Who.all.map(who => hire(who.name, who.seat)) }
    var game = Game { crew, supervisor: hire("sue", "supervisor"), world: World {}, flights: [] }
    game.add_flight(Schedule { captain: :cal, departs: 23 })
    game.add_flight(Schedule { captain: :kim, departs: 11 })
    game.add_flight(Schedule { captain: :cal, departs: 11 })
    for which in [Which.second, :first] { game.play(:change(which, :via(:coast))) }
    for place in [Place.seattle, :san_francisco, :oakland] { game.play(:enter_weather(place, 2)) }

    game.compare()
    for step in steps {
      game.play(step)
      game.compare()
    }

    game.wait_hours(25)
    game.play(:retry_every_write)
    game.compare()
  })
}

type Steps = List<Step> where it.size <= 20

test "the server agrees with a model" (steps: Steps) {
  set_time_limit(5m)
  agree_on(steps)
}

// Generated steps are seldom this many, or in the right order to release a flight each time.
test "the server agrees with the model as each term of a released flight is changed" {
  changes: List<Step> = [
    :change(:first, :origin(:oakland)),
    :change(:first, :via(:backward)),
    :change(:first, :via(:direct)),
    :change(:first, :destination(:san_jose)),
    :change(:first, :alternate(:seattle)),
    :change(:first, :load(:shifted)),
    :change(:first, :load(:usual)),
    :change(:first, :load(:padded)),
    :change(:first, :load(:heavy)),
    :assign(:first, :kim),
    :move(:first, 2),
  ]

  var steps: List<Step> = [:enter_weather(:san_jose, 1), :sign(:second, :don)]
  for change in changes {
    steps.extend([:cosign(:first), change, :sign_previous(:first, :dee)])
  }

  agree_on(steps)
}

test "the server agrees with the model as weather runs out and flights run late" {
  agree_on([
    :change(:first, :origin(:san_jose)),
    :cosign(:first),
    :enter_weather(:san_jose, 1),
    :sign(:first, :cal),
    :cosign(:second),
    :wait_an_hour,
    :sign(:first, :don),
    :wait_an_hour,
    :change(:third, :via(:direct)),
    :assign(:second, :cal),
    :move(:third, 1),
    :change(:third, :destination(:seattle)),
    :move(:second, 1),
    :enter_weather(:seattle, 3),
    :enter_weather(:oakland, 3),
    :cosign(:third),
    :enter_weather(:oakland, 0),
    :wait_an_hour,
    :cosign(:second),
  ])
}

test "the server agrees with the model as flights become a day late" {
  agree_on([
    :cosign(:first),
    :wait_an_hour,
    :wait_an_hour,
    :wait_most_of_a_day,
    :wait_an_hour,
    :move(:second, 1),
    :wait_most_of_a_day,
    :wait_an_hour,
    :wait_an_hour,
  ])
}

test "the server agrees with the model as released flights' weather lapses and is renewed" {
  var steps: List<Step> = [
    :enter_weather(:san_jose, 3),
    :change(:second, :alternate(:san_jose)),
    :cosign(:first),
    :cosign(:second),
  ]

  for place in Place.all {
    steps.extend([:enter_weather(place, 0), :enter_weather(place, 1)])
  }

  agree_on(steps + [:wait_an_hour, :wait_an_hour, :move(:first, 1)])
}

test "the server agrees with the model as flights leave or are canceled, and afterwards" {
  ending: Step = each(
    :depart(:first, :cal),
    :depart_hours_ago(:first, 1),
    :depart_hours_ago(:first, 2),
    :cancel(:first),
  )

  agree_on([
    :depart(:first, :dee),
    :cosign(:first),
    :change(:first, :origin(:oakland)),
    :sign(:first, :dee),
    :wait_an_hour,
    :sign(:first, :cal),
    :cosign(:second),
    :wait_an_hour,
    :enter_weather(:oakland, 1),
    :wait_an_hour,
    :enter_weather(:san_francisco, 0),
    :depart(:first, :kim),
    :depart_previous(:first),
    :depart_hours_ago(:first, 0),
    :depart_hours_ago(:first, 3),
    ending,
    :enter_weather(:oakland, 3),
    :change(:first, :via(:direct)),
    :assign(:first, :kim),
    :move(:first, 0),
    :cosign(:first),
    :depart(:first, :dee),
    :cancel(:first),
    :cancel(:third),
    :change(:third, :via(:direct)),
    :depart(:second, :kim),
    :wait_most_of_a_day,
  ])
}

test "the server agrees with the model as signatures are taken back and given again" {
  ending: Step = each(:depart(:first, :kim), :cancel(:first))
  agree_on([
    :withdraw(:third, :dee),
    :cosign(:first),
    :cosign(:second),
    :withdraw(:first, :don),
    :withdraw(:first, :dee),
    :withdraw(:first, :cal),
    :cosign(:first),
    :assign(:first, :kim),
    :withdraw_previous(:first, :cal),
    :withdraw_previous(:first, :kim),
    :withdraw_previous(:first, :dee),
    :withdraw(:first, :dee),
    :cosign(:first),
    :wait_an_hour,
    :withdraw(:first, :dee),
    :depart_hours_ago(:first, 1),
    :sign(:first, :don),
    :depart_hours_ago(:first, 1),
    :wait_an_hour,
    :withdraw(:second, :kim),
    :sign(:second, :kim),
    ending,
    :withdraw(:first, :kim),
    :withdraw_previous(:first, :dee),
    :wait_most_of_a_day,
    :wait_an_hour,
    :withdraw(:second, :dee),
  ])
}
