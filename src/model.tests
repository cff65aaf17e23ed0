// Compares the server with a plain model of one flight, which calls none of the server's code.
import json
import keys
import server/scenarios { wait }
import ./desk { draft, hire, with_server }

with scenarios
with Keys, keys.KeyChecks = desk.fake_keys()

table Place     | code: Str {
  seattle       | "KSEA"
  san_francisco | "KSFO"
  oakland       | "KOAK"
  san_jose      | "KSJC"
}

type Who = dee | cal | kim

type Step =
  | change(is_inland: Bool, diverts_to_san_jose: Bool)
  | swap_captains
  | enter_weather(Place, is_long: Bool)
  | sign(Who)
  | sign_previous(Who)
  | cosign
  | wait_an_hour

// Times are whole hours of the day. The scene runs a moment after each.
type Model {
  hour: Int = 9,
  version: Int = 1,
  captain: Who = :cal,
  is_inland: Bool = false,
  alternate: Place = :oakland,
  expiries: Map<Place, Int> = Map.of_pairs([(:seattle, 11), (:san_francisco, 11), (:oakland, 11)]),
  signed: Set<Text> = Set(),
}

fn Model.start_version(edit self) {
  @version += 1
  @signed = Set()
}

fn Model.weather_blockers(self) -> List<Text> {
  places: List<Place> = [:seattle, :san_francisco, @alternate]
  places.filter(place => not (@expiries.get(place) is some(hour) and hour > @hour)).map(place => {
    reason = if @expiries.has(place) { "weather_expired" } else { "weather_missing" }
    json.object().put("reason", reason).put("airport", place.code).finish()
  })
}

fn Model.blockers(self) -> List<Text> {
  if @signed.size == 2 { return [] }
  @weather_blockers() + ["dispatcher", "captain"]
    .filter(seat => not @signed.has(seat))
    .map(seat => json.object().put("reason", "unsigned").put("seat", seat).finish())
}

// Returns the status that the server should answer with.
fn Model.sign(edit self, who: Who, version: Int) -> Int {
  if version == 0 or (who != :dee and who != @captain) { return 404 }
  seat = if who == :dee { "dispatcher" } else { "captain" }
  if version != @version or @signed.has(seat) or not @weather_blockers().is_empty() { return 409 }
  @signed.add(seat)
  201
}

// The flight leaves at 23:00, and thirteen steps can't take that long.
type Steps = List<Step> where it.size <= 13

test "the server agrees with a model" (steps: Steps) {
  set_time_limit(5m)
  with_server(() => {
    (dee, cal, sue) = (hire("dee", "dispatcher"), hire("cal", "captain"), hire("sue", "supervisor"))
    people = [dee, cal, hire("kim", "captain")]
    flight = dee.add_flight(cal, "23:00")
    _ = dee.post_draft(flight, draft(0))
    dee.enter_all_weather("11:00")

    var model = Model {}
    for step in steps {
      match step {
        :change(is_inland, diverts_to_san_jose) => {
          alternate: Place = if diverts_to_san_jose { :san_jose } else { :oakland }
          body = draft(model.version)
            .replace("KOAK", alternate.code)
            .replace("OED", if is_inland { "LMT" } else { "OED" })
          is_change = is_inland != model.is_inland or alternate != model.alternate
          expect dee.post_draft(flight, body).status() == if is_change { 201 } else { 409 }
          if is_change { model.start_version() }
          model.is_inland = is_inland
          model.alternate = alternate
        }
        :swap_captains => {
          model.captain = if model.captain == :cal { :kim } else { :cal }
          model.start_version()
          body = json.object().put("captain_id", people[Int(model.captain)].id).finish()
          expect dee.client.patch("/flights/{flight}", body).status() == 200
        }
        :enter_weather(place, is_long) => {
          until = if is_long { 23 } else { model.hour + 1 }
          model.expiries[place] = until
          expect dee.enter_weather(place.code, "{until}:00").status() == 201
        }
        :sign(who) => expect people[Int(who)].sign(flight, model.version).status()
          == model.sign(who, model.version)
        :sign_previous(who) => {
          previous = model.version - 1
          expect people[Int(who)].sign(flight, previous).status() == model.sign(who, previous)
        }
        :cosign => for who in [model.captain, :dee] {
          expect people[Int(who)].sign(flight, model.version).status()
            == model.sign(who, model.version)
        }
        :wait_an_hour => {
          wait(1h)
          model.hour += 1
        }
      }

      (board, blockers) = (sue.client.get("/unreleased-flights"), model.blockers())
      expect board.int_at("items.size") == if blockers.is_empty() { 0 } else { 1 }
      if not blockers.is_empty() {
        expect board.json_at("items.0.blockers") == "[{blockers.join(",")}]"
      }

      history = sue.client.get("/flights/{flight}/releases")
      expect history.int_at("items.size") == model.version
      expect history.int_at("items.0.signatures.size") == model.signed.size
    }
  })
}
