// The database refuses these writes by itself, so a mistake in a route couldn't save them.
import keys
import server/db { Db, Tx }
import server/scenarios { wait }
import server/test_db
import ./desk { admin, draft, flight_at, hire, try_sql, with_key, with_server, with_token }
import ./writes { Write }

with scenarios
with Keys, keys.KeyChecks = desk.fake_keys()

// Each column, constraint, index and replica identity of the tables in a schema, except for the
// library's tables.
fn describe(schema: Str) -> List<Text> {
  with db.Pool = db.new_pool(), Db = test_db.of_scene() {
    db.transaction(tx => tx.all<Text>("""
      select replace(relname || ': ' || fact, {schema} || '.', '') from pg_class as own, lateral (
        select concat_ws(' ', attname, format_type(atttypid, atttypmod), attnotnull,
          pg_get_expr(adbin, adrelid))
        from pg_attribute left join pg_attrdef on adrelid = attrelid and adnum = attnum
        where attrelid = own.oid and attnum > 0 and not attisdropped
        union all
        select conname || ' ' || pg_get_constraintdef(oid) from pg_constraint
        where conrelid = own.oid and contype <> 't'
        union all select pg_get_indexdef(indexrelid) from pg_index where indrelid = own.oid
        union all select 'replica identity ' || relreplident::text) as facts (fact)
      where relnamespace::regnamespace::text = {schema} and relkind = 'r'
        and relname <> 'acted_once' and not starts_with(relname::text, 'st_')
      order by 1
      """))
  }
}

const tables_source: Str = embed "database/tables.sql"

test "the migrations make just the tables that tables.sql has" {
  with_server(() => {
    desk.execute("""
      create function run_in_new_schema(script text) returns void language plpgsql
        as 'begin create schema described; set local search_path = described; execute script; end'
      """)

    desk.execute("select run_in_new_schema({tables_source})")
    migrated = describe("public")
    expect not migrated.is_empty() and migrated == describe("described")
  })
}

const in_force_source: Str = embed "database/in_force.stet"

// The library makes each rule out of triggers that are named st_rule_NAME_1 and so on.
test "the database has just the rules that in_force.stet declares" {
  declared = in_force_source.lines().filter_map(line => line.strip_prefix("pub const ")?.cut(' ').0)
  with_server(() => {
    found = test_db.rows("""
      select distinct substring(tgname::text from 'st_rule_(.*)_[0-9]+') from pg_trigger
      where starts_with(tgname::text, 'st_rule_')
      """)

    expect found.map(row => row[0] else "").sorted() == declared.sorted()
  })
}

test "what's on record can't be changed or deleted" {
  with_server(() => {
    (dee, cal, flight) = flight_at(:ready_to_sign)
    expect cal.sign(flight, 1).status() == 201

    expect try_sql("update release set alternate = 'KSJC'").contains("release_is_final")
    expect try_sql("update fuel_component set name = name || '_2'").contains("component_is_final")
    expect try_sql("update signature set signed_at = now()").contains("signature_is_only_withdrawn")
    expect try_sql("delete from signature").contains("signature_is_kept")
    expect try_sql("update weather_report set report = ''").contains("weather_report_is_final")
    expect try_sql("delete from weather_report").contains("weather_report_is_kept")
    expect try_sql("update flight set version = 0").contains("flight_has_latest_version")
    expect try_sql("update flight set captain_id = 1").contains("release_matches_flight")
  })
}

test "a signer and a flight can't be turned into others" {
  with_server(() => {
    (_, cal, _) = flight_at(:drafted)
    expect try_sql("update account set name = 'kim' where id = {cal.id}")
      .contains("account_keeps_name_and_role")
    expect try_sql("update account set role = 'dispatcher' where id = {cal.id}")
      .contains("account_keeps_name_and_role")
    expect try_sql("update flight set number = 'ST2'").contains("flight_keeps_number")
  })
}

// Only a component of 0 kg can come or go without breaking the sum.
test "an empty fuel component can be drafted, but not added or deleted later" {
  with_server(() => {
    (dee, cal, flight) = flight_at(:drafted)
    second = dee.post_draft(flight, draft(1).replace(`"taxi"`, `"extra":0,"taxi"`))
    expect second.int_at("fuel.components.extra") == 0

    history = cal.client.get("/flights/{flight}/releases").body
    for release_id in [1, 2] {
      expect try_sql("insert into fuel_component values ({release_id}, 'late', 0)")
        .contains("fuel_comes_with_its_release")
    }

    expect try_sql("insert into fuel_component values (1, 'late', 1)").contains("fuel_adds_up")
    expect try_sql("delete from fuel_component where kg = 0").contains("fuel_component_is_kept")
    expect cal.client.get("/flights/{flight}/releases").body == history
  })
}

// Saves a second version with a total of 6,500 kg, of which the trip takes `trip_kg`.
fn draft_directly(trip_kg: Int) -> Text {
  try_sql("""
    with added as (
      insert into release (flight_id, version, captain_id, departs_at, origin, via, destination,
        alternate, total_fuel_kg, component_count, drafted_by, drafted_at)
      select flight_id, 2, captain_id, departs_at, origin, via, destination,
        'KSJC', 6500, 1, drafted_by, now()
      from release returning id),
    moved as (update flight set version = 2)
    insert into fuel_component select id, 'trip', {trip_kg} from added
    """)
}

test "a new version's fuel has to add up" {
  with_server(() => {
    _ = flight_at(:drafted)
    for trip_kg in [6_499, 6_501] { expect draft_directly(trip_kg).contains("fuel_adds_up") }
    expect draft_directly(6_500) == "saved"
  })
}

fn sign_directly(version: Int, seat: Str, signer_id: Int) -> Text {
  try_sql("""
    insert into signature (release_id, seat, signer_id, signed_at)
    select id, {seat}, {signer_id}, now() from release where version = {version}
    """)
}

test "a signature needs the latest version, the right signer and valid weather" {
  with_server(() => {
    (dee, cal, flight) = flight_at(:drafted)
    _ = dee.reroute(flight)
    expect sign_directly(2, "captain", cal.id).contains("signed_on_unexpired_weather")
    for airport in ["KSEA", "KSFO", "KOAK"] {
      dee.enter_all_weather()
      _ = dee.enter_weather(airport, "08:00")
      expect sign_directly(2, "captain", cal.id).contains("signed_on_unexpired_weather")
    }

    dee.enter_all_weather()
    expect sign_directly(1, "captain", cal.id).contains("signed_version_is_latest")
    expect sign_directly(2, "captain", hire("kim", "captain").id).contains("signer_has_the_seat")
    expect sign_directly(2, "dispatcher", cal.id).contains("signer_has_the_seat")
    expect sign_directly(2, "captain", cal.id) == "saved"
  })
}

test "a canceled flight can't be changed, drafted, signed or deleted" {
  with_server(() => {
    (dee, cal, flight) = flight_at(:ready_to_sign)
    expect try_sql("update flight set state = 'canceled'").contains("canceled_with_a_reason")
    expect try_sql("update flight set state = 'canceled', cancellation_reason = 'No crew'")
      .contains("state_is_recorded")

    expect dee.cancel(flight).status() == 201
    for refused in [
      try_sql("update flight set cancellation_reason = 'Fog'"),
      try_sql("""
        update flight
        set state = 'scheduled', cancellation_reason = null, recorded_by = null, recorded_at = null
        """),
      draft_directly(6_500),
    ] {
      expect refused.contains("only_scheduled_flight_changes")
    }

    expect sign_directly(1, "captain", cal.id).contains("only_scheduled_flight_is_signed")

    undrafted = dee.add_flight(cal)
    expect dee.cancel(undrafted).status() == 201
    expect try_sql("update flight set departs_at = now() where id = {undrafted}")
      .contains("only_scheduled_flight_changes")
    expect try_sql("delete from flight where id = {undrafted}")
      .contains("only_scheduled_flight_is_deleted")
  })
}

// The departure is `ago` before it's recorded.
fn depart_directly(ago: Duration = 0s) -> Text {
  try_sql("""
    update flight set state = 'departed', departed_at = now() - {ago},
      departure_report_ids = array[1, 2, 3], recorded_by = captain_id, recorded_at = now()
    """)
}

test "a departure needs both signatures on the latest version by its time, and is final" {
  with_server(() => {
    (dee, cal, flight) = flight_at(:released)
    _ = dee.reroute(flight)
    for signer in [dee, cal] {
      expect depart_directly().contains("departed_on_standing_signatures")
      wait(1h)
      expect signer.sign(flight, 2).status() == 201
    }

    expect depart_directly(ago: 1m).contains("departed_on_standing_signatures")
    expect depart_directly(ago: -1m).contains("departure_is_not_foretold")
    expect try_sql("update flight set state = 'departed'").contains("departed_with_a_record")
    expect depart_directly() == "saved"

    expect try_sql("update flight set departure_report_ids = array[1]")
      .contains("only_scheduled_flight_changes")
    expect try_sql("update flight set cancellation_reason = 'Fog'")
      .contains("canceled_with_a_reason")
    expect try_sql("""
      insert into flight (number, captain_id, departs_at, state, departed_at, departure_report_ids,
        recorded_by, recorded_at)
      values ('ST2', {cal.id}, now(), 'departed', now(), array[1], {cal.id}, now())
      """)
      .contains("new_flight_is_scheduled")
  })
}

fn withdraw_directly(seat: Str) -> Text {
  try_sql("update signature set withdrawn_at = now() where seat = {seat} and withdrawn_at is null")
}

test "a signature is withdrawn once and for all, and keeps who gave it and when" {
  with_server(() => {
    (dee, cal, _) = flight_at(:released)
    _ = dee.add_drafted(cal)
    for refused in [
      try_sql("update signature set withdrawn_at = now(), release_id = 2"),
      try_sql("update signature set withdrawn_at = now(), seat = 'captain'"),
      try_sql("update signature set withdrawn_at = now(), signer_id = 1"),
      try_sql("update signature set withdrawn_at = now(), signed_at = now() - {1h}"),
    ] {
      expect refused.contains("signature_is_only_withdrawn")
    }

    expect withdraw_directly("captain") == "saved"
    for refused in [
      try_sql("update signature set withdrawn_at = null where seat = 'captain'"),
      try_sql("update signature set withdrawn_at = now() + {1h} where seat = 'captain'"),
    ] {
      expect refused.contains("signature_is_only_withdrawn")
    }

    expect try_sql("delete from signature where seat = 'captain'").contains("signature_is_kept")
  })
}

test "a withdrawn signature frees its seat, and doesn't count for a release or a departure" {
  with_server(() => {
    (_, cal, flight) = flight_at(:released)
    sue = hire("sue", "supervisor")
    for count in 1..=2 {
      expect sign_directly(1, "captain", cal.id).contains("one_signature_stands_per_seat")
      expect withdraw_directly("captain") == "saved"

      shown = cal.release(flight, 1)
      expect shown.int_at("signatures.size") == 1 and shown.int_at("withdrawals.size") == count
      expect sue.board().json_at("items.0.is_released") == "false"
      expect depart_directly().contains("departed_on_standing_signatures")
      expect sign_directly(1, "captain", cal.id) == "saved"
    }

    expect depart_directly() == "saved"
  })
}

test "a signature can't be withdrawn from an old version, or a departed or canceled flight" {
  ending = each(0..3)
  with_server(() => {
    (dee, _, flight) = flight_at(:released)
    ended = match ending {
      0 => dee.reroute(flight)
      1 => dee.depart(flight, 1)
      else => dee.cancel(flight)
    }

    expect ended.status() == 201
    expect withdraw_directly("captain").contains("withdrawn_from_version_in_use")
  })
}

test "whoever runs the database can bring ADMIN_TOKEN back, as README.md says" {
  with_server(() => {
    lost = with_token("first", admin().post("/accounts/1/token", "").text_at("token"))
    expect try_sql("update account set token_hash = null where id = 1") == "saved"
    expect admin().get("/accounts").status() == 200
    expect lost.get("/accounts").status() == 401
  })
}

// The library's `st_turn` has no columns, and is only ever locked.
test "replication can tell which row of any table was changed" {
  with_server(() => {
    expect test_db.rows("""
      select relname::text from pg_class
      where relnamespace = 'public'::regnamespace and relkind = 'r' and relpersistence = 'p'
        and relnatts > 0 and relreplident <> 'f' and pg_get_replica_identity_index(oid) is null
      """)
      == []
  })
}

test "every write works with every table published" {
  write = each(Write.all)
  with_server(() => {
    desk.execute("""
      do $$ begin
        execute (
          select 'create publication audit for table ' || string_agg(oid::regclass::text, ', ')
          from pg_class
          where relnamespace = 'public'::regnamespace and relkind = 'r' and relpersistence = 'p');
      end $$
      """)

    expect write.send(with_key(write.set_up(), "once").client).status() == write.success()
  })
}
