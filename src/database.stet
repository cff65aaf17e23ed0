// The tables, and the rules that the database keeps whichever program writes to it.
import server/db
import server/db_rules
import server/idempotency_sql
import ./retries

pub type Migrations {}

// At startup the server runs any of these that it hasn't run before. To change a table, add a step
// at the end, and never edit one that has run.
pub Migrations is db.Schema {
  steps = [
    // Another app has another id, so neither starts on the other's database.
    db.app_id("34407d7d049b5fd4"),
    idempotency_sql.create_table,
    db.step(
      "create_account",
      """
        create table account (
          id bigserial primary key,
          name text not null,
          role text not null check (role in ('captain', 'dispatcher', 'supervisor', 'admin')),
          token_hash bytea unique);
        insert into account (name, role) values ('admin', 'admin')
        """,
    ),
    db.step(
      "create_weather_report",
      """
        create table weather_report (
          id bigserial primary key,
          airport text not null,
          report text not null,
          expires_at timestamptz not null,
          entered_by bigint not null references account,
          entered_at timestamptz not null);
        create index weather_report_by_airport on weather_report (airport, id)
        """,
    ),
    db_rules.on_update("weather_report_is_final", "weather_report", "false"),
    db_rules.on_delete("weather_report_is_kept", "weather_report", "false"),
    db.step(
      "create_flight",
      """
        create table flight (
          id bigserial primary key,
          number text not null,
          captain_id bigint not null references account,
          departs_at timestamptz not null);
        create index flight_by_departure on flight (departs_at, id);
        create index flight_by_captain on flight (captain_id, departs_at, id)
        """,
    ),
    db.step(
      "create_release",
      """
        -- The latest version of the flight's release, or 0 before the first.
        alter table flight add version bigint not null default 0;
        create table release (
          id bigserial primary key,
          flight_id bigint not null references flight,
          version bigint not null check (version >= 1),
          captain_id bigint not null references account,
          departs_at timestamptz not null,
          origin text not null,
          via text[] not null,
          destination text not null,
          alternate text not null,
          total_fuel_kg bigint not null,
          drafted_by bigint not null references account,
          drafted_at timestamptz not null,
          unique (flight_id, version));
        create table fuel_component (
          release_id bigint not null references release,
          name text not null,
          kg bigint not null check (kg >= 0),
          primary key (release_id, name))
        """,
    ),
    db_rules.always(
      "fuel_adds_up",
      "release",
      "total_fuel_kg = (select sum(kg) from fuel_component where release_id = release.id)",
    ),
    db_rules.always(
      "flight_has_latest_version",
      "flight",
      "version = (select coalesce(max(version), 0) from release where flight_id = flight.id)",
    ),
    db_rules.on_update("release_is_final", "release", "false"),
    db_rules.on_delete("release_is_kept", "release", "false"),
    db_rules.on_update("fuel_component_is_final", "fuel_component", "false"),
    db_rules.on_delete("fuel_component_is_kept", "fuel_component", "false"),
    db.step(
      "create_signature",
      """
        create table signature (
          release_id bigint not null references release,
          seat text not null check (seat in ('dispatcher', 'captain')),
          signer_id bigint not null references account,
          signed_at timestamptz not null,
          primary key (release_id, seat))
        """,
    ),
    db_rules.on_insert(
      "signed_version_is_latest",
      "signature",
      """
        exists (
          select 1 from release join flight on flight.id = release.flight_id
          where release.id = new.release_id and release.version = flight.version)
        """,
    ),
    db_rules.on_insert(
      "signer_has_the_seat",
      "signature",
      """
        new.seat = (select role from account where id = new.signer_id)
        and (new.seat = 'dispatcher'
          or new.signer_id = (select captain_id from release where id = new.release_id))
        """,
    ),
    db_rules.on_update("signature_is_final", "signature", "false"),
    db_rules.on_delete("signature_is_kept", "signature", "false"),
    db_rules.on_insert(
      "signed_on_valid_weather",
      "signature",
      """
        exists (
          select 1 from release where release.id = new.release_id
            and new.signed_at < (
              select expires_at from weather_report
              where airport = release.origin order by id desc limit 1)
            and new.signed_at < (
              select expires_at from weather_report
              where airport = release.destination order by id desc limit 1)
            and new.signed_at < (
              select expires_at from weather_report
              where airport = release.alternate order by id desc limit 1))
        """,
    ),
    db_rules.always(
      "release_matches_flight",
      "flight",
      """
        version = 0 or exists (
          select 1 from release
          where release.flight_id = flight.id and release.version = flight.version
            and release.captain_id = flight.captain_id and release.departs_at = flight.departs_at)
        """,
    ),

    // An older build would enter reports without locking their airports.
    db.step(
      "create_airport",
      """
        -- A row for each airport that has had a report, for signers and reports to lock.
        create table airport (code text primary key);
        lock table weather_report in share row exclusive mode;
        insert into airport select distinct airport from weather_report;
        alter table weather_report add foreign key (airport) references airport
        """,
    ).block_rollback(),

    // The sum alone would let a component of 0 kg be added later, so a version also says how many
    // it has. That's null for the versions from before this step, which can't be given any either.
    db.step("add_release_component_count", "alter table release add component_count bigint"),
    db_rules.on_insert(
      "fuel_comes_with_its_release",
      "fuel_component",
      """
        (select component_count from release where id = new.release_id)
          = (select count(*) from fuel_component where release_id = new.release_id)
        """,
    ),

    // A signature names its signer and its flight by id, so these would rewrite the record too.
    db_rules.on_update(
      "account_keeps_name_and_role",
      "account",
      "new.name = old.name and new.role = old.role",
    ),
    db_rules.on_update("flight_keeps_number", "flight", "new.number = old.number"),

    // An older build would show a canceled flight as released.
    db.step(
      "add_flight_state",
      """
        alter table flight add state text not null default 'scheduled'
          check (state in ('scheduled', 'departed', 'canceled'))
        """,
    ).block_rollback(),

    // What became of a flight is kept in its own row, so it can only be one thing. Writing that row
    // also makes a change that was waiting for its lock start again, and see the new state.
    db.step(
      "add_flight_cancellation",
      """
        alter table flight
          add recorded_by bigint references account,
          add recorded_at timestamptz,
          add cancellation_reason text,
          add constraint state_is_recorded check (
            num_nonnulls(recorded_by, recorded_at) = case state when 'scheduled' then 0 else 2 end),
          add constraint canceled_with_a_reason check (
            (state = 'canceled') = (cancellation_reason is not null))
        """,
    ),

    // A new version has to update its flight, so the first of these stops that too.
    db_rules.on_update("only_scheduled_flight_changes", "flight", "old.state = 'scheduled'"),
    db_rules.on_delete("only_scheduled_flight_is_deleted", "flight", "old.state = 'scheduled'"),
    db_rules.on_insert(
      "only_scheduled_flight_is_signed",
      "signature",
      """
        exists (
          select 1 from release join flight on flight.id = release.flight_id
          where release.id = new.release_id and flight.state = 'scheduled')
        """,
    ),

    // A departed flight's `version` can't change, so that's the one that it left on.
    db.step(
      "add_flight_departure",
      """
        alter table flight
          add departed_at timestamptz,
          add departure_report_ids bigint[],
          add constraint departed_with_a_record check (
            num_nonnulls(departed_at, departure_report_ids)
              = case state when 'departed' then 2 else 0 end),
          add constraint departure_is_not_foretold check (departed_at <= recorded_at)
        """,
    ),
    db_rules.on_insert("new_flight_is_scheduled", "flight", "new.state = 'scheduled'"),
    db_rules.on_update(
      "departed_after_both_signed",
      "flight",
      """
        new.state <> 'departed' or 2 = (
          select count(*) from release join signature on signature.release_id = release.id
          where release.flight_id = new.id and release.version = new.version
            and signature.signed_at <= new.departed_at)
        """,
    ),

    // A signature that's taken back keeps its row, so a seat may have many, of which one stands.
    // An older build would count them all.
    //
    // Keep this the only index on `release_id`. Of two who sign a seat at once, Postgres only has
    // the loser start again if they read the signatures through the index that refuses theirs.
    db.step(
      "add_signature_withdrawal",
      """
        alter table signature add withdrawn_at timestamptz, drop constraint signature_pkey;
        create unique index one_signature_stands_per_seat
          on signature (release_id, (case when withdrawn_at is null then seat end))
          include (withdrawn_at)
        """,
    ).block_rollback(),
    db_rules.on_update(
      "signature_is_only_withdrawn",
      "signature",
      """
        old.withdrawn_at is null and new.withdrawn_at is not null
        and new.release_id = old.release_id and new.seat = old.seat
        and new.signer_id = old.signer_id and new.signed_at = old.signed_at
        """,
    ),
    db_rules.on_update(
      "withdrawn_from_version_in_use",
      "signature",
      """
        exists (
          select 1 from release join flight on flight.id = release.flight_id
          where release.id = new.release_id and release.version = flight.version
            and flight.state = 'scheduled')
        """,
    ),
    db_rules.on_update(
      "departed_on_standing_signatures",
      "flight",
      """
        new.state <> 'departed' or 2 = (
          select count(*) from release join signature on signature.release_id = release.id
          where release.flight_id = new.id and release.version = new.version
            and signature.signed_at <= new.departed_at and signature.withdrawn_at is null)
        """,
    ),

    // The last three rules take the place of these.
    db_rules.drop("signature_is_final"),
    db_rules.drop("departed_after_both_signed"),
    retries.keep_keys_for_good,

    // Postgres won't update a published table unless it can tell subscribers which row that was,
    // and this one has no primary key. Only a standing signature is updated, and no two of those
    // match.
    db.step("identify_signature_by_whole_row", "alter table signature replica identity full"),

    // This is `signed_on_valid_weather`, but finds each report as `reports.last_for_wanted` does.
    db_rules.on_insert(
      "signed_on_unexpired_weather",
      "signature",
      """
        exists (
          select 1 from release where release.id = new.release_id
            and new.signed_at < (
              select expires_at from weather_report
              where airport between release.origin and release.origin
              order by airport desc, id desc limit 1)
            and new.signed_at < (
              select expires_at from weather_report
              where airport between release.destination and release.destination
              order by airport desc, id desc limit 1)
            and new.signed_at < (
              select expires_at from weather_report
              where airport between release.alternate and release.alternate
              order by airport desc, id desc limit 1))
        """,
    ),
    db_rules.drop("signed_on_valid_weather"),
  ]
}
