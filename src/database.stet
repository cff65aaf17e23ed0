// How the database came to be as it is, step by step. To learn what holds today, read
// database/tables.sql and database/in_force.stet instead. Tests keep both true to these steps.
import server/db
import server/db_rules
import server/idempotency_sql
import ./database/in_force
import ./database/retired
import ./retries

pub type Migrations {}

// At startup the server runs any of these that it hasn't run before. To change a table, add a step
// at the end, and bring tables.sql up to date. Never edit a step that has run.
pub Migrations is db.Schema {
  steps = [
    // Another app has another id, so neither starts on the other's database.
    db.app_id("34407d7d049b5fd4"),
    idempotency_sql.create_table,
    db.step(
      "create_account",
      """
        create table account (
          id bigserial primary key,
          name text not null,
          role text not null check (role in ('captain', 'dispatcher', 'supervisor', 'admin')),
          token_hash bytea unique);
        insert into account (name, role) values ('admin', 'admin')
        """,
    ),
    db.step(
      "create_weather_report",
      """
        create table weather_report (
          id bigserial primary key,
          airport text not null,
          report text not null,
          expires_at timestamptz not null,
          entered_by bigint not null references account,
          entered_at timestamptz not null);
        create index weather_report_by_airport on weather_report (airport, id)
        """,
    ),
    in_force.weather_report_is_final,
    in_force.weather_report_is_kept,
    db.step(
      "create_flight",
      """
        create table flight (
          id bigserial primary key,
          number text not null,
          captain_id bigint not null references account,
          departs_at timestamptz not null);
        create index flight_by_departure on flight (departs_at, id);
        create index flight_by_captain on flight (captain_id, departs_at, id)
        """,
    ),
    db.step(
      "create_release",
      """
        -- The latest version of the flight's release, or 0 before the first.
        alter table flight add version bigint not null default 0;
        create table release (
          id bigserial primary key,
          flight_id bigint not null references flight,
          version bigint not null check (version >= 1),
          captain_id bigint not null references account,
          departs_at timestamptz not null,
          origin text not null,
          via text[] not null,
          destination text not null,
          alternate text not null,
          total_fuel_kg bigint not null,
          drafted_by bigint not null references account,
          drafted_at timestamptz not null,
          unique (flight_id, version));
        create table fuel_component (
          release_id bigint not null references release,
          name text not null,
          kg bigint not null check (kg >= 0),
          primary key (release_id, name))
        """,
    ),
    in_force.fuel_adds_up,
    in_force.flight_has_latest_version,
    in_force.release_is_final,
    in_force.release_is_kept,
    in_force.fuel_component_is_final,
    in_force.fuel_component_is_kept,
    db.step(
      "create_signature",
      """
        create table signature (
          release_id bigint not null references release,
          seat text not null check (seat in ('dispatcher', 'captain')),
          signer_id bigint not null references account,
          signed_at timestamptz not null,
          primary key (release_id, seat))
        """,
    ),
    in_force.signed_version_is_latest,
    in_force.signer_has_the_seat,
    retired.signature_is_final,
    in_force.signature_is_kept,
    retired.signed_on_valid_weather,
    in_force.release_matches_flight,

    // An older build would enter reports without locking their airports.
    db.step(
      "create_airport",
      """
        -- A row for each airport that has had a report, for signers and reports to lock.
        create table airport (code text primary key);
        lock table weather_report in share row exclusive mode;
        insert into airport select distinct airport from weather_report;
        alter table weather_report add foreign key (airport) references airport
        """,
    ).block_rollback(),
    db.step("add_release_component_count", "alter table release add component_count bigint"),
    in_force.fuel_comes_with_its_release,
    in_force.account_keeps_name_and_role,
    in_force.flight_keeps_number,

    // An older build would show a canceled flight as released.
    db.step(
      "add_flight_state",
      """
        alter table flight add state text not null default 'scheduled'
          check (state in ('scheduled', 'departed', 'canceled'))
        """,
    ).block_rollback(),
    db.step(
      "add_flight_cancellation",
      """
        alter table flight
          add recorded_by bigint references account,
          add recorded_at timestamptz,
          add cancellation_reason text,
          add constraint state_is_recorded check (
            num_nonnulls(recorded_by, recorded_at) = case state when 'scheduled' then 0 else 2 end),
          add constraint canceled_with_a_reason check (
            (state = 'canceled') = (cancellation_reason is not null))
        """,
    ),
    in_force.only_scheduled_flight_changes,
    in_force.only_scheduled_flight_is_deleted,
    in_force.only_scheduled_flight_is_signed,
    db.step(
      "add_flight_departure",
      """
        alter table flight
          add departed_at timestamptz,
          add departure_report_ids bigint[],
          add constraint departed_with_a_record check (
            num_nonnulls(departed_at, departure_report_ids)
              = case state when 'departed' then 2 else 0 end),
          add constraint departure_is_not_foretold check (departed_at <= recorded_at)
        """,
    ),
    in_force.new_flight_is_scheduled,
    retired.departed_after_both_signed,

    // An older build would count a signature that was taken back.
    db.step(
      "add_signature_withdrawal",
      """
        alter table signature add withdrawn_at timestamptz, drop constraint signature_pkey;
        create unique index one_signature_stands_per_seat
          on signature (release_id, (case when withdrawn_at is null then seat end))
          include (withdrawn_at)
        """,
    ).block_rollback(),
    in_force.signature_is_only_withdrawn,
    in_force.withdrawn_from_version_in_use,
    in_force.departed_on_standing_signatures,
    db_rules.drop("signature_is_final"),
    db_rules.drop("departed_after_both_signed"),
    retries.keep_keys_for_good,
    db.step("identify_signature_by_whole_row", "alter table signature replica identity full"),
    in_force.signed_on_unexpired_weather,
    db_rules.drop("signed_on_valid_weather"),
  ]
}
