// The rules that the database checks today, at every commit, whichever program writes to it.
//
// Each is a migration that has run, so it can't be edited. To change one, move it to retired.stet.
// Then add its successor here under a new name, and have database.stet add that and drop the old.
import server/db_rules

// ## Accounts

// A signature names its signer by id, so changing either would rewrite the record.
pub const account_keeps_name_and_role = db_rules.on_update(
  "account_keeps_name_and_role",
  "account",
  "new.name = old.name and new.role = old.role",
)

// ## Weather

pub const weather_report_is_final =
  db_rules.on_update("weather_report_is_final", "weather_report", "false")

pub const weather_report_is_kept =
  db_rules.on_delete("weather_report_is_kept", "weather_report", "false")

// ## Flights

pub const new_flight_is_scheduled =
  db_rules.on_insert("new_flight_is_scheduled", "flight", "new.state = 'scheduled'")

// Like a signer's name, the number is part of what's on record.
pub const flight_keeps_number =
  db_rules.on_update("flight_keeps_number", "flight", "new.number = old.number")

// A new version has to update its flight, so the first of these stops that too.
pub const only_scheduled_flight_changes =
  db_rules.on_update("only_scheduled_flight_changes", "flight", "old.state = 'scheduled'")

pub const only_scheduled_flight_is_deleted =
  db_rules.on_delete("only_scheduled_flight_is_deleted", "flight", "old.state = 'scheduled'")

pub const flight_has_latest_version = db_rules.always(
  "flight_has_latest_version",
  "flight",
  "version = (select coalesce(max(version), 0) from release where flight_id = flight.id)",
)

pub const release_matches_flight = db_rules.always(
  "release_matches_flight",
  "flight",
  """
    version = 0 or exists (
      select 1 from release
      where release.flight_id = flight.id and release.version = flight.version
        and release.captain_id = flight.captain_id and release.departs_at = flight.departs_at)
    """,
)

pub const departed_on_standing_signatures = db_rules.on_update(
  "departed_on_standing_signatures",
  "flight",
  """
    new.state <> 'departed' or 2 = (
      select count(*) from release join signature on signature.release_id = release.id
      where release.flight_id = new.id and release.version = new.version
        and signature.signed_at <= new.departed_at and signature.withdrawn_at is null)
    """,
)

// ## Versions and their fuel

pub const release_is_final = db_rules.on_update("release_is_final", "release", "false")
pub const release_is_kept = db_rules.on_delete("release_is_kept", "release", "false")

pub const fuel_component_is_final =
  db_rules.on_update("fuel_component_is_final", "fuel_component", "false")

pub const fuel_component_is_kept =
  db_rules.on_delete("fuel_component_is_kept", "fuel_component", "false")

pub const fuel_adds_up = db_rules.always(
  "fuel_adds_up",
  "release",
  "total_fuel_kg = (select sum(kg) from fuel_component where release_id = release.id)",
)

// The sum alone would let a component of 0 kg be added later. A version with no `component_count`
// can't be given any.
pub const fuel_comes_with_its_release = db_rules.on_insert(
  "fuel_comes_with_its_release",
  "fuel_component",
  """
    (select component_count from release where id = new.release_id)
      = (select count(*) from fuel_component where release_id = new.release_id)
    """,
)

// ## Signatures

pub const signed_version_is_latest = db_rules.on_insert(
  "signed_version_is_latest",
  "signature",
  """
    exists (
      select 1 from release join flight on flight.id = release.flight_id
      where release.id = new.release_id and release.version = flight.version)
    """,
)

pub const only_scheduled_flight_is_signed = db_rules.on_insert(
  "only_scheduled_flight_is_signed",
  "signature",
  """
    exists (
      select 1 from release join flight on flight.id = release.flight_id
      where release.id = new.release_id and flight.state = 'scheduled')
    """,
)

pub const signer_has_the_seat = db_rules.on_insert(
  "signer_has_the_seat",
  "signature",
  """
    new.seat = (select role from account where id = new.signer_id)
    and (new.seat = 'dispatcher'
      or new.signer_id = (select captain_id from release where id = new.release_id))
    """,
)

// It finds each report as `reports.last_for_wanted` does, which says why.
pub const signed_on_unexpired_weather = db_rules.on_insert(
  "signed_on_unexpired_weather",
  "signature",
  """
    exists (
      select 1 from release where release.id = new.release_id
        and new.signed_at < (
          select expires_at from weather_report
          where airport between release.origin and release.origin
          order by airport desc, id desc limit 1)
        and new.signed_at < (
          select expires_at from weather_report
          where airport between release.destination and release.destination
          order by airport desc, id desc limit 1)
        and new.signed_at < (
          select expires_at from weather_report
          where airport between release.alternate and release.alternate
          order by airport desc, id desc limit 1))
    """,
)

pub const signature_is_kept = db_rules.on_delete("signature_is_kept", "signature", "false")

pub const signature_is_only_withdrawn = db_rules.on_update(
  "signature_is_only_withdrawn",
  "signature",
  """
    old.withdrawn_at is null and new.withdrawn_at is not null
    and new.release_id = old.release_id and new.seat = old.seat
    and new.signer_id = old.signer_id and new.signed_at = old.signed_at
    """,
)

pub const withdrawn_from_version_in_use = db_rules.on_update(
  "withdrawn_from_version_in_use",
  "signature",
  """
    exists (
      select 1 from release join flight on flight.id = release.flight_id
      where release.id = new.release_id and release.version = flight.version
        and flight.state = 'scheduled')
    """,
)
