// Rules that no longer hold. They're only here because a migration that has run can't be removed,
// so database.stet adds each one and later drops it. Their successors are in in_force.stet.
import server/db_rules

// Replaced by `signature_is_only_withdrawn` and `withdrawn_from_version_in_use`.
pub const signature_is_final = db_rules.on_update("signature_is_final", "signature", "false")

// Replaced by `departed_on_standing_signatures`, which doesn't count one that was taken back.
pub const departed_after_both_signed = db_rules.on_update(
  "departed_after_both_signed",
  "flight",
  """
    new.state <> 'departed' or 2 = (
      select count(*) from release join signature on signature.release_id = release.id
      where release.flight_id = new.id and release.version = new.version
        and signature.signed_at <= new.departed_at)
    """,
)

// Replaced by `signed_on_unexpired_weather`, which is the same rule with a quicker lookup.
pub const signed_on_valid_weather = db_rules.on_insert(
  "signed_on_valid_weather",
  "signature",
  """
    exists (
      select 1 from release where release.id = new.release_id
        and new.signed_at < (
          select expires_at from weather_report
          where airport = release.origin order by id desc limit 1)
        and new.signed_at < (
          select expires_at from weather_report
          where airport = release.destination order by id desc limit 1)
        and new.signed_at < (
          select expires_at from weather_report
          where airport = release.alternate order by id desc limit 1))
    """,
)
