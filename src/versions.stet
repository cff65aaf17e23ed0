// Loads and saves the versions of a release, and their signatures. Neither is ever removed.
import error
import sql { Row }
import server/db { Page, Tx }
import server/row
import server/row_ids { Id }
import ./access { Cosigner, Dispatcher, Releases, User }
import ./flights { Flight, Locked }
import ./rules/fuel { ComponentName, Components, Fuel, Kg, TotalKg }
import ./rules/release { Release, Route, Signature, Terms, Waypoints, Withdrawal }
import ./rules/weather { Airport }
import ./times

pub data Stored {
  id: Id<Releases>,
  flight_id: Int,
  drafted_by: Int,
  drafted_at: Moment,
  release: Release,
  withdrawals: List<Withdrawal>,
}

data ReleaseRow is Row {
  id: Id<Releases>,
  flight_id: Int,
  version: Int,
  captain_id: Int,
  departs_at: Moment,
  origin: Airport,
  via: Waypoints,
  destination: Airport,
  alternate: Airport,
  total_fuel_kg: TotalKg,
  drafted_by: Int,
  drafted_at: Moment,
}

data Component is Row { name: ComponentName, kg: Kg }
data ComponentRow is Row { release_id: Int, component: Component }
data SignatureRow is Row { release_id: Int, signature: Signature, withdrawn_at: Moment? }

pub fn find(edit tx: Tx, user: User, flight: Flight, version: Int) -> Stored? {
  rows = tx.all<ReleaseRow>(
    "select * from {access.releases(user)} where flight_id = {flight.id} and version = {version}"
  )
  with_parts(edit tx, user, rows).pop()
}

pub fn latest(edit tx: Tx, user: User, flight: Flight) -> Stored? {
  claim if succeeds {
    last find(_, _, wanted, version) returned found
      and wanted == flight
      and version == flight.version
      and found == result
  }

  find(edit tx, user, flight, flight.version)
}

pub fn superseded() -> error.Error {
  error.conflict("a later version has replaced that one", code: "superseded")
}

// Returns the latest release of each of these flights that has one, by the flight's id.
pub fn latest_of_each(edit tx: Tx, user: User, wanted: [Flight]) -> Map<Int, Release> {
  (ids, numbers) = (wanted.map(flight => flight.id.value), wanted.map(flight => flight.version))
  rows = tx.all<ReleaseRow>("""
    select * from {access.releases(user)}
    where (flight_id, version) in (select * from unnest({ids}::bigint[], {numbers}::bigint[]))
    """)

  Map.of(with_parts(edit tx, user, rows), stored => (stored.flight_id, stored.release))
}

// Newest first.
pub fn history(edit tx: Tx, user: User, flight: Flight, wanted: db.PageRequest) -> Page<Stored> {
  rows = access.releases(user).where("flight_id = {flight.id}")
  page = tx.page<ReleaseRow>(rows, "version desc", wanted)
  Page { items: with_parts(edit tx, user, page.items), next: page.next }
}

fn with_parts(edit tx: Tx, user: User, rows: [ReleaseRow]) -> List<Stored> {
  ids = rows.map(found => found.id.value)
  components = tx.all<ComponentRow>(
    "select * from {access.fuel(user)} where release_id = any({ids}) order by name"
  ).group_by(part => part.release_id)

  signatures = tx.all<SignatureRow>("""
    select * from {access.signatures(user)} where release_id = any({ids})
    order by withdrawn_at, signed_at, seat
    """)
    .group_by(part => part.release_id)

  rows.map(found => {
    id = found.id.value
    assemble(found, components.get(id) else [], signatures.get(id) else [])
  })
}

fn assemble(found: ReleaseRow, components: [ComponentRow], signed: [SignatureRow]) -> Stored {
  // Only a signature that hasn't been taken back can count toward a release.
  claim every counted in result.release.signatures {
    any part in signed { part.signature == counted and part.withdrawn_at is none }
  }

  // None is lost. One that was taken back still says who gave it and when.
  claim every part in signed {
    match part.withdrawn_at {
      none => result.release.signatures.has(part.signature)
      some(withdrawn_at) => any kept in result.withdrawals {
        kept.seat == part.signature.seat
          and kept.signer_id == part.signature.signer_id
          and kept.signed_at == part.signature.signed_at
          and kept.withdrawn_at == withdrawn_at
      }
    }
  }

  amounts: Components = Map.of(components, part => (part.component.name, part.component.kg))
  terms = Terms {
    captain_id: found.captain_id,
    departs_at: found.departs_at,
    route: Route { origin: found.origin, via: found.via, destination: found.destination },
    alternate: found.alternate,
    fuel: Fuel(found.total_fuel_kg, amounts) catch _ {
      panic("the database checks that fuel adds up")
    },
  }

  Stored {
    id: found.id,
    flight_id: found.flight_id,
    drafted_by: found.drafted_by,
    drafted_at: found.drafted_at,
    release: Release {
      version: found.version,
      terms,
      signatures: signed.filter(part => part.withdrawn_at is none).map(part => part.signature),
    },
    withdrawals: signed.filter_map(part => part.signature.withdrawn(try part.withdrawn_at)),
  }
}

// Saves `next` as the flight's latest version, which voids the signatures on the one before.
pub fn add(edit tx: Tx, dispatcher: Dispatcher, locked: Locked, next: Release) {
  Terms { captain_id, departs_at, route, alternate, fuel } = next.terms
  now = times.now(edit tx)
  id = row.required(tx.execute_one<Int>("""
    insert into {access.releases_to_draft(dispatcher, locked.flight.id)}
      (version, captain_id, departs_at, origin, via, destination, alternate, total_fuel_kg,
        component_count, drafted_by, drafted_at)
    values ({next.version}, {captain_id}, {departs_at}, {route.origin}, {route.via}::text[],
      {route.destination}, {alternate}, {fuel.total_kg}, {fuel.components.size},
      {dispatcher.user.id}, {now})
    returning id
    """))

  components = fuel.components.map((name, kg) => Component { name, kg })
  _ = tx.insert_all(access.fuel_to_draft(dispatcher, id), components)
  tx.must_change("""
    update {access.flights_to_plan(dispatcher)} set version = {next.version}
    where id = {locked.flight.id}
    """)
}

pub fn add_signature(edit tx: Tx, cosigner: Cosigner, stored: Stored, signature: Signature) {
  tx.insert(access.signatures_to_add(cosigner, stored.id), signature)
}

pub fn withdraw_signature(edit tx: Tx, cosigner: Cosigner, stored: Stored, withdrawal: Withdrawal) {
  tx.must_change("""
    update {access.signatures_to_withdraw(cosigner, stored.id)}
    set withdrawn_at = {withdrawal.withdrawn_at}
    where seat = {withdrawal.seat} and withdrawn_at is null
    """)
}
