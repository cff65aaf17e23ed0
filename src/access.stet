// Who is calling, and which rows they may reach. A statement takes each table from one of these
// functions, so a handler can't forget whose rows it may use.

import error
import json { Json }
import keys
import sql { Row }
import server/auth
import server/db { Tx }
import server/http { SignedIn, Staff }
import server/row_ids { Id }
import server/tables
import server/verbs { NoDatabase }
import ./rules/release { Seat }

// ## Callers

// The library knows a role by its position, and only lets the last one call a `Staff` route. Beyond
// that these aren't ranks: a supervisor can't do what a dispatcher does.
pub type Role = captain | dispatcher | supervisor | admin
pub Role is Json
pub Role is Row

// The first migration adds this account.
const admin_id = 1

// An account, and the hash of the token that a request came with. That's none for ADMIN_TOKEN.
pub type Login { account_id: Int, token_hash: [u8; 32]? }

data TokenOwner is Row { id: Int, role: Role }

// The first admin's token is a setting, until it's replaced. Every other is stored, as its hash.
pub fn sign_in(request: http.SignInRequest, admin_token: keys.Key) -> auth.SignIn<Login> {
  proof = auth.verify_key("ADMIN_TOKEN", request.bearer(), admin_token) catch e {
    return auth.key_unavailable(e)
  }

  if proof is not none {
    return auth.by_proof_lookup_with_id(proof, _ => find_first_admin(), owner_id)
  }

  auth.by_hash_with_id(request.bearer(), hash => find_by_token(hash), owner_id)
}

fn find_first_admin() -> auth.LookupResult<Login> {
  owner = db.one<TokenOwner>(
    "select id, role from {Accounts.rows()} where id = {admin_id} and token_hash is null"
  ) else return :unknown
  :found(Login { account_id: owner.id, token_hash: none }, Int(owner.role))
}

fn find_by_token(hash: [u8; 32]) -> auth.LookupResult<Login> {
  owner = Accounts.whole().find_by_token<TokenOwner>("token_hash", hash) else return :unknown
  :found(Login { account_id: owner.id, token_hash: hash }, Int(owner.role))
}

fn owner_id(login: Login) -> Text { "{login.account_id}" }

// Sign-in comes before a request's body and its transaction, so a write looks at its token again,
// and keeps it from being replaced until the transaction ends. The lock isn't a shared one, since a
// thief could then keep the replacement waiting for as long as their requests overlapped.
pub fn hold_token(edit tx: Tx, login: Login) {
  held = tx.one<Int>("""
    select id from {Accounts.rows()}
    where id = {login.account_id} and token_hash is not distinct from {login.token_hash}
    for no key update
    """)

  if held is none { fail error.new(401, "that token has been replaced") }
}

pub check Admin {}

pub Admin is verbs.Caller<Login> {
  checks = all_except([:admin])
  fn admit(take by: Staff<Login>, _given: (), edit tx: Tx) -> Admin {
    hold_token(edit tx, by.id)
    Admin {}
  }
}

// Anyone who works on flights, which an admin doesn't.
pub check User { pub readonly id: Int, pub readonly role: Role }

const user_roles: List<Role> = [:captain, :dispatcher, :supervisor]

pub User is verbs.Caller<Login> {
  checks = all_except(user_roles)
  fn admit(take by: SignedIn<Login>, _given: (), edit _tx: NoDatabase) -> User {
    user_among(by, user_roles)
  }
}

pub check Dispatcher { pub readonly user: User }

pub Dispatcher is verbs.Caller<Login> {
  checks = all_except([:dispatcher])
  fn enter(by: SignedIn<Login>, _request: http.Request) { _ = user_among(by, [:dispatcher]) }
  fn admit(take by: SignedIn<Login>, _given: (), edit tx: Tx) -> Dispatcher {
    user = user_among(by, [:dispatcher])
    hold_token(edit tx, by.id)
    Dispatcher { user }
  }
}

pub check Supervisor { pub readonly user: User }

pub Supervisor is verbs.Caller<Login> {
  checks = all_except([:supervisor])
  fn admit(take by: SignedIn<Login>, _given: (), edit _tx: NoDatabase) -> Supervisor {
    Supervisor { user: user_among(by, [:supervisor]) }
  }
}

// A dispatcher or a captain, who signs in the seat of that name. They may also take their signature
// back, and record a departure.
pub check Cosigner { pub readonly user: User, pub readonly seat: Seat }

pub Cosigner is verbs.Caller<Login> {
  checks = all_except([:dispatcher, :captain])

  fn enter(by: SignedIn<Login>, _request: http.Request) {
    _ = user_among(by, [:dispatcher, :captain])
  }

  fn admit(take by: SignedIn<Login>, _given: (), edit tx: Tx) -> Cosigner {
    user = user_among(by, [:dispatcher, :captain])
    hold_token(edit tx, by.id)
    seat: Seat = if user.role == :captain { :captain } else { :dispatcher }
    Cosigner { user, seat }
  }
}

fn user_among(by: SignedIn<Login>, allowed: [Role]) -> User {
  role = Role.all[by.role]
  if not allowed.has(role) {
    fail error.forbidden("a {role} can't do that", code: "wrong_role")
  }

  User { id: by.id.account_id, role }
}

fn all_except(allowed: [Role]) -> List<Str> {
  Role.all.filter(role => not allowed.has(role)).map(role => role.name)
}

// ## Tables

// A role is fixed, so one account can never sign a release both as dispatcher and as captain.
pub type Accounts {}

Accounts is tables.Shared {
  name = "account"
  fixed = ["role"]
}

pub fn accounts_to_manage(_: Admin) -> sql.Writable<Accounts, sql.Everyone> { Accounts.rows() }

// A captain sees only their own account, and every other role sees them all.
pub fn accounts(caller: SignedIn<Login>) -> sql.Rows<Accounts> {
  everyone = Accounts.rows().read_only()
  if Role.all[caller.role] == :captain {
    everyone.where("id = {caller.id.account_id}")
  } else {
    everyone
  }
}

pub fn captains(_: Dispatcher) -> sql.Rows<Accounts> {
  Accounts.rows().read_only().where("role = 'captain'")
}

pub type Airports {}
Airports is tables.Shared { name = "airport" }

pub fn airports_to_report(_: Dispatcher) -> sql.Writable<Airports, sql.Everyone> { Airports.rows() }

// To hold off reports while they sign or record a departure.
pub fn airports_to_hold(_: Cosigner) -> sql.Writable<Airports, sql.Everyone> { Airports.rows() }

pub type Reports {}
Reports is tables.Shared { name = "weather_report" }

pub Reports is row_ids.Table {
  Key = Int
  fn column() -> row_ids.Column { Reports.whole().ids_in("id") }
}

pub fn reports(_: User) -> sql.Rows<Reports> { Reports.rows().read_only() }

pub fn reports_to_enter(_: Dispatcher) -> sql.Writable<Reports, sql.Everyone> { Reports.rows() }

pub type Flights {}
Flights is tables.Shared { name = "flight" }

pub Flights is row_ids.Table {
  Key = Int
  fn column() -> row_ids.Column { Flights.whole().ids_in("id") }
}

// A captain reaches only their own flights. Any other gets 404, as if it didn't exist.
fn flights_of(user: User) -> sql.Writable<Flights, sql.Everyone> {
  if user.role == :captain {
    Flights.rows().where("captain_id = {user.id}")
  } else {
    Flights.rows()
  }
}

pub fn flights(user: User) -> sql.Rows<Flights> { flights_of(user).read_only() }

pub fn flights_to_plan(dispatcher: Dispatcher) -> sql.Writable<Flights, sql.Everyone> {
  flights_of(dispatcher.user)
}

// To sign one, take a signature back or record its departure.
pub fn flights_to_act_on(cosigner: Cosigner) -> sql.Writable<Flights, sql.Everyone> {
  flights_of(cosigner.user)
}

// Whoever reaches a flight reaches its releases, with their fuel and signatures.
pub type Releases {}

Releases is tables.OfParent {
  Parent = Flights
  name = "release"
  parent_column = "flight_id"
}

pub Releases is row_ids.Table {
  Key = Int
  fn column() -> row_ids.Column { Releases.whole(Flights.whole()).ids_in("id") }
}

fn releases_of(user: User) -> tables.Under<Releases> {
  Releases.under(flights_of(user).as_parents())
}

pub fn releases(user: User) -> sql.Rows<Releases> { releases_of(user).readable() }

pub fn releases_to_draft(dispatcher: Dispatcher, flight_id: Id<Flights>) -> sql.Writable<Releases> {
  releases_of(dispatcher.user).writable().under_parent(flight_id)
}

pub type FuelComponents {}

FuelComponents is tables.OfParent {
  Parent = Releases
  name = "fuel_component"
  parent_column = "release_id"
}

pub fn fuel(user: User) -> sql.Rows<FuelComponents> {
  FuelComponents.under(releases_of(user).as_parents()).readable()
}

pub fn fuel_to_draft(dispatcher: Dispatcher, release_id: Int) -> sql.Writable<FuelComponents> {
  FuelComponents.under(releases_of(dispatcher.user).as_parents())
    .writable()
    .under_parent(release_id)
}

pub type Signatures {}

Signatures is tables.OfParent {
  Parent = Releases
  name = "signature"
  parent_column = "release_id"
}

pub fn signatures(user: User) -> sql.Rows<Signatures> {
  Signatures.under(releases_of(user).as_parents()).readable()
}

pub fn signatures_to_add(cosigner: Cosigner, release_id: Id<Releases>) -> sql.Writable<Signatures> {
  Signatures.under(releases_of(cosigner.user).as_parents()).writable().under_parent(release_id)
}

// A cosigner reaches only the signatures that they gave.
pub fn signatures_to_withdraw(
  cosigner: Cosigner,
  release_id: Id<Releases>,
) -> sql.Writable<Signatures> {
  Signatures.under(releases_of(cosigner.user).as_parents())
    .writable()
    .under_parent(release_id)
    .where("signer_id = {cosigner.user.id}")
}
