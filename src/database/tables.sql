-- The desk's tables as they are today. The server never runs this: the migrations in
-- ../database.stet make the tables, and ../database.tests checks that they come out like this.
--
-- The library has tables of its own. One is acted_once, which holds the idempotency keys, and
-- ../retries.stet puts a trigger on it.

-- The first migration adds account 1, an admin whose token is ADMIN_TOKEN while it has no hash.
create table account (
  id bigserial primary key,
  name text not null,
  role text not null check (role in ('captain', 'dispatcher', 'supervisor', 'admin')),
  token_hash bytea unique);

-- A row for each airport that has had a report, for signers and reports to lock.
create table airport (code text primary key);

create table weather_report (
  id bigserial primary key,
  airport text not null references airport,
  report text not null,
  expires_at timestamptz not null,
  entered_by bigint not null references account,
  entered_at timestamptz not null);

create index weather_report_by_airport on weather_report (airport, id);

create table flight (
  id bigserial primary key,
  number text not null,
  captain_id bigint not null references account,
  departs_at timestamptz not null,

  -- The latest version of its release, or 0 before the first. A departed flight's can't change, so
  -- that's the one that it left on.
  version bigint not null default 0,

  -- What became of a flight is kept in its own row, so it can only be one thing. Writing that row
  -- also makes a change that was waiting for its lock start again, and see the new state.
  state text not null default 'scheduled' check (state in ('scheduled', 'departed', 'canceled')),
  recorded_by bigint references account,
  recorded_at timestamptz,
  cancellation_reason text,
  departed_at timestamptz,
  departure_report_ids bigint[],

  constraint state_is_recorded check (
    num_nonnulls(recorded_by, recorded_at) = case state when 'scheduled' then 0 else 2 end),
  constraint canceled_with_a_reason check (
    (state = 'canceled') = (cancellation_reason is not null)),
  constraint departed_with_a_record check (
    num_nonnulls(departed_at, departure_report_ids) = case state when 'departed' then 2 else 0 end),
  constraint departure_is_not_foretold check (departed_at <= recorded_at));

create index flight_by_departure on flight (departs_at, id);
create index flight_by_captain on flight (captain_id, departs_at, id);

-- A row for each version.
create table release (
  id bigserial primary key,
  flight_id bigint not null references flight,
  version bigint not null check (version >= 1),
  captain_id bigint not null references account,
  departs_at timestamptz not null,
  origin text not null,
  via text[] not null,
  destination text not null,
  alternate text not null,
  total_fuel_kg bigint not null,
  drafted_by bigint not null references account,
  drafted_at timestamptz not null,

  -- How many fuel components it has. It's null for a version from before this column was added.
  component_count bigint,

  unique (flight_id, version));

create table fuel_component (
  release_id bigint not null references release,
  name text not null,
  kg bigint not null check (kg >= 0),
  primary key (release_id, name));

-- A signature that's taken back keeps its row, so a seat may have many, of which one stands.
create table signature (
  release_id bigint not null references release,
  seat text not null check (seat in ('dispatcher', 'captain')),
  signer_id bigint not null references account,
  signed_at timestamptz not null,
  withdrawn_at timestamptz);

-- Keep this the only index on release_id. Of two who sign a seat at once, Postgres only has the
-- loser start again if they read the signatures through the index that refuses theirs.
create unique index one_signature_stands_per_seat
  on signature (release_id, (case when withdrawn_at is null then seat end))
  include (withdrawn_at);

-- Postgres won't update a published table unless it can tell subscribers which row that was, and
-- this one has no primary key. Only a standing signature is updated, and no two of those match.
alter table signature replica identity full;
