// The server starts on a database that an older build left, and migrates it.
import keys
import sql
import server/scenarios { wait }
import server/test_db
import ./database
import ./desk { Person, flight_at, hire, refusal, try_sql, with_key, with_token }
import ./main
import ./writes { crew_rows }

with scenarios
with Keys, keys.KeyChecks = desk.fake_keys()

// An older build, and how many of the migrations it had.
table Build     | steps: Size {
  first         | 21
  expiring_keys | 40
}

fn with_upgrade_from(build: Build, rows: [Sql], scene: fn()) {
  test_db.run(main.main, database.Migrations.steps[..build.steps], inserts: rows, scene)
}

// ## From the first build

test "weather that was entered before airports had locks can be signed on, and replaced" {
  reports: Sql = """
    insert into weather_report (airport, report, expires_at, entered_by, entered_at)
    select airport, 'CAVOK', now() + '1 day', 1, now()
    from unnest(array['KSEA', 'KSFO', 'KOAK', 'KOAK']) as airport
    """

  with_upgrade_from(:first, [reports], () => {
    expect test_db.rows("select code from airport").size == 3
    (dee, cal, flight) = flight_at(:drafted)
    expect cal.sign(flight, 1).status() == 201
    expect dee.enter_weather("KOAK", "08:00").status() == 201
    expect refusal(dee.sign(flight, 1)) == "409 weather_expired"
  })
}

test "a flight from before there were states is scheduled, even if its time is long past" {
  rows: Sql = "insert into flight values (1, 'ST1', 1, now() - interval '30 days', 0)"
  with_upgrade_from(:first, [rows], () => {
    expect hire("sue", "supervisor").client.get("/flights/1").text_at("flight.state") == "scheduled"
  })
}

test "a version from the first build can still be read, and can't be given more fuel" {
  rows: Sql = """
    with scheduled as (insert into flight values (1, 'ST1', 1, now(), 1)),
    drafted as (
      insert into release values (9, 1, 1, 1, now(), 'KSEA', array['OED'], 'KSFO', 'KOAK', 70, 1, now()))
    insert into fuel_component values (9, 'trip', 70)
    """

  with_upgrade_from(:first, [rows], () => {
    expect try_sql("insert into fuel_component values (9, 'late', 0)")
      .contains("fuel_comes_with_its_release")
    expect hire("sue", "supervisor").release(1, 1).json_at("fuel.components") == `{"trip":70}`
  })
}

test "a signature from the first build still stands, and can be withdrawn" {
  rows: Sql = """
    with hired as (insert into account values (8, 'dee', 'dispatcher'), (9, 'cal', 'captain')),
    reported as (insert into weather_report values (1, 'KSEA', 'CAVOK', now() + '1 day', 8, now())),
    scheduled as (insert into flight values (1, 'ST1', 9, now() + '1 day', 1)),
    drafted as (
      insert into release
      values (9, 1, 1, 9, now() + '1 day', 'KSEA', array['OED'], 'KSEA', 'KSEA', 70, 8, now())),
    fueled as (insert into fuel_component values (9, 'trip', 70))
    insert into signature values (9, 'dispatcher', 8, now()), (9, 'captain', 9, now())
    """

  with_upgrade_from(:first, [rows], () => {
    sue = hire("sue", "supervisor")
    shown = sue.release(1, 1)
    expect shown.text_at("status") == "released" and shown.json_at("withdrawals") == "[]"
    expect try_sql("update signature set withdrawn_at = now() where seat = 'captain'") == "saved"
    expect sue.release(1, 1).int_at("withdrawals.0.signer_id") == 9
  })
}

// ## From the last build whose idempotency keys expired

// Both have signed a flight, and the captain has then withdrawn.
const its_record: Sql = """
  with hired as (
    insert into account values
      (2, 'dee', 'dispatcher', sha256('the-token-that-dee-was-given')),
      (3, 'cal', 'captain', sha256('the-token-that-cal-was-given'))),
  known as (insert into airport values ('KSEA'), ('KSFO')),
  reported as (
    insert into weather_report (airport, report, expires_at, entered_by, entered_at)
    select code, 'CAVOK', '2099-01-01Z', 2, now() from unnest(array['KSEA', 'KSFO']) as code),
  scheduled as (insert into flight values (1, 'ST1', 3, '2099-01-01Z', 1)),
  drafted as (
    insert into release
    values (1, 1, 1, 3, '2099-01-01Z', 'KSEA', array['OED'], 'KSFO', 'KSEA', 70, 2, now(), 1)),
  fueled as (insert into fuel_component values (1, 'trip', 70))
  insert into signature values (1, 'dispatcher', 2, now(), null), (1, 'captain', 3, now(), now())
  """

// These are the rows that it saved for KSEA's report, and for the captain's signing and
// withdrawal. By the table's default, they last for a day.
const its_keys: Sql = """
  insert into acted_once (who, rank, key, sum, status, response)
  select who, rank, chr(10) || chr(10) || key, decode(sum, 'hex'), 201, decode(response, 'base64')
  from (values
    ('2', 1, 'b67fe242cb632cce34802c75c3c8f870e12a2a83acc4e59918893f0cb28a61b7',
      '0683d56423a7a2c56e4532936fa575da56799853906f62564260cbbb4e340269', '
      a2VwdDGltFoHl1LygYdBVraiMS2Po97p/7vy15N+hPYSwpItq4GVD/FHelIkMsnSU1pvfBZfrw9RhZro1eCPd3Za
      TgxjoKgBzJqtnRwuXuf/8LfO9FM7RW46y0CZMzKGs4zKENTWtHmSa1u6vwo+KmInt5PwGHkN44ydoYcwyZ+SAuem
      LtjCazI0jYBFsWwBtPcDklYvozRbVENbxUnpGJHRKn4v+w9JJzKSj3aF7qHn8QEhrhEKWu7u9opc93fN1yUnc/AK
      OL26Ou7RQlrmguK97JZM1bP4NVz1nrJLSQyiGiK1VNT6F9c+3UQ29QECECtk8QznoJsRYOdF4bm1PFSWS25rmlWq
      PgTGYw=='),
    ('3', 0, '56511db784dffd880cce95ed2ff54b41951cfa56e62a01bbf768b1bae898f85a',
      'dad0051659c98a779c452302389b7f03d07a6f7a11c6f3158120eeae6e27cdd9', '
      a2VwdDF/NanyxsIFgFiEPG7Q8GJmJ0KZpymd5ZDQjASgnJI9gUWsBXetzfoOK72S5yLZvM34XC3TDRtPyH5AOoYD
      nfUcAzVgrgAECVmudT3xuUVR0gWC4RbNt5IQ9cP6GZL0fk9YelFSfsUNyysNmvhC6HuMD599uNT7G4UWLzb5DG4+
      nI1ZS7zqw/Us9mVaA45jt597UNR5fI17hov8fg=='),
    ('3', 0, '660597838bad9702a4d03295c5dbe6e21c97aeff39443f7fe8217d0e860091d1',
      'e01b9007c23f0738c769bda04bffce547ce4b6795e16c01194048a0a983a2d36', '
      a2VwdDFvJc8GK4q6i76aFmjzq6+KEkLCjoOpJpFciz3zrH0fSmMec3VkkvQLdMEqbyCeDD7LGv03Yy2W63lU7wHm
      mweNVY0N4GdYtTkkfj2Kz4MpT4Ly8YkR3fpyvs9Np0i7OKvXWOHk+MbkzUyZcj5+6qq/bWkPQ98Lu121kpajSAw2
      N2DLMA3pGSkNBvTQv2gkA9o97vg7ffSGzd0a17iSXEMgm5kJV9fI+21xf1bDdkc=')
  ) as saved (who, rank, key, sum, response)
  """

// The dispatcher and the captain of `its_record`.
fn its_crew() -> (Person, Person) {
  dee = Person { id: 2, client: with_token("dee", "the-token-that-dee-was-given") }
  cal = Person { id: 3, client: with_token("cal", "the-token-that-cal-was-given") }
  (dee, cal)
}

test "a key from before the upgrade gets its first reply, however late" {
  late = each(0s, 25h, 24h * 400)
  with_upgrade_from(:expiring_keys, [its_record, its_keys], () => {
    (dee, cal) = its_crew()
    wait(late)
    before = crew_rows()

    report = `{"airport":"KSEA","report":"CAVOK","expires_at":"2099-01-01T00:00:00Z"}`
    reported = with_key(dee, "report").client.post("/weather", report)
    expect reported.status() == 201
    expect reported.text_at("entered_at") == "2027-01-07T09:02:10.015262Z"

    signed = with_key(cal, "sign").sign(1, 1)
    expect signed.status() == 201 and signed.text_at("signed_at") == "2027-01-07T09:02:10.058614Z"

    // That build ignored the option, and saved the withdrawal.
    withdrawn =
      with_key(cal, "withdraw").client.post("/flights/1/releases/1/withdrawals?why=fog", "")
    expect withdrawn.status() == 201
    expect withdrawn.text_at("withdrawn_at") == "2027-01-07T09:02:10.070417Z"

    expect refusal(with_key(cal, "withdraw").sign(1, 1)) == "409 key_reused"
    expect crew_rows() == before
  })
}

test "a signature from before the upgrade can be taken back once the tables are published" {
  signed_again: Sql = "insert into signature values (1, 'captain', 3, now())"
  with_upgrade_from(:expiring_keys, [its_record, signed_again], () => {
    (_, cal) = its_crew()
    desk.execute("""
      create publication audit
      for table account, airport, flight, fuel_component, release, signature, weather_report
      """)

    expect cal.withdraw(1, 1).status() == 201
    expect cal.page(1).json_at("is_released") == "false"
    expect cal.release(1, 1).int_at("withdrawals.size") == 2
    expect cal.sign(1, 1).status() == 201 and cal.depart(1, 1).status() == 201
  })
}
