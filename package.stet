stet 55 sha384:26ddffcae810c9e652173bd82c143449b901fbec22662ef3d37be99e9c436ea6b13803723d2f2c6d0cbd96cded67af8a

// All that this program may access. If its code needs more, stet check says what to add.
limits src/main.stet
  may listen on ($HOST or 127.0.0.1):($PORT or 8080)
  may connect to $DATABASE_URL

  // One file says which rows a statement can reach. Plain SQL can reach any (stet doc POSTGRES).
  only src/access may use server/tables
  only src/versions may use src/access.releases_to_draft, src/access.fuel_to_draft, src/access.signatures_to_add
  only src/versions may use src/access.signatures_to_withdraw
  nobody may use db.unchecked

  // The library's own verbs ignore an unknown query option and forget a refusal, so use src/routes.
  nobody may use verbs.Verbs.read, verbs.Verbs.query, verbs.Verbs.write, verbs.Verbs.change
  only src/accounts may use src/routes.issue_token

  // Servers' clocks may disagree, so the desk goes by the database's, which is src/times.now.
  only deps/server may use Clock.now
