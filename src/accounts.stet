// An admin adds accounts, and hands out their tokens.
import json { Json }
import sql { Row }
import server/auth
import server/db { Page, Tx }
import server/http { SignedIn }
import server/owned
import server/row
import ./access { Admin, Login, Role }
import ./routes
import ./rules/words { is_visible }

pub fn add_routes(edit router: http.Router<Login>) {
  routes.issue_token(edit router, "POST /accounts", add_account, on_repeat: :already_done)
  routes.issue_token(edit router, "POST /accounts/:id/token", replace_token, on_repeat: :new_token)
  routes.query(edit router, "GET /accounts", list_accounts)
}

type Name = Text where is_visible(it) and it.char_count() <= 100, "must be 1 to 100 characters"

data NewAccount is Json { name: Name, role: Role }

fn add_account(admin: Admin, edit tx: Tx, new: NewAccount) -> http.Response {
  token = auth.new_token()
  id = row.required(tx.execute_one<Int>("""
    insert into {access.accounts_to_manage(admin)} (name, role, token_hash)
    values ({new.name}, {new.role}, {token.hash}) returning id
    """))

  http.json(201, json.object().put("id", id).finish()).with_token("token", token)
}

// The account's last token stops working. `must_change` fails with 404 if no row matches.
fn replace_token(admin: Admin, edit tx: Tx, id: Int) -> http.Response {
  token = auth.new_token()
  tx.must_change(
    "update {access.accounts_to_manage(admin)} set token_hash = {token.hash} where id = {id}"
  )
  http.json_with_token(201, "token", token)
}

// This isn't a `Name`, since an account from an older build may have a blank one.
data Account is Json, Row { id: Int, name: Text, role: Role }

fn list_accounts(caller: SignedIn<Login>, edit tx: Tx, paging: owned.Wanted<100>) -> Page<Account> {
  tx.page<Account>(access.accounts(caller), "id", paging.page())
}
