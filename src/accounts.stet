// The district adds accounts, and hands out and revokes their tokens.
import error
import json { Json }
import sql { Row }
import server/auth
import server/db { Page, Tx }
import server/http { Created }
import server/row
import server/verbs { Verbs }
import ./access { District, Paging, Role }
import ./inputs { NoBody, NoQuery }

pub fn add_routes(edit router: http.Router<Text>) {
  router.change("POST /accounts", add_account)
  router.query("GET /accounts", list_accounts)

  // A token is never stored, so a retry can't be sent the same one. It gets a new one.
  router.change("POST /accounts/:account/token", replace_token, key: :ignored)
  router.change("DELETE /accounts/:account/token", revoke_token)
}

type Name = Text where 1 <= it.char_count() <= 100

data NewAccount is Json { name: Name, role: Role, school_id: Int? = none }
data Added is Json, Row { id: Int }
data Account is Json, Row { id: Int, name: Text, role: Role, school_id: Int?, has_token: Bool }

fn add_account(district: District, edit tx: Tx, new: NewAccount, _: NoQuery) -> Created<Added> {
  if (new.role == :district) != (new.school_id is none) {
    fail error.bad_request("A cook or a teacher needs a school_id, and the district has none.")
  }

  if new.school_id is some(school) { _ = access.open_school(district, edit tx, school) }

  Created(row.required(tx.execute_one<Added>("""
    insert into {access.accounts(district)} (name, role, school_id)
    values ({new.name}, {new.role}, {new.school_id}) returning id
    """)))
}

fn list_accounts(district: District, edit tx: Tx, paging: Paging) -> Page<Account> {
  accounts: sql.Rows<Account> = """
    select id, name, role, school_id, token_hash is not null as has_token
    from {access.accounts(district)}
    """
  tx.page<Account>(accounts, "id", paging.page())
}

// The account's last token stops working.
fn replace_token(
  district: District,
  edit tx: Tx,
  account: Int,
  _: NoQuery,
  _: NoBody,
) -> http.Response {
  token = auth.new_token()
  tx.must_change(
    "update {access.accounts(district)} set token_hash = {token.hash} where id = {account}"
  )
  http.json_with_token(201, "token", token)
}

fn revoke_token(district: District, edit tx: Tx, account: Int, _: NoQuery, _: NoBody) {
  tx.must_change("update {access.accounts(district)} set token_hash = null where id = {account}")
}
