// The admin gives a store a manager, who then opens and closes its other accounts.
import error
import json { Json }
import sql { Row }
import server/auth
import server/db { Page, Tx }
import server/http { Staff }
import server/owned
import server/row
import server/verbs { Verbs }
import ./access { Manager, Role }
import ./stores { Added, Name }

pub fn add_routes(edit router: http.Router<Text>) {
  // A token is never stored, so a retry can't be sent the same one. It gets a new account.
  router.change("POST /stores/:id/managers", add_manager, key: :ignored)
  router.change("POST /accounts", add_account, key: :ignored)
  router.query("GET /accounts", list_accounts)
  router.change("DELETE /accounts/:id", close_account)
}

data NewManager is Json { name: Name }

fn add_manager(admin: Staff<Text>, edit tx: Tx, id: Int, new: NewManager) -> http.Response {
  store = error.found(tx.find<Added>(access.all_stores(admin), id))
  token = auth.new_token()
  added = row.required(tx.execute_one<Added>("""
    insert into {access.all_accounts(admin)} (store_id, name, role, token_hash)
    values ({store.id}, {new.name}, {Role.manager}, {token.hash}) returning *
    """))

  http.json(201, json.encode(added)).with_token("token", token)
}

data NewAccount is Json { name: Name, role: Role }

fn add_account(manager: Manager, edit tx: Tx, new: NewAccount) -> http.Response {
  token = auth.new_token()
  added = row.required(tx.execute_one<Added>("""
    insert into {access.accounts(manager)} (name, role, token_hash)
    values ({new.name}, {new.role}, {token.hash}) returning *
    """))

  http.json(201, json.encode(added)).with_token("token", token)
}

data Account is Json, Row { id: Int, name: Text, role: Role }

fn list_accounts(manager: Manager, edit tx: Tx, paging: owned.Wanted<100>) -> Page<Account> {
  tx.page<Account>(access.accounts(manager), "id", paging.page())
}

// The row stays, so that what the account did still has its author.
fn close_account(manager: Manager, edit tx: Tx, id: Int) {
  tx.must_change("update {access.accounts(manager)} set token_hash = null where id = {id}")
}
