// The club's members, whom an admin adds, and gives roles and tokens to.
import error
import json { Json }
import sql { Row }
import server/auth
import server/db { Page, Tx }
import server/http { Created }
import server/row
import server/verbs { Verbs }
import ./access { Account, Admin, Member, Role }
import ./lists { Paging }
import ./names { Name }

pub fn add_routes(edit router: http.Router<access.Bearer>) {
  router.read("GET /accounts", list_accounts)
  router.change("POST /accounts", add_account)
  router.change("PUT /accounts/:id/role", set_role)
  router.change("POST /accounts/:id/token", replace_token)
  router.change("DELETE /accounts/:id/token", end_token)
}

fn list_accounts(_: Member, paging: Paging, request: http.Request) -> Page<Account> {
  paging.list(request, access.accounts(), lists.NoFilter {})
}

data NewAccount is Json { name: Name, role: Role }
data Added is Json, Row { id: Int }

fn add_account(admin: Admin, edit tx: Tx, new: NewAccount) -> Created<Added> {
  if new.name.is_taken_in(edit tx, access.accounts()) {
    fail error.conflict("Another member has that name.", code: "name_taken")
  }

  Created(row.required(tx.execute_one<Added>("""
    insert into {access.accounts_to_manage(admin)} (name, role) values ({new.name}, {new.role})
    returning id
    """)))
}

data NewRole is Json { role: Role }

fn set_role(admin: Admin, edit tx: Tx, id: Int, new: NewRole) -> Account {
  if id == access.first_admin_id and new.role != :admin {
    fail error.conflict("The first account is always an admin.", code: "first_admin")
  }

  error.found(tx.execute_one<Account>("""
    update {access.accounts_to_manage(admin)} set role = {new.role} where id = {id}
    returning id, name, role
    """))
}

// The account's last token stops working. A reply with a token is never stored, so a retry gets 409
// `already_done`.
fn replace_token(admin: Admin, edit tx: Tx, id: Int) -> http.Response {
  token = auth.new_token()
  set_token(admin, edit tx, id, token.hash)
  http.json_with_token(201, "token", token)
}

// This is for a member who leaves. What they've recorded stays.
fn end_token(admin: Admin, edit tx: Tx, id: Int) { set_token(admin, edit tx, id, none) }

fn set_token(admin: Admin, edit tx: Tx, id: Int, hash: [u8; 32]?) {
  if id == access.first_admin_id {
    fail error.conflict("Restart the server with a new ADMIN_TOKEN.", code: "token_is_setting")
  }

  accounts = access.accounts_to_manage(admin)
  tx.must_change("update {accounts} set token_hash = {hash} where id = {id}")
}
