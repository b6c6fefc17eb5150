// Who is calling, and which rows they may reach. Every statement takes its tables from here.

import json { Json }
import keys
import sql { Row }
import server/auth
import server/http
import server/tables
import server/verbs

// ## Callers

// In order of rank. Each role may do all that the ones before it may.
pub type Role = collector | geologist | admin
pub Role is Json
pub Role is Row

pub type Admin = verbs.HasRole<Text, 2>
expect Int(Role.admin) == 2

// The first migration adds this account.
const admin_id: Str = "1"

data TokenOwner is Row { id: Int, role: Role }

// The first admin's token is a setting. Every other is stored, as its hash.
pub fn sign_in(request: http.SignInRequest, admin_token: keys.Key) -> auth.SignIn<Text> {
  proof = auth.verify_key("ADMIN_TOKEN", request.bearer(), admin_token) catch e {
    return auth.key_unavailable(e)
  }

  if proof is not none {
    return auth.by_proof_lookup(proof, _ => :found(copy admin_id, Int(Role.admin)))
  }

  auth.by_hash(request.bearer(), hash => {
    owner = Accounts.whole().find_by_token<TokenOwner>("token_hash", hash) else return :unknown
    :found("{owner.id}", Int(owner.role))
  })
}

// ## Tables

pub type Accounts {}
Accounts is tables.Shared { name = "account" }

pub fn accounts_to_manage(_: Admin) -> sql.Writable<Accounts, sql.Everyone> { Accounts.rows() }
