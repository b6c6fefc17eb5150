// Who is calling, and which rows they may reach. Every statement takes its tables from here.

import json { Json }
import keys
import sql { Row }
import server/auth
import server/http
import server/tables
import server/verbs

// ## Callers

// In order of rank. Each role may do all that the ones before it may.
pub type Role = collector | geologist | admin
pub Role is Json
pub Role is Row

pub type Admin = verbs.HasRole<Text, 2>
expect Int(Role.admin) == 2

// The first migration adds this account.
const admin_id: Str = "1"

// The first admin's token is a setting.
pub fn sign_in(request: http.SignInRequest, admin_token: keys.Key) -> auth.SignIn<Text> {
  proof = auth.verify_key("ADMIN_TOKEN", request.bearer(), admin_token) catch e {
    return auth.key_unavailable(e)
  }

  auth.by_proof_lookup(proof, _ => :found(copy admin_id, Int(Role.admin)))
}

// ## Tables

pub type Accounts {}
Accounts is tables.Shared { name = "account" }

pub fn accounts_to_manage(_: Admin) -> sql.Writable<Accounts, sql.Everyone> { Accounts.rows() }
