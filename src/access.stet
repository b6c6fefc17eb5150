// Who is calling, and which rows they may reach. Every statement takes its tables from here.

import json { Json }
import keys
import sql { Row }
import server/auth
import server/http
import server/row_ids
import server/tables
import server/verbs

// ## Callers

// In order of rank. Each role may do all that the ones before it may.
pub type Role = collector | geologist | admin
pub Role is Json
pub Role is Row

// Any member of the club. `staff` is set for a geologist or an admin.
pub type Member = http.MaybeStaff<Text>

pub type Geologist = http.Staff<Text>
pub type Admin = verbs.HasRole<Text, 2>
expect Int(Role.admin) == 2

// The first migration adds this account.
const admin_id: Str = "1"

pub fn id_of(member: Member) -> Int { account_id(member.caller.id) }
pub fn id_of_geologist(geologist: Geologist) -> Int { account_id(geologist.id) }

fn account_id(caller_id: Str) -> Int {
  caller_id.to_int() else panic("sign_in gives each caller their account's id")
}

data TokenOwner is Row { id: Int, role: Role }

// The first admin's token is a setting. Every other is stored, as its hash.
pub fn sign_in(request: http.SignInRequest, admin_token: keys.Key) -> auth.SignIn<Text> {
  proof = auth.verify_key("ADMIN_TOKEN", request.bearer(), admin_token) catch e {
    return auth.key_unavailable(e)
  }

  if proof is not none {
    return auth.by_proof_lookup(proof, _ => :found(copy admin_id, Int(Role.admin)))
  }

  auth.by_hash(request.bearer(), hash => {
    owner = Accounts.whole().find_by_token<TokenOwner>("token_hash", hash) else return :unknown
    :found("{owner.id}", Int(owner.role))
  })
}

// ## Tables
// Every member may read all of the club's records.

// A collector may write only the rows that they've added, and a geologist may write anyone's.
fn writable<T: tables.Shared>(member: Member) -> sql.Writable<T, sql.Everyone> {
  if member.staff is not none { return T.rows() }
  T.rows().restrict_to("added_by = {id_of(member)}")
}

pub type Accounts {}
Accounts is tables.Shared { name = "account" }

// This leaves out the hashes of their tokens.
pub data Account is Json, Row { id: Int, name: Text, role: Role }
pub fn accounts() -> sql.Rows<Account> { "select id, name, role from {Accounts.rows()}" }

pub fn accounts_to_manage(_: Admin) -> sql.Writable<Accounts, sql.Everyone> { Accounts.rows() }

pub type Cliffs {}

Cliffs is tables.Shared {
  name = "cliff"
  fixed = ["added_by"]
}

pub Cliffs is row_ids.Table {
  Key = Int
  fn column() -> row_ids.Column { Cliffs.whole().ids_in("id") }
}

pub fn cliffs() -> sql.Rows<Cliffs> { Cliffs.rows().read_only() }

pub fn writable_cliffs(member: Member) -> sql.Writable<Cliffs, sql.Everyone> {
  writable<Cliffs>(member)
}

pub type Beds {}

Beds is tables.Shared {
  name = "bed"
  fixed = ["added_by"]
}

pub Beds is row_ids.Table {
  Key = Int
  fn column() -> row_ids.Column { Beds.whole().ids_in("id") }
}

pub fn beds() -> sql.Rows<Beds> { Beds.rows().read_only() }
pub fn writable_beds(member: Member) -> sql.Writable<Beds, sql.Everyone> { writable<Beds>(member) }

pub type Observations {}

Observations is tables.Shared {
  name = "observation"
  fixed = ["added_by"]
}

pub Observations is row_ids.Table {
  Key = Int
  fn column() -> row_ids.Column { Observations.whole().ids_in("id") }
}

pub fn observations() -> sql.Rows<Observations> { Observations.rows().read_only() }

pub fn writable_observations(member: Member) -> sql.Writable<Observations, sql.Everyone> {
  writable<Observations>(member)
}

pub type Matches {}

Matches is tables.Shared {
  name = "bed_match"
  fixed = ["added_by"]
}

pub Matches is row_ids.Table {
  Key = Int
  fn column() -> row_ids.Column { Matches.whole().ids_in("id") }
}

pub fn matches() -> sql.Rows<Matches> { Matches.rows().read_only() }

// A collector can't decide a match, or remove one that has been decided.
pub fn writable_matches(member: Member) -> sql.Writable<Matches, sql.Everyone> {
  rows = writable<Matches>(member)
  if member.staff is none { rows.restrict_to("status = 'proposed'") } else { rows }
}

pub fn matches_to_decide(_: Geologist) -> sql.Writable<Matches, sql.Everyone> { Matches.rows() }

pub type KnownAges {}

KnownAges is tables.Shared {
  name = "known_age"
  fixed = ["added_by"]
}

pub KnownAges is row_ids.Table {
  Key = Int
  fn column() -> row_ids.Column { KnownAges.whole().ids_in("id") }
}

pub fn known_ages() -> sql.Rows<KnownAges> { KnownAges.rows().read_only() }

pub fn writable_known_ages(_: Geologist) -> sql.Writable<KnownAges, sql.Everyone> {
  KnownAges.rows()
}

pub type Finds {}

Finds is tables.Shared {
  name = "find"
  fixed = ["added_by"]
}

pub Finds is row_ids.Table {
  Key = Int
  fn column() -> row_ids.Column { Finds.whole().ids_in("id") }
}

pub fn finds() -> sql.Rows<Finds> { Finds.rows().read_only() }

pub fn writable_finds(member: Member) -> sql.Writable<Finds, sql.Everyone> {
  writable<Finds>(member)
}

// The beds that each find may have come from.
pub type Candidates {}
Candidates is tables.Shared { name = "candidate" }

pub fn candidates() -> sql.Rows<Candidates> { Candidates.rows().read_only() }

pub fn writable_candidates(member: Member) -> sql.Writable<Candidates, sql.Everyone> {
  Candidates.rows().restrict_to(
    "exists (select 1 from {writable_finds(member)} where find.id = candidate.find_id)"
  )
}
