// Who is calling, and which rows they may reach. Every statement takes its tables from here.

import error
import json { Json }
import keys
import settings
import sql { Row }
import server/auth
import server/db { Tx }
import server/http { SignedIn }
import server/row_ids { Id }
import server/tables
import server/verbs
import ./quotas { WriteLimit }

// ## Callers

// In order of rank. Each role may do all that the ones before it may.
pub type Role = collector | geologist | admin
pub Role is Json
pub Role is Row

// The first migration adds this account, which is always an admin.
pub const first_admin_id = 1

// Whose token a request had when it arrived. There's no hash for ADMIN_TOKEN.
pub type Bearer { account_id: Int, token_hash: [u8; 32]? }

fn Bearer.account(self) -> Text { "{@account_id}" }

data TokenOwner is Row { id: Int, role: Role }

// The first admin's token is a setting. Every other is stored, as its hash.
pub fn sign_in(request: http.SignInRequest, admin_token: keys.Key) -> auth.SignIn<Bearer> {
  proof = auth.verify_key("ADMIN_TOKEN", request.bearer(), admin_token) catch e {
    return auth.key_unavailable(e)
  }

  if proof is not none {
    first_admin = Bearer { account_id: first_admin_id, token_hash: none }
    return auth.by_proof_lookup_with_id(
      proof,
      _ => :found(first_admin, Int(Role.admin)),
      Bearer.account,
    )
  }

  auth.by_hash_with_id(request.bearer(), hash => {
    owner = Accounts.whole().find_by_token<TokenOwner>("token_hash", hash) else return :unknown
    :found(Bearer { account_id: owner.id, token_hash: hash }, Int(owner.role))
  }, Bearer.account)
}

// Returns the role that the caller has now, or fails if their token has been ended or replaced.
// Either may have changed since `sign_in`, and a caller can stretch that time out with a slow body.
fn Bearer.current_role(self, edit tx: Tx) -> Role {
  hash = @token_hash else return :admin
  tx.one<Role>("select role from {Accounts.rows()} where token_hash = {hash}")
    else fail error.new(401, "That token has been ended.")
}

// A member whose token is good, and whose role is at least `least`, in the handler's transaction.
pub check Ranked<least> { pub readonly id: Int, role: Role }

fn Ranked.is_geologist(self) -> Bool { Int(@role) >= Int(Role.geologist) }

pub Ranked<least> is verbs.Caller<Bearer> {
  checks = ["current_token", "current_role"]
  role = least

  fn enter(by: SignedIn<Bearer>, request: http.Request) {
    if request.method is "GET" | "HEAD" { return }
    settings.Given<WriteLimit>.get().spend(by.id.account())
  }

  fn admit(take by: SignedIn<Bearer>, _given: (), edit tx: Tx) -> Ranked<least> {
    // Every power comes from the role that was just read, whatever role the request arrived with.
    claim if succeeds {
      last Bearer.current_role(by.id, _) returned current
        and Int(current) >= least
        and result.is_geologist() == (current != :collector)
    }

    role = by.id.current_role(edit tx)
    if Int(role) < least { fail error.forbidden() }
    Ranked { id: by.id.account_id, role }
  }

  // A retry is refused if this has fallen since its write was saved.
  fn rank(self) -> Int { Int(@role) }
}

pub type Member = Ranked<0>
pub type Geologist = Ranked<1>
pub type Admin = Ranked<2>
expect Role.all == [:collector, :geologist, :admin]

// It's the same caller, with the same role.
pub fn Ranked.as_member(self) -> Member { Ranked { id: @id, role: @role } }

// ## Tables
// Every member may read all of the club's records.

// A collector may write only the rows that they've added, and a geologist may write anyone's.
fn writable<T: tables.Shared>(member: Member) -> sql.Writable<T, sql.Everyone> {
  if member.is_geologist() { return T.rows() }
  T.rows().restrict_to("added_by = {member.id}")
}

pub type Accounts {}
Accounts is tables.Shared { name = "account" }

pub Accounts is row_ids.Table {
  Key = Int
  fn column() -> row_ids.Column { Accounts.whole().ids_in("id") }
}

// This leaves out the hashes of their tokens.
pub data Account is Json, Row { id: Id<Accounts>, name: Text, role: Role }
pub fn accounts() -> sql.Rows<Account> { "select id, name, role from {Accounts.rows()}" }

pub fn accounts_to_manage(_: Admin) -> sql.Writable<Accounts, sql.Everyone> { Accounts.rows() }

pub type Cliffs {}

Cliffs is tables.Shared {
  name = "cliff"
  fixed = ["added_by"]
}

pub Cliffs is row_ids.Table {
  Key = Int
  fn column() -> row_ids.Column { Cliffs.whole().ids_in("id") }
}

pub fn cliffs() -> sql.Rows<Cliffs> { Cliffs.rows().read_only() }

pub fn writable_cliffs(member: Member) -> sql.Writable<Cliffs, sql.Everyone> {
  writable<Cliffs>(member)
}

// Waits for any other transaction that has locked the cliff. It doesn't hold up those that only add
// a bed there.
pub fn lock_cliff(edit tx: Tx, id: Int) {
  tx.execute("select id from {Cliffs.rows()} where id = {id} for no key update")
}

pub type Beds {}

Beds is tables.Shared {
  name = "bed"
  fixed = ["added_by"]
}

pub Beds is row_ids.Table {
  Key = Int
  fn column() -> row_ids.Column { Beds.whole().ids_in("id") }
}

pub fn beds() -> sql.Rows<Beds> { Beds.rows().read_only() }
pub fn writable_beds(member: Member) -> sql.Writable<Beds, sql.Everyone> { writable<Beds>(member) }

pub type Observations {}

Observations is tables.Shared {
  name = "observation"
  fixed = ["added_by"]
}

pub Observations is row_ids.Table {
  Key = Int
  fn column() -> row_ids.Column { Observations.whole().ids_in("id") }
}

pub fn observations() -> sql.Rows<Observations> { Observations.rows().read_only() }

pub fn writable_observations(member: Member) -> sql.Writable<Observations, sql.Everyone> {
  writable<Observations>(member)
}

pub type Matches {}

Matches is tables.Shared {
  name = "bed_match"
  fixed = ["added_by"]
}

pub Matches is row_ids.Table {
  Key = Int
  fn column() -> row_ids.Column { Matches.whole().ids_in("id") }
}

pub fn matches() -> sql.Rows<Matches> { Matches.rows().read_only() }

// A collector can't decide a match, or remove one that has been decided.
pub fn writable_matches(member: Member) -> sql.Writable<Matches, sql.Everyone> {
  rows = writable<Matches>(member)
  if member.is_geologist() { rows } else { rows.restrict_to("status = 'proposed'") }
}

pub fn matches_to_decide(_: Geologist) -> sql.Writable<Matches, sql.Everyone> { Matches.rows() }

pub type KnownAges {}

KnownAges is tables.Shared {
  name = "known_age"
  fixed = ["added_by"]
}

pub KnownAges is row_ids.Table {
  Key = Int
  fn column() -> row_ids.Column { KnownAges.whole().ids_in("id") }
}

pub fn known_ages() -> sql.Rows<KnownAges> { KnownAges.rows().read_only() }

pub fn writable_known_ages(_: Geologist) -> sql.Writable<KnownAges, sql.Everyone> {
  KnownAges.rows()
}

pub type Finds {}

Finds is tables.Shared {
  name = "find"
  fixed = ["added_by"]
}

pub Finds is row_ids.Table {
  Key = Int
  fn column() -> row_ids.Column { Finds.whole().ids_in("id") }
}

pub fn finds() -> sql.Rows<Finds> { Finds.rows().read_only() }

pub fn writable_finds(member: Member) -> sql.Writable<Finds, sql.Everyone> {
  writable<Finds>(member)
}

// The beds that each find may have come from.
pub type Candidates {}
Candidates is tables.Shared { name = "candidate" }

pub fn candidates() -> sql.Rows<Candidates> { Candidates.rows().read_only() }

pub fn writable_candidates(member: Member) -> sql.Writable<Candidates, sql.Everyone> {
  Candidates.rows().restrict_to(
    "exists (select 1 from {writable_finds(member)} where find.id = candidate.find_id)"
  )
}

pub fn candidates_to_move(_: Geologist) -> sql.Writable<Candidates, sql.Everyone> {
  Candidates.rows()
}
