// How much the club may store. An answer may have to search all of its beds, links and ages, so
// these also bound the work that a request can ask for.
import error
import sql
import server/db { Tx }
import server/rate
import ./access { Member }

// Each member has their own quota of finds, and the others are the whole club's.
pub table Quota | most: Int {
  cliffs        | 10_000
  beds          | 10_000
  observations  | 30_000
  matches       | 10_000
  known_ages    | 10_000
  finds         | 50_000
}

pub const candidates_of_one_find = 100
pub const beds_of_one_log = 200

// Fails unless there's room for this member to add so many more.
pub fn check_room(member: Member, edit tx: Tx, quota: Quota, adding: Size = 1) {
  stored = match quota {
    :cliffs => count(edit tx, access.cliffs())
    :beds => count(edit tx, access.beds())
    :observations => count(edit tx, access.observations())
    :matches => count(edit tx, access.matches())
    :known_ages => count(edit tx, access.known_ages())
    :finds => count(edit tx, access.finds().where("added_by = {member.id}"))
  }

  if adding > 0 and stored + adding > quota.most {
    fail error.conflict("There's no room for more of these.", code: "over_quota")
  }
}

fn count<T: sql.Named>(edit tx: Tx, rows: sql.Rows<T>) -> Int {
  tx.one<Int>("select count(*) from {rows}") else panic("a count always has a row")
}

// A write's reply may be kept for a day, for retries. The quotas above don't count those, so each
// member's writes are limited too.
pub data WriteLimit { per_day: Int }

pub const default_writes_per_day = 200_000

// Fails with 429 once the account has used up its writes.
pub fn WriteLimit.spend(self, account: Str) {
  rate.enforce(rate.Rate { name: "writes", n: @per_day, per: 24h }, account)
}
