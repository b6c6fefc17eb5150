// How much the club may store. An answer may have to search all of its beds, links and ages, so
// these also bound the work that a request can ask for.
import error
import server/rate

pub const cliffs = 10_000
pub const beds = 10_000
pub const observations = 30_000
pub const matches = 10_000
pub const known_ages = 10_000
pub const finds_of_one_member = 50_000
pub const candidates_of_one_find = 100
pub const beds_of_one_log = 200

// Fails unless there's room for `adding` more. `stored` is what a `select count(*)` returned.
pub fn check_room(stored: Int?, quota: Int, adding: Size = 1) {
  count = stored else panic("a count always has a row")
  if adding > 0 and count + adding > quota {
    fail error.conflict("There's no room for more of these.", code: "over_quota")
  }
}

// A write's reply may be kept for a day, for retries. The quotas above don't count those, so each
// member's writes are limited too.
pub data WriteLimit { per_day: Int }

pub const default_writes_per_day = 200_000

// Fails with 429 once the account has used up its writes.
pub fn WriteLimit.spend(self, account: Str) {
  rate.enforce(rate.Rate { name: "writes", n: @per_day, per: 24h }, account)
}
