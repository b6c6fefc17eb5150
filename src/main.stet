// Cliff Bed Ages: brackets a fossil's age from collectors' observations of rock layers. NOTES.md
// lists the rules that must always hold. Any number of copies can share the database.

import cores
import keys
import settings
import system
import server/config
import server/db { Db }
import server/http
import ./access
import ./accounts
import ./brackets
import ./cliffs
import ./commit_check
import ./comparisons
import ./contradictions
import ./database
import ./errors
import ./finds
import ./known_ages
import ./logs
import ./matches
import ./merges
import ./observations
import ./quotas { WriteLimit }
import ./sections
import ./strata/conflicts { Fact }

// No route saves a fact that counts unless that same fact has just passed its check, in the same
// transaction. strata/theorems/changes proves that such writes never bring a contradiction.
claim before observations.save(_, _, _, link, _) inside db.change {
  link.kind == :beneath
    and ((last contradictions.refuse_contradiction(_, fact) returned _ and fact == :link(link))
      or (last contradictions.refuse_contradictory_log(_, pairs, _) returned _
        and pairs.has(link)
        and not contradictions.refuse_contradiction called))
}

claim before known_ages.save(_, _, age, _) inside db.change {
  last contradictions.refuse_contradiction(_, fact) returned _ and fact == :age(age)
}

claim before matches.decide(_, _, id, status) inside db.change {
  status == :rejected
    or (last contradictions.refuse_contradiction(_, fact) returned _
      and any matches.load_fact(_, loaded_id) returned loaded {
        loaded_id == id and loaded == fact
      })
}

// Nor does any move records to another bed, unless it has just passed the check that the two beds
// can be the same bed.
spec fn says_same_bed(fact: Fact, from: Int, into: Int) -> Bool {
  fact is :link(link) and link.kind == :same_bed and link.lower == from and link.upper == into
}

claim before observations.move(_, _, from, into) inside db.change {
  last contradictions.refuse_contradiction(_, fact) returned _ and says_same_bed(fact, from, into)
}

claim before matches.move(_, _, from, into) inside db.change {
  last contradictions.refuse_contradiction(_, fact) returned _ and says_same_bed(fact, from, into)
}

claim before known_ages.move(_, _, from, into) inside db.change {
  last contradictions.refuse_contradiction(_, fact) returned _ and says_same_bed(fact, from, into)
}

// The only other writes to those tables remove a record or propose a match.
claim never uses access.writable_observations except [
  observations.save,
  observations.move,
  observations.remove_observation,
]

claim never uses access.writable_known_ages except [
  known_ages.save,
  known_ages.move,
  known_ages.remove_age,
]

claim never uses access.writable_matches except [
  matches.propose,
  matches.move,
  matches.remove_match,
]

claim never uses access.matches_to_decide except [matches.decide]

claim never uses commit_check.mark_checked except [contradictions.refuse_contradiction]
claim never uses commit_check.mark_log_checked except [contradictions.refuse_contradictory_log]

fn add_routes(edit router: http.Router<access.Bearer>) {
  accounts.add_routes(edit router)
  cliffs.add_routes(edit router)
  finds.add_routes(edit router)

  // These search all of the club's records, which can pass the usual limit when its quotas are
  // full.
  router.with(http.Options { cpu: 5s }, group => {
    observations.add_routes(edit group)
    logs.add_routes(edit group)
    matches.add_routes(edit group)
    known_ages.add_routes(edit group)
    merges.add_routes(edit group)
    brackets.add_routes(edit group)
    comparisons.add_routes(edit group)
  })

  // A section isn't paged. At its largest it's about 270 MB of JSON, with a long source for every
  // bed.
  router.with(http.Options { cpu: 10s, memory: 1 << 30 }, group => sections.add_routes(edit group))

  router.health("/healthz", () => true)
}

// HOSTS lists the names that the server answers to, and DATABASE_URL names the database.
fn main() {
  system.private_file_modes()  // so that this machine's other users can't read what it saves
  host = settings.host("HOST") else "127.0.0.1"
  port = settings.port("PORT") else 8080
  admin_token = Keys.get("ADMIN_TOKEN") else fail config.invalid("ADMIN_TOKEN", "it isn't set")
  if not keys.has_min_size(admin_token, 16) {
    fail config.invalid("ADMIN_TOKEN", "it's under 16 bytes, so it could be guessed")
  }

  write_limit = WriteLimit {
    per_day: settings.int("WRITES_PER_DAY", 1, 1_000_000_000) else quotas.default_writes_per_day,
  }

  http_config = http.Config { max_body: 65_536 }

  // Check the settings first, since a migration can't be undone.
  http_config.validate(host)

  // Transactions behave as if they ran one at a time, across all copies of the server. So what a
  // handler has checked is still true when it commits.
  var opened = db.open_from_settings(db.all_serializable())

  // A transaction sits idle while its search waits for a core, which takes more than the usual 3 s
  // when many members ask at once.
  opened.idle_transaction_timeout = 30s
  opened.migrate<database.Migrations>()

  // Up to four cores serve requests. They share what's created above, and the database's
  // connections. Each has its own copy of anything that's created inside this call.
  cores.each(config.core_count(port), _ => {
    with Db = opened, settings.Given = settings.give(write_limit) {
      http.serve(
        host,
        port,
        http_config,
        request => access.sign_in(request, admin_token),
        errors.render,
        add_routes,
      )
    }
  })
}
