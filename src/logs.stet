// A log records several beds at one cliff, from the bottom up, in one write.
import error
import json { Json }
import server/db { Tx }
import server/http { Created }
import server/row_ids { Id }
import server/verbs { Verbs }
import ./access { Beds, Member, Observations }
import ./cliffs
import ./contradictions
import ./names { Name }
import ./notes { Note }
import ./observations
import ./quotas
import ./strata/chains { Link }
import ./survey { LinkRow }

pub fn add_routes(edit router: http.Router<access.Bearer>) {
  router.change("POST /cliffs/:id/log", add_log)
}

type Names = List<Name> where 2 <= it.size <= quotas.beds_of_one_log
data NewLog is Json { beds: Names, note: Note = "" }

data Logged is Json {
  bed_ids: List<Id<Beds>>,
  new_bed_ids: List<Id<Beds>>,
  observation_ids: List<Id<Observations>>,
}

// New beds are saved before the check, so that a conflict can name them. A refusal rolls them back.
fn add_log(member: Member, edit tx: Tx, id: Int, new: NewLog) -> Created<Logged> {
  cliffs.check_cliff_exists(edit tx, id)

  // Each name and each foreign key needs a lookup. The planner would scan a table that it believes
  // to be small for those, and keep that plan as logs make the table large.
  tx.execute("set local enable_seqscan = off")

  // Logs at one cliff take turns. Two that add the same names in different orders would deadlock.
  access.lock_cliff(edit tx, id)
  (beds, new_beds) = find_or_add_beds(member, edit tx, id, new.beds)
  pairs = pairs_of(member, edit tx, beds)
  quotas.check_room(member, edit tx, :observations, adding: pairs.count(pair => pair.id is none))

  contradictions.refuse_contradictory_log(edit tx, pairs, new_beds)
  var observation_ids = List<Id<Observations>>()
  for pair in pairs {
    observation_ids.push(
      if pair.id is some(saved) {
        Id(saved)
      } else {
        observations.save(member, edit tx, id, pair, new.note).id
      }
    )
  }

  Created(Logged {
    bed_ids: beds.map(bed => Id<Beds>(bed)),
    new_bed_ids: new_beds.map(bed => Id<Beds>(bed)),
    observation_ids,
  })
}

// Returns the id of each name's bed, and the ids of those that are new.
fn find_or_add_beds(
  member: Member,
  edit tx: Tx,
  cliff_id: Int,
  wanted: [Name],
) -> (List<Int>, List<Int>) {
  saved = find_beds(edit tx, cliff_id, wanted)
  quotas.check_room(member, edit tx, :beds, adding: saved.count(bed => bed is none))

  var beds = List<Int>(), new_beds = List<Int>()
  for at, name in wanted {
    bed = saved[at] else cliffs.save_bed(member, edit tx, cliff_id, name).id.value
    beds.push(bed)
    if saved[at] is none { new_beds.push(bed) }
  }

  (beds, new_beds)
}

// Returns the bed that has each name, if any does.
fn find_beds(edit tx: Tx, cliff_id: Int, wanted: [Name]) -> List<Int?> {
  lookups = names.look_up(edit tx, wanted, cliffs.beds_at(cliff_id))
  if Set.of(lookups.map(lookup => lookup.key)).size < wanted.size {
    fail error.bad_request("A log can't name a bed twice.")
  }

  if lookups.any(lookup => lookup.ids.size > 1) {
    fail error.conflict("A name fits several beds at that cliff.", code: "ambiguous_name")
  }

  lookups.map(lookup => lookup.ids.first())
}

// Returns a link for each neighbouring pair, which has an id if this member has recorded it
// already.
fn pairs_of(member: Member, edit tx: Tx, beds: [Int]) -> List<Link> {
  claim if succeeds {
    every pair in result { pair.kind == :beneath }
  }

  (lowers, uppers) = (beds[..beds.size - 1], beds[1..])
  recorded = tx.all<LinkRow>("""
    select id, lower_bed_id as lower, upper_bed_id as upper from {access.observations()}
    where added_by = {member.id} and (lower_bed_id, upper_bed_id) in (
      select * from unnest({lowers}::bigint[], {uppers}::bigint[]))
    """)

  ids = Map.of(recorded, row => ((row.lower, row.upper), row.id))
  List.filled_by(lowers.size, at => {
    (lower, upper) = (lowers[at], uppers[at])
    Link { kind: :beneath, lower, upper, id: ids.get((lower, upper)) }
  })
}
