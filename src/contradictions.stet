// Refuses a write that contradicts the records that count.
import error
import json
import server/db { Tx }
import ./commit_check
import ./evidence { ShownConflict }
import ./strata/chains { Link }
import ./strata/conflicts { Fact }
import ./strata/log_conflicts
import ./survey

pub fn conflict_with(edit tx: Tx, new: Fact) -> ShownConflict? {
  evidence.show_conflict(edit tx, try conflicts.conflict_with(survey.load(edit tx), new))
}

// Call this before saving an observation or an age, accepting a match or merging beds, in the same
// transaction. Those are serializable, so two facts that are each fine alone can't both get in.
pub fn refuse_contradiction(edit tx: Tx, new: Fact) {
  claim if succeeds {
    last survey.load returned records and conflicts.conflict_with(records, new) is none
  }

  claim before commit_check.mark_checked(_, fact) {
    last survey.load returned records and conflicts.conflict_with(records, fact) is none
  }

  // A refusal shows the conflict that was found in those records.
  claim before contradiction(shown) {
    last survey.load returned records
      and last evidence.show_conflict(_, found) returned named
      and conflicts.conflict_with(records, new) == found
      and named == shown
  }

  if conflict_with(edit tx, new) is some(conflict) { fail contradiction(conflict) }
  commit_check.mark_checked(edit tx, new)
}

// The same for the pairs of a log, each after those before it. `new_beds` are the ones that the log
// has added.
pub fn refuse_contradictory_log(edit tx: Tx, pairs: [Link], new_beds: [Int]) {
  proved require every pair in pairs { pair.kind == :beneath }
  claim if succeeds {
    last survey.load returned records and log_conflicts.first_refusal(records, pairs) is none
  }

  claim before commit_check.mark_log_checked(_, marked) {
    last survey.load returned records and log_conflicts.first_refusal(records, marked) is none
  }

  // A refusal gives the pair that was refused in those records, and shows its conflict.
  claim before contradiction_at(position, shown) {
    last survey.load returned records
      and last evidence.show_conflict(_, found) returned named
      and log_conflicts.first_refusal(records, pairs) is some(refusal)
      and position == refusal.at + 1
      and refusal.conflict == found
      and shown == named.without_ids_of(new_beds)
  }

  if log_conflicts.first_refusal(survey.load(edit tx), pairs) is some(refusal) {
    shown = evidence.show_conflict(edit tx, refusal.conflict).without_ids_of(new_beds)
    fail contradiction_at(refusal.at + 1, shown)
  }

  commit_check.mark_log_checked(edit tx, pairs)
}

fn contradiction(conflict: ShownConflict) -> error.Error {
  refusal = error.conflict("That contradicts what has been recorded.", code: "contradiction")
  error.with_attachment(refusal, "conflict", json.encode(conflict).into_bytes())
}

fn contradiction_at(position: Int, conflict: ShownConflict) -> error.Error {
  error.with_attachment(contradiction(conflict), "position", json.encode(position).into_bytes())
}
