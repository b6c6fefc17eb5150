// The database's own check for contradictions, at each commit.
import json
import server/db { Tx }
import ./strata/chains { Link }
import ./strata/conflicts { Fact }

// Tells the database's check at the commit which row it needn't search from again. If the fact is
// that two beds are the same, that goes for each row that's moved from the first to the second too.
pub fn mark_checked(edit tx: Tx, fact: Fact) {
  columns = match fact {
    :link(Link { kind: :beneath, lower, upper, .. }) =>
      json.object().put("lower_bed_id", lower).put("upper_bed_id", upper)
    :link(Link { kind: :same_bed, lower, upper, .. }) =>
      json.object().put("bed_id", lower).put("other_bed_id", upper)
    :age(age) => json.object()
      .put("bed_id", age.bed)
      .put("oldest_ma", age.oldest)
      .put("youngest_ma", age.youngest)
  }

  tx.execute("select set_config('survey.checked', {columns.finish()}, true)")
}

pub fn mark_log_checked(edit tx: Tx, pairs: [Link]) {
  marks = pairs.map(pair => "{pair.lower}<{pair.upper}")
  tx.execute("select set_config('survey.checked_log', {json.encode(marks)}, true)")
}
