// Shows chains and conflicts to people, with the names of their beds, cliffs and observers.
import json { Json }
import sql { Row }
import server/db { Tx }
import ./access
import ./strata/ages { KnownAge, Limit, Ma }
import ./strata/chains { Kind, Link }
import ./strata/conflicts { Conflict }

// A bed that a refused log would have added has no id.
pub data NamedBed is Row { id: Int?, name: Text, cliff_id: Int, cliff: Text }
pub NamedBed is Json { writes_null = true }

pub fn name_beds(edit tx: Tx, ids: [Int]) -> Map<Int, NamedBed> {
  beds = tx.all<NamedBed>("""
    select bed.id, bed.name, bed.cliff_id, cliff.name as cliff
    from {access.beds()} join {access.cliffs()} on cliff.id = bed.cliff_id
    where bed.id = any({ids})
    """)

  Map.of(beds, bed => (bed.id else panic("a saved bed has an id"), bed))
}

// `recorded_by` made the observation or proposed the match. An observation that's being refused has
// neither that nor an id, since it was never saved. Nor has a refused merge, which shows as a
// match.
pub data Step { kind: Literal, id: Int?, lower: NamedBed, upper: NamedBed, recorded_by: Text? }
pub Step is Json { writes_null = true }

data Recorder is Row { id: Int, name: Text }

// Returns who recorded each of a chain's links of one kind, by the link's id.
fn name_recorders(edit tx: Tx, chain: [Link], kind: Kind) -> Map<Int, Text> {
  ids = chain.filter(link => link.kind == kind).filter_map(link => link.id)
  recorders = match kind {
    :beneath => tx.all<Recorder>("""
      select observation.id, account.name from {access.observations()}
      join {access.accounts()} account on account.id = observation.added_by
      where observation.id = any({ids})
      """)
    :same_bed => tx.all<Recorder>("""
      select bed_match.id, account.name from {access.matches()}
      join {access.accounts()} account on account.id = bed_match.added_by
      where bed_match.id = any({ids})
      """)
  }

  Map.of(recorders, recorder => (recorder.id, recorder.name))
}

pub fn show_chain(edit tx: Tx, chain: [Link]) -> List<Step> {
  beds = name_beds(edit tx, chain.map(link => link.lower) + chain.map(link => link.upper))
  observers = name_recorders(edit tx, chain, :beneath)
  proposers = name_recorders(edit tx, chain, :same_bed)
  chain.map(link => Step {
    kind: if link.kind == :beneath { "observation" } else { "match" },
    id: link.id,
    lower: beds[link.lower],
    upper: beds[link.upper],
    recorded_by: link.id.map(id => if link.kind == :beneath {
      observers[id]
    } else {
      proposers[id]
    }),
  })
}

pub fn show_bed(edit tx: Tx, id: Int) -> NamedBed { name_beds(edit tx, [id])[id] }

// An age that's being refused has no id, source or recorder.
pub data ShownAge {
  id: Int?,
  bed: NamedBed,
  oldest_ma: Ma?,
  youngest_ma: Ma?,
  source: Text?,
  recorded_by: Text?,
}

pub ShownAge is Json { writes_null = true }

data Citation is Row { id: Int, source: Text, name: Text }

pub fn show_ages(edit tx: Tx, ages: [KnownAge]) -> List<ShownAge> {
  rows = tx.all<Citation>("""
    select known_age.id, known_age.source, account.name from {access.known_ages()}
    join {access.accounts()} account on account.id = known_age.added_by
    where known_age.id = any({ages.filter_map(age => age.id)})
    """)

  citations = Map.of(rows, row => (row.id, row))
  beds = name_beds(edit tx, ages.map(age => age.bed))
  ages.map(age => ShownAge {
    id: age.id,
    bed: beds[age.bed],
    oldest_ma: age.oldest,
    youngest_ma: age.youngest,
    source: age.id.map(id => citations[id].source),
    recorded_by: age.id.map(id => citations[id].name),
  })
}

fn show_age(edit tx: Tx, age: KnownAge) -> ShownAge { show_ages(edit tx, [age])[0] }

// The chain joins `bed` and the bed of `known_age`, whose figure `ma` is.
pub data ShownLimit is Json { ma: Ma, bed: NamedBed, known_age: ShownAge, chain: List<Step> }

pub fn show_limit(edit tx: Tx, limit: Limit) -> ShownLimit {
  ShownLimit {
    ma: limit.ma,
    bed: show_bed(edit tx, limit.bed),
    known_age: show_age(edit tx, limit.source),
    chain: show_chain(edit tx, limit.chain),
  }
}

// The chain ends at the bed where it starts.
pub data Loop { chain: List<Step> }

// The lower bed is dated younger than the upper one, though the chain leads up from it.
pub data Reversal { lower: ShownAge, upper: ShownAge, chain: List<Step> }

pub type ShownConflict = beneath_itself(Loop) | ages_reversed(Reversal)
pub ShownConflict is Json { tag = :member("kind") }

pub fn show_conflict(edit tx: Tx, conflict: Conflict) -> ShownConflict {
  match conflict {
    :beneath_itself(_, chain) => :beneath_itself(Loop { chain: show_chain(edit tx, chain) })
    :ages_reversed(lower, upper, chain) => :ages_reversed(Reversal {
      lower: show_age(edit tx, lower),
      upper: show_age(edit tx, upper),
      chain: show_chain(edit tx, chain),
    })
  }
}

// Takes out the ids of beds that are about to be rolled back. Only a chain can have those, since
// they have no ages.
pub fn ShownConflict.without_ids_of(take self, unsaved: [Int]) -> ShownConflict {
  match edit self {
    :beneath_itself(found) => hide_ids(edit found.chain, unsaved)
    :ages_reversed(found) => hide_ids(edit found.chain, unsaved)
  }

  self
}

fn hide_ids(edit chain: List<Step>, unsaved: [Int]) {
  for edit step in chain {
    if step.lower.id is some(id) and unsaved.has(id) { step.lower.id = none }
    if step.upper.id is some(id) and unsaved.has(id) { step.upper.id = none }
  }
}
