// Shows chains and conflicts to people, with the names of their beds, cliffs and observers.
import json { Json }
import sql { Row }
import server/db { Tx }
import ./access
import ./strata/chains { Kind, Link }
import ./strata/conflicts { Conflict }

pub data NamedBed is Json, Row { id: Int, name: Text, cliff_id: Int, cliff: Text }

// Returns those of the beds that exist.
pub fn name_beds(edit tx: Tx, ids: [Int]) -> Map<Int, NamedBed> {
  beds = tx.all<NamedBed>("""
    select bed.id, bed.name, bed.cliff_id, cliff.name as cliff
    from {access.beds()} join {access.cliffs()} on cliff.id = bed.cliff_id
    where bed.id = any({ids})
    """)

  Map.of(beds, bed => (bed.id, bed))
}

// `recorded_by` made the observation or proposed the match. An observation that's being refused has
// neither that nor an id, since it was never saved.
pub data Step { kind: Literal, id: Int?, lower: NamedBed, upper: NamedBed, recorded_by: Text? }
pub Step is Json { writes_null = true }

data Recorder is Row { id: Int, name: Text }

// Returns who recorded each of a chain's links of one kind, by the link's id.
fn name_recorders(edit tx: Tx, chain: [Link], kind: Kind) -> Map<Int, Text> {
  ids = chain.filter(link => link.kind == kind).filter_map(link => link.id)
  recorders = match kind {
    :beneath => tx.all<Recorder>("""
      select observation.id, account.name from {access.observations()}
      join {access.accounts()} account on account.id = observation.added_by
      where observation.id = any({ids})
      """)
    :same_bed => tx.all<Recorder>("""
      select bed_match.id, account.name from {access.matches()}
      join {access.accounts()} account on account.id = bed_match.added_by
      where bed_match.id = any({ids})
      """)
  }

  Map.of(recorders, recorder => (recorder.id, recorder.name))
}

pub fn show_chain(edit tx: Tx, chain: [Link]) -> List<Step> {
  beds = name_beds(edit tx, chain.map(link => link.lower) + chain.map(link => link.upper))
  observers = name_recorders(edit tx, chain, :beneath)
  proposers = name_recorders(edit tx, chain, :same_bed)
  chain.map(link => Step {
    kind: if link.kind == :beneath { "observation" } else { "match" },
    id: link.id,
    lower: beds[link.lower],
    upper: beds[link.upper],
    recorded_by: link.id.map(id => if link.kind == :beneath {
      observers[id]
    } else {
      proposers[id]
    }),
  })
}

// The chain ends at the bed where it starts.
pub data Loop { chain: List<Step> }

pub type ShownConflict = beneath_itself(Loop)
pub ShownConflict is Json { tag = :member("kind") }

pub fn show_conflict(edit tx: Tx, conflict: Conflict) -> ShownConflict {
  match conflict {
    :beneath_itself(_, chain) => :beneath_itself(Loop { chain: show_chain(edit tx, chain) })
    :ages_reversed(_, _, _) => panic("no ages are stored")
  }
}
