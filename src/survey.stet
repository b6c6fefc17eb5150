// Loads the records that count, as the `Survey` that src/strata reasons about.
import sql { Row }
import server/db { Tx }
import ./access
import ./strata/ages { KnownAge, Ma, Survey }
import ./strata/chains { Kind, Link }
import ./strata/search { Graph }

// An observation or a match, by its two beds.
pub data LinkRow is Row { id: Int, lower: Int, upper: Int }

fn LinkRow.link(self, kind: Kind) -> Link { Link { kind, lower: @lower, upper: @upper, id: @id } }

data AgeRow is Row { id: Int, bed_id: Int, oldest_ma: Ma?, youngest_ma: Ma? }

fn AgeRow.known_age(self) -> KnownAge {
  KnownAge { bed: @bed_id, oldest: @oldest_ma, youngest: @youngest_ma, id: @id }
}

// The order is fixed, so that the same records always give the same chains.
pub fn load(edit tx: Tx) -> Survey {
  observations = tx.all<LinkRow>("""
    select id, lower_bed_id as lower, upper_bed_id as upper from {access.observations()} order by id
    """)

  matches = tx.all<LinkRow>("""
    select id, bed_id as lower, other_bed_id as upper from {access.matches()}
    where status = 'accepted' order by id
    """)

  links = observations.map(row => row.link(:beneath)) + matches.map(row => row.link(:same_bed))
  ages = tx.all<AgeRow>(
    "select id, bed_id, oldest_ma, youngest_ma from {access.known_ages()} order by id"
  )
  Survey { graph: Graph(links), ages: ages.map(row => row.known_age()) }
}
