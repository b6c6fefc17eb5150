// Short ways to write records in tests.
import ./ages { KnownAge, Ma, Survey }
import ./chains { Link }
import ./search { Graph }

pub fn beneath(lower: Int, upper: Int) -> Link { Link { kind: :beneath, lower, upper } }
pub fn same(one: Int, other: Int) -> Link { Link { kind: :same_bed, lower: one, upper: other } }

pub fn dated(bed: Int, oldest: Ma?, youngest: Ma?) -> KnownAge {
  KnownAge { bed, oldest, youngest }
}

pub fn survey_of(take links: List<Link>, take ages: List<KnownAge> = []) -> Survey {
  Survey { graph: Graph(links), ages }
}
