// Short ways to write records in tests.
import ./chains { Link }

pub fn beneath(lower: Int, upper: Int) -> Link { Link { kind: :beneath, lower, upper } }
pub fn same(one: Int, other: Int) -> Link { Link { kind: :same_bed, lower: one, upper: other } }
