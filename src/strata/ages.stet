// Known ages, and the limits that they put on other beds and on finds.
import ./chains { Link, Way, leads, needs_steps, reaches }
import ./search { Graph }

// Millions of years ago, to the nearest thousand years. The Earth is younger than 4,600.
pub type Ma = Decimal(3) where 0 <= it <= 4_600

// A bed is no older than `oldest`, and no younger than `youngest`. There's no id until it's saved.
pub data KnownAge { bed: Int, oldest: Ma?, youngest: Ma?, id: Int? = none }

// All the records that count: observations, accepted matches and known ages.
pub data Survey { graph: Graph, ages: List<KnownAge> }

pub type Side = oldest | youngest

// A bed is no older than the beds beneath it, and no younger than those above it.
pub table Side.way(self) -> Way {
  :oldest   => :down
  :youngest => :up
}

pub fn Side.is_tighter(self, figure: Ma, than: Ma) -> Bool {
  if self == :oldest { figure < than } else { figure > than }
}

pub fn KnownAge.figure(self, side: Side) -> Ma? {
  if side == :oldest { @oldest } else { @youngest }
}

// A limit on the age of `bed`. The chain joins that bed and the one that `source` dates.
pub data Limit { bed: Int, ma: Ma, source: KnownAge, chain: List<Link> }

// Says that a limit is exactly a recorded figure, and that its chain is real.
pub spec fn Survey.supports(self, side: Side, limit: Limit) -> Bool {
  @ages.has(limit.source)
    and limit.source.figure(side) == limit.ma
    and leads(@graph.links, limit.chain, side.way(), limit.bed, limit.source.bed)
}

// Says that some record gives `bed` a limit that's at least as tight as `ma`.
pub spec fn Survey.bounds(self, side: Side, bed: Int, ma: Ma) -> Bool {
  any age in @ages {
    age.figure(side) is some(figure)
      and not side.is_tighter(ma, figure)
      and reaches(@graph.links, side.way(), bed, age.bed)
  }
}

// Says that no record gives `bed` any limit on this side.
pub spec fn Survey.is_open(self, side: Side, bed: Int) -> Bool {
  every age in @ages {
    age.figure(side) is none or not reaches(@graph.links, side.way(), bed, age.bed)
  }
}

// Says that `ma` is the tightest limit that the records give `bed`.
spec fn Survey.ends_at(self, side: Side, bed: Int, ma: Ma) -> Bool {
  every other: Ma { @bounds(side, bed, other) == not side.is_tighter(other, ma) }
}

// Says that no shorter chain than a limit's joins `bed` to any age that has the same figure.
spec fn Survey.has_no_nearer(self, side: Side, bed: Int, limit: Limit) -> Bool {
  every age in @ages {
    if age.figure(side) == limit.ma {
      needs_steps(@graph.links, side.way(), bed, age.bed, limit.chain.size)
    }
  }
}

// Returns the tightest limit on one side of a bed's age, if any record gives one.
pub fn Survey.limit(self, side: Side, bed: Int) -> Limit? {
  claim if result is some(limit) { limit.bed == bed and @supports(side, limit) }
  claim every ma: Ma {
    @bounds(side, bed, ma) == (result is some(limit) and not side.is_tighter(ma, limit.ma))
  }

  claim (result is none) == @is_open(side, bed)
  claim if result is some(limit) { @has_no_nearer(side, bed, limit) }

  reach = @graph.search(side.way(), bed)
  var best: (Ma, KnownAge)? = none
  for at, age in @ages {
    invariant if best is some((ma, source)) {
      @ages.has(source) and source.figure(side) == ma and reach.has(source.bed)
    }

    invariant every seen in @ages[..at] {
      if seen.figure(side) is some(figure) and reach.has(seen.bed) {
        best is some((ma, source))
          and not side.is_tighter(figure, ma)
          and (figure != ma or reach.distance(source.bed) <= reach.distance(seen.bed))
      }
    }

    figure = age.figure(side) else continue
    if not reach.has(age.bed) { continue }
    if best is some((ma, source)) {
      is_nearer_tie = figure == ma and reach.distance(age.bed) < reach.distance(source.bed)
      if not side.is_tighter(figure, ma) and not is_nearer_tie { continue }
    }

    best = (figure, age)
  }

  (ma, source) = try best
  Limit { bed, ma, source, chain: reach.chain_to(source.bed) }
}

// A find has no limit on a side if any of its candidate beds has none. `open` lists those beds.
pub type FindLimit = known(Limit) | open(List<Int>)

// A find shows the looser of two candidates' limits, or if they're equal, the shorter chain.
fn Limit.replaces(self, side: Side, other: Limit) -> Bool {
  side.is_tighter(other.ma, @ma) or (@ma == other.ma and @chain.size < other.chain.size)
}

// Returns the loosest of the candidates' limits, since the find may have come from any of them.
pub fn Survey.find_limit(self, side: Side, candidates: [Int]) -> FindLimit {
  require not candidates.is_empty()
  claim if result is :known(limit) { candidates.has(limit.bed) and @supports(side, limit) }

  // The limit holds for every candidate, and no tighter one does.
  claim every ma: Ma {
    (every bed in candidates { @bounds(side, bed, ma) })
      == (result is :known(limit) and not side.is_tighter(ma, limit.ma))
  }

  // The beds that are listed are all of those that have no limit, in the candidates' order.
  claim match result {
    :known(_) => every bed in candidates { not @is_open(side, bed) }
    :open(beds) => not beds.is_empty() and beds == candidates.filter(bed => @is_open(side, bed))
  }

  // The bed that's shown sets the limit, and no other that does has a shorter chain.
  claim if result is :known(limit) {
    @ends_at(side, limit.bed, limit.ma) and every bed in candidates {
      if @ends_at(side, bed, limit.ma) { @has_no_nearer(side, bed, limit) }
    }
  }

  var loosest: Limit? = none, open = List<Int>()
  for at, bed in candidates {
    // The loosest limit so far holds for every candidate so far, unless one of them is open.
    invariant every ma: Ma {
      (every seen in candidates[..at] { @bounds(side, seen, ma) })
        == (open.is_empty() and not (loosest is some(limit) and side.is_tighter(ma, limit.ma)))
    }

    invariant every seen in candidates[..at] {
      @is_open(side, seen)
        or (loosest is some(limit)
          and @bounds(side, seen, limit.ma)
          and (not @ends_at(side, seen, limit.ma) or @has_no_nearer(side, seen, limit)))
    }

    match take @limit(side, bed) {
      none => open.push(bed)
      some(limit) => if not (loosest is some(other) and not limit.replaces(side, other)) {
        loosest = limit
      }
    }
  }

  if loosest is some(limit) and open.is_empty() { :known(limit) } else { :open(open) }
}
