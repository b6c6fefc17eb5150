// Why a search reaches exactly the beds that chains lead to, each by a shortest chain.
part of search

// Says that a bed was reached in `count` steps or fewer.
spec fn Reach.is_within(self, bed: Int, count: Int) -> Bool {
  @arrivals.get(bed) is some(arrival) and arrival.distance <= count
}

// Says that no step leads out of the beds that were reached, or is a short cut to one of them,
// except from those that are `waiting`.
spec fn Reach.is_closed(self, waiting: [Int]) -> Bool {
  @is_within(@start, 0) and every step: Link {
    if is_step(@links, step) and @arrivals.get(@way.near(step)) is some(near) {
      @is_within(@way.far(step), near.distance + 1) or waiting.has(@way.near(step))
    }
  }
}

// Says that the queue has the nearest beds first, and that the search is never more than one step
// ahead of a bed that's still waiting, as those from `at` on are.
spec fn Reach.is_breadth_first(self, queue: [Int], at: Int) -> Bool {
  (every i in 0..queue.size { @has(queue[i]) })
    and (every i in 0..queue.size, j in 0..queue.size {
      if i <= j { @distance(queue[i]) <= @distance(queue[j]) }
    })
    and (not (0 <= at < queue.size) or @is_all_within(@distance(queue[at]) + 1))
}

spec fn Reach.is_all_within(self, count: Int) -> Bool {
  every bed: Int {
    if @has(bed) { @distance(bed) <= count }
  }
}

// Says that the only change is to add the beds in `found`, each one step farther than `from`.
spec fn Reach.is_grown_from(self, before: Reach, from: Int, found: [Int]) -> Bool {
  @links == before.links
    and @way == before.way
    and @start == before.start
    and before.has(from)
    and (every bed: Int { @has(bed) == (before.has(bed) or found.has(bed)) })
    and (every bed: Int {
      if before.has(bed) { @distance(bed) == before.distance(bed) }
    })
    and every bed in found { @distance(bed) == before.distance(from) + 1 }
}

proof fn stays_breadth_first(before: Reach, after: Reach, queue: [Int], at: Int, found: [Int]) {
  require 0 <= at < queue.size and before.is_breadth_first(queue, at)
  require after.is_grown_from(before, queue[at], found)
  claim after.is_breadth_first(queue + found, at + 1)
}

proof fn stays_closed(before: Reach, after: Reach, queue: [Int], at: Int, found: [Int]) {
  require 0 <= at < queue.size and before.is_breadth_first(queue, at)
  require before.is_closed(queue[at..]) and after.is_grown_from(before, queue[at], found)
  require every step: Link {
    if is_step(after.links, step) and after.way.near(step) == queue[at] {
      after.has(after.way.far(step))
    }
  }

  claim after.is_closed((queue + found)[at + 1..])

  prove after.is_all_within(before.distance(queue[at]) + 1)
}

// A search misses no bed that a chain leads to, and takes no more steps than that chain does.
proof fn reaches_end(reach: Reach, chain: [Link], end: Int) {
  require reach.is_closed([]) and leads(reach.links, chain, reach.way, reach.start, end)
  claim reach.is_within(end, chain.size)

  if not chain.is_empty() {
    if reach.way == :up {
      reaches_end(reach, chain[..chain.size - 1], chain[chain.size - 1].lower)
    } else {
      reaches_end(reach, chain[1..], chain[0].upper)
    }
  }
}

// A search reaches only beds that a chain leads to.
proof fn has_chain(reach: Reach, end: Int) {
  require reach.has(end)
  claim reaches(reach.links, reach.way, reach.start, end)
  decreases reach.arrivals[end].distance

  if reach.arrivals[end].step is some(step) {
    has_chain(reach, reach.way.near(step))
    chains.by_step(reach.links, step)
    if reach.way == :up {
      chains.is_transitive(reach.links, reach.start, step.lower, end)
    } else {
      // Going down, the new step joins the bottom of the chain.
      chains.is_transitive(reach.links, end, step.upper, reach.start)
    }
  }
}

proof fn is_exact(reach: Reach) {
  require reach.is_closed([])
  claim every bed: Int {
    reach.has(bed) == reaches(reach.links, reach.way, reach.start, bed)
  }

  claim every bed: Int {
    if reach.has(bed) {
      needs_steps(reach.links, reach.way, reach.start, bed, reach.distance(bed))
    }
  }

  prove every bed: Int {
    if reach.has(bed) { reaches(reach.links, reach.way, reach.start, bed) }
  } by {
    has_chain(reach, bed)
  }

  prove every bed: Int, steps: Steps {
    if leads(reach.links, steps.list, reach.way, reach.start, bed) {
      reach.is_within(bed, steps.list.size)
    }
  } by {
    reaches_end(reach, steps.list, bed)
  }
}

proof fn stays_inside(
  links: [Link],
  way: Way,
  seen: Set<Int>,
  chain: [Link],
  start: Int,
  end: Int,
) {
  require has_no_way_out(links, way, seen, []) and seen.has(start)
  require leads(links, chain, way, start, end)
  claim seen.has(end)

  if not chain.is_empty() {
    if way == :up {
      stays_inside(links, way, seen, chain[..chain.size - 1], start, chain[chain.size - 1].lower)
    } else {
      stays_inside(links, way, seen, chain[1..], start, chain[0].upper)
    }
  }
}
