// Finds every bed that chains lead to from one bed, with a shortest chain to each.
import ./chains { Link, Steps, Way, is_step, leads, reaches }

// The links, with the steps that leave each bed in each direction.
pub type Graph { pub readonly links: List<Link>, exits: Map<(Way, Int), List<Link>> }
  claim lists_steps(@exits, @links)

spec fn lists_steps(exits: Map<(Way, Int), List<Link>>, links: [Link]) -> Bool {
  every way: Way, bed: Int, step: Link {
    is_exit(exits, way, bed, step) == (is_step(links, step) and way.near(step) == bed)
  }
}

spec fn is_exit(exits: Map<(Way, Int), List<Link>>, way: Way, bed: Int, step: Link) -> Bool {
  exits.get((way, bed)) is some(steps) and steps.has(step)
}

pub fn Graph.new(take links: List<Link>) -> Graph {
  claim result.links == links

  var exits = Map<(Way, Int), List<Link>>()
  for at, link in links {
    invariant lists_steps(exits, links[..at])

    add_step(edit exits, link)
    if link.kind == :same_bed { add_step(edit exits, link.turned()) }
  }

  Graph { links, exits }
}

fn add_step(edit exits: Map<(Way, Int), List<Link>>, new: Link) {
  claim every way: Way, bed: Int, step: Link {
    is_exit(exits, way, bed, step)
      == (is_exit(old exits, way, bed, step) or (step == new and way.near(step) == bed))
  }

  exits.get_or_insert((:up, new.lower), []).push(new)
  exits.get_or_insert((:down, new.upper), []).push(new)
}

// How a search first came to a bed. Only its start has no step.
data Arrival { step: Link?, distance: Size }

// The beds that a search has reached.
pub type Reach {
  pub readonly links: [Link],
  pub readonly way: Way,
  pub readonly start: Int,
  arrivals: Map<Int, Arrival>,
}
  claim leads_back(@arrivals, @links, @way, @start)

// Each arrival is by a real step, from a bed that was reached sooner.
spec fn leads_back(arrivals: Map<Int, Arrival>, links: [Link], way: Way, start: Int) -> Bool {
  every bed, arrival in arrivals {
    if arrival.step is some(step) {
      is_step(links, step)
        and way.far(step) == bed
        and arrivals.get(way.near(step)) is some(earlier)
        and earlier.distance < arrival.distance
    } else {
      bed == start
    }
  }
}

pub fn Reach.has(self, bed: Int) -> Bool { @arrivals.has(bed) }

// Returns how many steps there are in the chain to a bed that was reached.
pub fn Reach.distance(self, bed: Int) -> Size {
  proved require @has(bed)

  @arrivals[bed].distance
}

// Says that no step leads out of the beds that were reached, except from those that are `waiting`.
spec fn Reach.is_closed(self, waiting: [Int]) -> Bool {
  @has(@start) and every step: Link {
    if is_step(@links, step) and @has(@way.near(step)) {
      @has(@way.far(step)) or waiting.has(@way.near(step))
    }
  }
}

// Searches breadth first, so that each bed is reached by as few steps as it can be.
pub fn Graph.search(self, way: Way, start: Int) -> Reach {
  claim result.links == @links and result.way == way and result.start == start
  claim every bed: Int { result.has(bed) == reaches(@links, way, start, bed) }

  arrivals = Map.of_pairs([(start, Arrival { step: none, distance: 0 })])
  var reach = Reach { links: @links, way, start, arrivals }
  var queue: List<Int> = [start], at = 0
  while at < queue.size {
    invariant reach.links == @links and reach.way == way and reach.start == start
    invariant every bed in queue { reach.has(bed) }
    invariant reach.is_closed(queue[at..])

    if @exits.get((way, queue[at])) is some(steps) {
      prove every step in steps { is_exit(@exits, way, queue[at], step) }
      queue.append(reach.follow(steps))
    }

    at += 1
  }

  proof is_exact(reach)
  reach
}

// Takes steps from beds that were reached already, and returns the beds that are new.
fn Reach.follow(edit self, steps: [Link]) -> List<Int> {
  proved require every step in steps { is_step(@links, step) and @has(@way.near(step)) }
  claim @links == old @links and @way == old @way and @start == old @start
  claim every step in steps { @has(@way.far(step)) }
  claim every bed: Int { @has(bed) == ((old self).has(bed) or result.has(bed)) }

  var found = List<Int>()
  for at, step in steps {
    invariant leads_back(@arrivals, @links, @way, @start)
    invariant every taken in steps[..at] { @arrivals.has(@way.far(taken)) }
    invariant every bed: Int {
      @arrivals.has(bed) == ((old self).has(bed) or found.has(bed))
    }

    bed = @way.far(step)
    if @arrivals.has(bed) { continue }
    @arrivals[bed] = Arrival { step, distance: @arrivals[@way.near(step)].distance + 1 }
    found.push(bed)
  }

  found
}

pub fn Reach.chain_to(self, end: Int) -> List<Link> {
  proved require @has(end)
  claim leads(@links, result, @way, @start, end)

  var steps = List<Link>(), bed = end
  while @arrivals[bed].step is some(step) {
    invariant leads(@links, if @way == :up { steps.reversed() } else { steps }, @way, bed, end)

    steps.push(step)
    bed = @way.near(step)
  }

  if @way == :up { steps.reversed() } else { steps }
}

// A search misses no bed that a chain leads to.
proof fn reaches_end(reach: Reach, chain: [Link], end: Int) {
  require reach.is_closed([]) and leads(reach.links, chain, reach.way, reach.start, end)
  claim reach.has(end)

  if not chain.is_empty() {
    if reach.way == :up {
      reaches_end(reach, chain[..chain.size - 1], chain[chain.size - 1].lower)
    } else {
      reaches_end(reach, chain[1..], chain[0].upper)
    }
  }
}

// A search reaches only beds that a chain leads to.
proof fn has_chain(reach: Reach, end: Int) {
  require reach.has(end)
  claim reaches(reach.links, reach.way, reach.start, end)
  decreases reach.arrivals[end].distance

  if reach.arrivals[end].step is some(step) {
    has_chain(reach, reach.way.near(step))
    chains.by_step(reach.links, step)
    if reach.way == :up {
      chains.is_transitive(reach.links, reach.start, step.lower, end)
    } else {
      // Going down, the new step joins the bottom of the chain.
      chains.is_transitive(reach.links, end, step.upper, reach.start)
    }
  }
}

proof fn is_exact(reach: Reach) {
  require reach.is_closed([])
  claim every bed: Int {
    reach.has(bed) == reaches(reach.links, reach.way, reach.start, bed)
  }

  prove every bed: Int {
    if reach.has(bed) { reaches(reach.links, reach.way, reach.start, bed) }
  } by {
    has_chain(reach, bed)
  }

  prove every bed: Int, steps: Steps {
    if leads(reach.links, steps.list, reach.way, reach.start, bed) { reach.has(bed) }
  } by {
    reaches_end(reach, steps.list, bed)
  }
}
