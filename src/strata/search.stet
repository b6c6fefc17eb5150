// Finds every bed that chains lead to from one bed, with a shortest chain to each.
import ./chains { Link, Steps, Way, is_step, leads, needs_steps, reaches }

part proofs/search

// The links, with the steps that leave each bed in each direction.
pub type Graph { pub readonly links: List<Link>, exits: Map<(Way, Int), List<Link>> }
  claim lists_steps(@exits, @links)

spec fn lists_steps(exits: Map<(Way, Int), List<Link>>, links: [Link]) -> Bool {
  every way: Way, bed: Int, step: Link {
    is_exit(exits, way, bed, step) == (is_step(links, step) and way.near(step) == bed)
  }
}

spec fn is_exit(exits: Map<(Way, Int), List<Link>>, way: Way, bed: Int, step: Link) -> Bool {
  exits.get((way, bed)) is some(steps) and steps.has(step)
}

pub fn Graph.new(take links: List<Link>) -> Graph {
  claim result.links == links

  var exits = Map<(Way, Int), List<Link>>()
  for at, link in links {
    invariant lists_steps(exits, links[..at])

    add_step(edit exits, link)
    if link.kind == :same_bed { add_step(edit exits, link.turned()) }
  }

  Graph { links, exits }
}

fn add_step(edit exits: Map<(Way, Int), List<Link>>, new: Link) {
  claim every way: Way, bed: Int, step: Link {
    is_exit(exits, way, bed, step)
      == (is_exit(old exits, way, bed, step) or (step == new and way.near(step) == bed))
  }

  exits.get_or_insert((:up, new.lower), []).push(new)
  exits.get_or_insert((:down, new.upper), []).push(new)
}

// Returns the steps that lead this way from a bed, in the order of their links.
pub fn Graph.steps_from(self, way: Way, bed: Int) -> [Link] {
  claim every step: Link {
    result.has(step) == (is_step(@links, step) and way.near(step) == bed)
  }

  if @exits.get((way, bed)) is some(steps) { steps } else { [] }
}

// Adds to `seen` each bed that a chain leads to from `start`. It doesn't go through the beds that
// earlier calls added, so any number of calls cost no more than one search.
pub fn Graph.gather(self, way: Way, start: Int, edit seen: Set<Int>) {
  proved require has_no_way_out(@links, way, seen, [])
  claim has_no_way_out(@links, way, seen, [])
  claim every bed: Int {
    if (old seen).has(bed) or reaches(@links, way, start, bed) { seen.has(bed) }
  }

  var waiting: List<Int> = [start]
  while not waiting.is_empty() {
    invariant has_no_way_out(@links, way, seen, waiting) and (seen.has(start) or waiting.has(start))
    invariant every bed: Int {
      if (old seen).has(bed) { seen.has(bed) }
    }

    bed = waiting.remove(waiting.size - 1)
    if seen.has(bed) { continue }
    seen.add(bed)
    waiting.append(@steps_from(way, bed).map(step => way.far(step)))
  }

  prove every bed: Int, steps: Steps {
    if leads(@links, steps.list, way, start, bed) { seen.has(bed) }
  } by {
    stays_inside(@links, way, seen, steps.list, start, bed)
  }
}

// Says that each step from a bed that's been seen leads to another, or to one that's waiting.
pub spec fn has_no_way_out(links: [Link], way: Way, seen: Set<Int>, waiting: [Int]) -> Bool {
  every step: Link {
    if is_step(links, step) and seen.has(way.near(step)) {
      seen.has(way.far(step)) or waiting.has(way.far(step))
    }
  }
}

// How a search first came to a bed. Only its start has no step.
data Arrival { step: Link?, distance: Size }

// The beds that a search has reached.
pub type Reach {
  pub readonly links: [Link],
  pub readonly way: Way,
  pub readonly start: Int,
  arrivals: Map<Int, Arrival>,
}
  claim leads_back(@arrivals, @links, @way, @start)

// Each arrival is by a real step, from a bed that's one step nearer to the start.
spec fn leads_back(arrivals: Map<Int, Arrival>, links: [Link], way: Way, start: Int) -> Bool {
  every bed, arrival in arrivals {
    if arrival.step is some(step) {
      is_step(links, step)
        and way.far(step) == bed
        and arrivals.get(way.near(step)) is some(earlier)
        and earlier.distance + 1 == arrival.distance
    } else {
      bed == start and arrival.distance == 0
    }
  }
}

pub fn Reach.has(self, bed: Int) -> Bool { @arrivals.has(bed) }

pub fn Reach.beds(self) -> List<Int> {
  claim every bed: Int { result.has(bed) == @has(bed) }

  @arrivals.keys()
}

// Returns how many steps there are in the chain to a bed that was reached.
pub fn Reach.distance(self, bed: Int) -> Size {
  proved require @has(bed)

  @arrivals[bed].distance
}

// Searches breadth first, so that each bed is reached by as few steps as it can be.
pub fn Graph.search(self, way: Way, start: Int) -> Reach {
  claim result.links == @links and result.way == way and result.start == start
  claim every bed: Int { result.has(bed) == reaches(@links, way, start, bed) }
  claim every bed: Int {
    if result.has(bed) { needs_steps(@links, way, start, bed, result.distance(bed)) }
  }

  arrivals = Map.of_pairs([(start, Arrival { step: none, distance: 0 })])
  var reach = Reach { links: @links, way, start, arrivals }
  var queue: List<Int> = [start], at = 0
  while at < queue.size {
    invariant reach.links == @links and reach.way == way and reach.start == start
    invariant reach.is_breadth_first(queue, at)
    invariant reach.is_closed(queue[at..])

    spec before = reach
    var found = List<Int>()
    if @exits.get((way, queue[at])) is some(steps) {
      prove every step in steps { is_exit(@exits, way, queue[at], step) }
      found = reach.follow(queue[at], steps)
    }

    prove every step: Link {
      if is_step(@links, step) and way.near(step) == queue[at] { reach.has(way.far(step)) }
    } by {
      prove is_exit(@exits, way, queue[at], step)
    }

    proof stays_breadth_first(before, reach, queue, at, found)
    proof stays_closed(before, reach, queue, at, found)
    queue.append(found)
    at += 1
  }

  proof is_exact(reach)
  reach
}

// Takes steps from a bed that was reached already, and returns the beds that are new.
fn Reach.follow(edit self, from: Int, steps: [Link]) -> List<Int> {
  proved require @has(from)
  proved require every step in steps { is_step(@links, step) and @way.near(step) == from }
  claim @is_grown_from(old self, from, result)
  claim every step in steps { @has(@way.far(step)) }

  distance = @distance(from) + 1
  var found = List<Int>()
  for at, step in steps {
    invariant leads_back(@arrivals, @links, @way, @start)
    invariant every taken in steps[..at] { @arrivals.has(@way.far(taken)) }
    invariant every bed: Int {
      @arrivals.has(bed) == ((old self).has(bed) or found.has(bed))
    }

    invariant every bed: Int {
      if (old self).has(bed) { @arrivals.get(bed) == (old @arrivals).get(bed) }
    }

    invariant every bed in found { @arrivals[bed].distance == distance }

    bed = @way.far(step)
    if @arrivals.has(bed) { continue }
    @arrivals[bed] = Arrival { step, distance }
    found.push(bed)
  }

  found
}

pub fn Reach.chain_to(self, end: Int) -> List<Link> {
  proved require @has(end)
  claim leads(@links, result, @way, @start, end) and result.size == @distance(end)

  var steps = List<Link>(), bed = end
  while @arrivals[bed].step is some(step) {
    invariant leads(@links, if @way == :up { steps.reversed() } else { steps }, @way, bed, end)
    invariant @has(bed) and steps.size + @distance(bed) == @distance(end)

    steps.push(step)
    bed = @way.near(step)
  }

  if @way == :up { steps.reversed() } else { steps }
}
