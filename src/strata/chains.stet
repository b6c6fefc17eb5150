// Links between beds, and the chains that they form. A bed is known here only by its id.

// `beneath` is a collector's observation, and `same_bed` is an accepted match.
pub type Kind = beneath | same_bed

// A link has no id until it has been saved. A match's two beds may come in either order.
pub data Link { kind: Kind, lower: Int, upper: Int, id: Int? = none }

pub fn Link.turned(self) -> Link { Link { ..self, lower: @upper, upper: @lower } }

// A chain climbs through an observation, and crosses a match in either direction.
pub spec fn is_step(links: [Link], step: Link) -> Bool {
  links.has(step) or (step.kind == :same_bed and links.has(step.turned()))
}

// Says that `chain` leads from the bed `bottom` up to the bed `top`, by `links` alone.
pub spec fn is_chain(links: [Link], chain: [Link], bottom: Int, top: Int) -> Bool {
  if chain.is_empty() { return bottom == top }

  chain[0].lower == bottom
    and chain[chain.size - 1].upper == top
    and (every step in chain { is_step(links, step) })
    and (every at in 1..chain.size { chain[at - 1].upper == chain[at].lower })
}

// A chain of matches alone stays in one bed. With an observation, its bottom is beneath its top.
pub spec fn climbs(chain: [Link]) -> Bool {
  any step in chain { step.kind == :beneath }
}

pub type Way = up | down

pub fn Way.opposite(self) -> Way {
  if self == :up { :down } else { :up }
}

// The ends of a step, as someone who is going this way meets them.
pub fn Way.near(self, step: Link) -> Int {
  if self == :up { step.lower } else { step.upper }
}

pub fn Way.far(self, step: Link) -> Int {
  if self == :up { step.upper } else { step.lower }
}

// Says that `chain` takes someone this way from `start` to `end`. It's still listed bottom first.
pub spec fn leads(links: [Link], chain: [Link], way: Way, start: Int, end: Int) -> Bool {
  if way == :up { is_chain(links, chain, start, end) } else { is_chain(links, chain, end, start) }
}

// Any list of steps, with no limit on its length.
pub spec data Steps { list: List<Link> }

// Says that some chain leads from `bottom` up to `top`. Every bed is at or beneath itself.
pub spec fn is_at_or_beneath(links: [Link], bottom: Int, top: Int) -> Bool {
  any steps: Steps { is_chain(links, steps.list, bottom, top) }
}

// Says that an observation comes between two beds, so that `lower` was laid down first.
pub spec fn lies_beneath(links: [Link], lower: Int, upper: Int) -> Bool {
  any link in links {
    link.kind == :beneath
      and is_at_or_beneath(links, lower, link.lower)
      and is_at_or_beneath(links, link.upper, upper)
  }
}

pub spec fn reaches(links: [Link], way: Way, start: Int, end: Int) -> Bool {
  if way == :up { is_at_or_beneath(links, start, end) } else { is_at_or_beneath(links, end, start) }
}

// Says that no chain with fewer than `count` steps takes someone this way from `start` to `end`.
pub spec fn needs_steps(links: [Link], way: Way, start: Int, end: Int, count: Int) -> Bool {
  every steps: Steps {
    if leads(links, steps.list, way, start, end) { steps.list.size >= count }
  }
}

pub proof fn by_chain(links: [Link], chain: [Link], bottom: Int, top: Int) {
  require is_chain(links, chain, bottom, top)
  claim is_at_or_beneath(links, bottom, top)
}

pub proof fn by_step(links: [Link], step: Link) {
  require is_step(links, step)
  claim is_at_or_beneath(links, step.lower, step.upper)

  by_chain(links, [step], step.lower, step.upper)
}

pub proof fn chains_join(
  links: [Link],
  low: [Link],
  high: [Link],
  bottom: Int,
  middle: Int,
  top: Int,
) {
  require is_chain(links, low, bottom, middle) and is_chain(links, high, middle, top)
  claim is_chain(links, low + high, bottom, top)
}

pub proof fn is_transitive(links: [Link], bottom: Int, middle: Int, top: Int) {
  require is_at_or_beneath(links, bottom, middle) and is_at_or_beneath(links, middle, top)
  claim is_at_or_beneath(links, bottom, top)

  prove every low: Steps, high: Steps {
    if is_chain(links, low.list, bottom, middle) and is_chain(links, high.list, middle, top) {
      is_at_or_beneath(links, bottom, top)
    }
  } by {
    chains_join(links, low.list, high.list, bottom, middle, top)
  }
}

// A chain passes through both beds of each of its steps.
pub proof fn passes_through(links: [Link], chain: [Link], bottom: Int, top: Int, at: Int) {
  require is_chain(links, chain, bottom, top) and 0 <= at < chain.size
  claim is_at_or_beneath(links, bottom, chain[at].lower)
    and is_at_or_beneath(links, chain[at].lower, top)
  claim is_at_or_beneath(links, bottom, chain[at].upper)
    and is_at_or_beneath(links, chain[at].upper, top)

  by_chain(links, chain[..at], bottom, chain[at].lower)
  by_chain(links, chain[at..], chain[at].lower, top)
  by_chain(links, chain[..at + 1], bottom, chain[at].upper)
  by_chain(links, chain[at + 1..], chain[at].upper, top)
}

pub proof fn by_climbing(links: [Link], chain: [Link], bottom: Int, top: Int) {
  require is_chain(links, chain, bottom, top) and climbs(chain)
  claim lies_beneath(links, bottom, top)

  if chain.find_where(step => step.kind == :beneath) is some(at) {
    passes_through(links, chain, bottom, top, at)
  }
}
