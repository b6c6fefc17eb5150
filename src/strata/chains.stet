// Links between beds, and the chains that they form. A bed is known here only by its id.

// `beneath` is a collector's observation, and `same_bed` is an accepted match.
pub type Kind = beneath | same_bed

// A link has no id until it has been saved. A match's two beds may come in either order.
pub data Link { kind: Kind, lower: Int, upper: Int, id: Int? = none }

pub fn Link.turned(self) -> Link { Link { ..self, lower: @upper, upper: @lower } }

// A chain climbs through an observation, and crosses a match in either direction.
pub spec fn is_step(links: [Link], step: Link) -> Bool {
  links.has(step) or (step.kind == :same_bed and links.has(step.turned()))
}

// Says that `chain` leads from the bed `bottom` up to the bed `top`, by `links` alone.
pub spec fn is_chain(links: [Link], chain: [Link], bottom: Int, top: Int) -> Bool {
  if chain.is_empty() { return bottom == top }

  chain[0].lower == bottom
    and chain[chain.size - 1].upper == top
    and (every step in chain { is_step(links, step) })
    and (every at in 1..chain.size { chain[at - 1].upper == chain[at].lower })
}

// A chain of matches alone stays in one bed. With an observation, its bottom is beneath its top.
pub spec fn climbs(chain: [Link]) -> Bool {
  any step in chain { step.kind == :beneath }
}

pub type Way = up | down

// The ends of a step, as someone who is going this way meets them.
pub fn Way.near(self, step: Link) -> Int {
  if self == :up { step.lower } else { step.upper }
}

pub fn Way.far(self, step: Link) -> Int {
  if self == :up { step.upper } else { step.lower }
}

// Says that `chain` takes someone this way from `start` to `end`. It's still listed bottom first.
pub spec fn leads(links: [Link], chain: [Link], way: Way, start: Int, end: Int) -> Bool {
  if way == :up { is_chain(links, chain, start, end) } else { is_chain(links, chain, end, start) }
}
