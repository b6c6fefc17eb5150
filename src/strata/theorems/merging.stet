// Why a merge can be checked as if it were a match of its two beds. Nothing here is run.
import ../ages { KnownAge, Survey }
import ../chains { Link, Steps, is_at_or_beneath, is_chain }
import ../conflicts { conflict_with, is_consistent, plus }

spec fn moved(bed: Int, from: Int, into: Int) -> Int {
  if bed == from { into } else { bed }
}

// A match's beds may be in either order, since it may be the other of two repeats that stays.
spec fn is_moved_link(link: Link, was: Link, from: Int, into: Int) -> Bool {
  (lower, upper) = (moved(was.lower, from, into), moved(was.upper, from, into))
  link.kind == was.kind
    and ((link.lower == lower and link.upper == upper)
      or (link.kind == :same_bed and link.lower == upper and link.upper == lower))
}

spec fn is_moved_age(age: KnownAge, was: KnownAge, from: Int, into: Int) -> Bool {
  age.bed == moved(was.bed, from, into)
    and age.oldest == was.oldest
    and age.youngest == was.youngest
}

// Says that each record in `after` is one of `before`'s, with `into` in place of `from`.
pub spec fn only_moves(before: Survey, after: Survey, from: Int, into: Int) -> Bool {
  (every link in after.graph.links {
    any was in before.graph.links { is_moved_link(link, was, from, into) }
  })
    and every age in after.ages {
      any was in before.ages { is_moved_age(age, was, from, into) }
    }
}

// Says that each of `before`'s records is in `after` in that way, though repeats may be there once.
spec fn moves_all(before: Survey, after: Survey, from: Int, into: Int) -> Bool {
  (every was in before.graph.links {
    any link in after.graph.links { is_moved_link(link, was, from, into) }
  })
    and every was in before.ages {
      any age in after.ages { is_moved_age(age, was, from, into) }
    }
}

// A merge that passes the check leaves no contradiction. `merge` has the two beds.
pub proof fn checked_merge_is_safe(before: Survey, after: Survey, merge: Link) {
  require is_consistent(before) and merge.kind == :same_bed
  require only_moves(before, after, merge.lower, merge.upper)
  require conflict_with(before, :link(merge)) is none
  require plus(before, :link(merge)) returns _
  claim is_consistent(after)

  spec matched = plus(before, :link(merge))
  spec links = matched.graph.links
  prove every bottom: Int, top: Int, steps: Steps {
    if is_chain(after.graph.links, steps.list, bottom, top) { is_at_or_beneath(links, bottom, top) }
  } by {
    chain_was_there_with_match(before, after, merge, steps.list, bottom, top)
  }

  prove every link in after.graph.links, was in before.graph.links, bed: Int {
    if link.kind == :beneath and is_moved_link(link, was, merge.lower, merge.upper) {
      not (is_at_or_beneath(links, bed, link.lower) and is_at_or_beneath(links, link.upper, bed))
    }
  } by {
    if is_at_or_beneath(links, bed, link.lower) and is_at_or_beneath(links, link.upper, bed) {
      chains.is_transitive(links, link.upper, bed, link.lower)
      either_name_will_do(links, merge, was.upper, was.lower)
      chains.by_chain(links, [], was.lower, was.lower)
    }
  }

  prove every lower in before.ages, upper in before.ages {
    is_at_or_beneath(links, lower.bed, upper.bed) == is_at_or_beneath(
      links,
      moved(lower.bed, merge.lower, merge.upper),
      moved(upper.bed, merge.lower, merge.upper),
    )
  } by {
    either_name_will_do(links, merge, lower.bed, upper.bed)
  }
}

// A merge isn't refused unless it would leave a contradiction.
pub proof fn no_safe_merge_is_refused(before: Survey, after: Survey, merge: Link) {
  require is_consistent(after) and merge.kind == :same_bed
  require moves_all(before, after, merge.lower, merge.upper)
  claim conflict_with(before, :link(merge)) is none

  spec from = merge.lower
  spec into = merge.upper
  prove every bottom: Int, top: Int, steps: Steps {
    if is_chain(before.graph.links + [merge], steps.list, bottom, top) {
      is_at_or_beneath(after.graph.links, moved(bottom, from, into), moved(top, from, into))
    }
  } by {
    chain_is_kept(before, after, merge, steps.list, bottom, top)
  }

  prove conflicts.are_consistent(before.graph.links + [merge], before.ages)
}

// ## Lemmas

proof fn either_name_will_do(links: [Link], merge: Link, bottom: Int, top: Int) {
  require merge.kind == :same_bed and links.has(merge)

  spec low = moved(bottom, merge.lower, merge.upper)
  spec high = moved(top, merge.lower, merge.upper)
  claim is_at_or_beneath(links, bottom, top) == is_at_or_beneath(links, low, high)

  chains.by_step(links, merge)
  chains.by_step(links, merge.turned())
  chains.by_chain(links, [], bottom, bottom)
  if is_at_or_beneath(links, bottom, top) {
    chains.is_transitive(links, low, bottom, top)
    chains.is_transitive(links, low, top, high)  // The chain may cross the merge at either end.
  } else if is_at_or_beneath(links, low, high) {
    chains.is_transitive(links, bottom, low, high)
    chains.is_transitive(links, bottom, high, top)  // And so may this one.
  }
}

proof fn chain_was_there_with_match(
  before: Survey,
  after: Survey,
  merge: Link,
  chain: [Link],
  bottom: Int,
  top: Int,
) {
  spec links = before.graph.links + [merge]

  require merge.kind == :same_bed and only_moves(before, after, merge.lower, merge.upper)
  require is_chain(after.graph.links, chain, bottom, top)

  claim is_at_or_beneath(links, bottom, top)

  if chain.first() is some(step) {
    chain_was_there_with_match(before, after, merge, chain[1..], step.upper, top)
    prove every was in before.graph.links {
      if is_moved_link(step, was, merge.lower, merge.upper) {
        is_at_or_beneath(links, bottom, step.upper)
      }
    } by {
      chains.by_step(links, was)
      either_name_will_do(links, merge, was.lower, was.upper)
      if was.kind == :same_bed { chains.by_step(links, was.turned()) }
    }

    chains.is_transitive(links, bottom, step.upper, top)
  }
}

proof fn chain_is_kept(
  before: Survey,
  after: Survey,
  merge: Link,
  chain: [Link],
  bottom: Int,
  top: Int,
) {
  spec links = after.graph.links
  spec low = moved(bottom, merge.lower, merge.upper)
  spec high = moved(top, merge.lower, merge.upper)

  require merge.kind == :same_bed and moves_all(before, after, merge.lower, merge.upper)
  require is_chain(before.graph.links + [merge], chain, bottom, top)

  claim is_at_or_beneath(links, low, high)

  chains.by_chain(links, [], low, low)
  if chain.first() is some(step) {
    spec next = moved(step.upper, merge.lower, merge.upper)
    chain_is_kept(before, after, merge, chain[1..], step.upper, top)
    prove every link in links {
      if is_moved_link(link, step, merge.lower, merge.upper) { is_at_or_beneath(links, low, next) }
    } by {
      chains.by_step(links, link)
      if link.kind == :same_bed { chains.by_step(links, link.turned()) }
    }

    chains.is_transitive(links, low, next, high)
  }
}
