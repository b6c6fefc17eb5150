// Why the saved records never have a contradiction, however they come and go. Nothing here is run.
import ../ages { KnownAge, Survey }
import ../chains { Link, Steps, is_at_or_beneath, is_chain }
import ../conflicts { Fact, conflict_with, is_consistent, plus }
import ./merging

// Says that each of `survey`'s records repeats one of `other`'s. Ids and order don't matter, since
// a record gets its id only when it's saved, and is loaded in its table's order.
spec fn says_no_more(survey: Survey, other: Survey) -> Bool {
  (every link in survey.graph.links {
    any twin in other.graph.links { is_same_link(link, twin) }
  })
    and every age in survey.ages {
      any twin in other.ages { is_same_age(age, twin) }
    }
}

spec fn is_same_link(link: Link, twin: Link) -> Bool {
  link.kind == twin.kind and link.lower == twin.lower and link.upper == twin.upper
}

spec fn is_same_age(age: KnownAge, twin: KnownAge) -> Bool {
  age.bed == twin.bed and age.oldest == twin.oldest and age.youngest == twin.youngest
}

// A write adds at most one fact, in which `conflict_with` found no conflict. It may take any away.
// If the fact is that two beds are the same, the write may merge them instead of adding it.
spec fn is_checked_write(before: Survey, after: Survey) -> Bool {
  says_no_more(after, before) or any new: Fact {
    conflict_with(before, new) returns _
      and conflict_with(before, new) is none
      and plus(before, new) returns _
      and (says_no_more(after, plus(before, new)) or is_merge(before, after, new))
  }
}

spec fn is_merge(before: Survey, after: Survey, fact: Fact) -> Bool {
  fact is :link(link)
    and link.kind == :same_bed
    and merging.only_moves(before, after, link.lower, link.upper)
}

// Removing a record, or rejecting a match, can't bring a contradiction.
pub proof fn removing_is_safe(before: Survey, after: Survey) {
  require is_consistent(before) and says_no_more(after, before)
  claim is_consistent(after)

  prove every bottom: Int, top: Int, steps: Steps {
    if is_chain(after.graph.links, steps.list, bottom, top) {
      is_at_or_beneath(before.graph.links, bottom, top)
    }
  } by {
    chain_was_there_before_removal(before, after, steps.list, bottom, top)
  }
}

// `states` is what a club's records were at first, and after each write.
pub proof fn checked_writes_stay_consistent(states: [Survey]) {
  require states.first() is some(first) and first.graph.links.is_empty() and first.ages.is_empty()
  require every at in 1..states.size { is_checked_write(states[at - 1], states[at]) }
  claim every survey in states { is_consistent(survey) }

  if states.size > 1 {
    checked_writes_stay_consistent(states[..states.size - 1])
    checked_write_is_safe(states[states.size - 2], states[states.size - 1])
  }
}

// ## Lemmas

proof fn checked_write_is_safe(before: Survey, after: Survey) {
  require is_consistent(before) and is_checked_write(before, after)
  claim is_consistent(after)

  prove every sum: Survey {
    if is_consistent(sum) and says_no_more(after, sum) { is_consistent(after) }
  } by {
    removing_is_safe(sum, after)
  }

  prove every new: Fact {
    if conflict_with(before, new) returns _
        and conflict_with(before, new) is none
        and plus(before, new) returns _
        and is_merge(before, after, new) {
      is_consistent(after)
    }
  } by {
    if new is :link(link) { merging.checked_merge_is_safe(before, after, link) }
  }
}

proof fn chain_was_there_before_removal(
  before: Survey,
  after: Survey,
  chain: [Link],
  bottom: Int,
  top: Int,
) {
  require says_no_more(after, before) and is_chain(after.graph.links, chain, bottom, top)
  claim is_at_or_beneath(before.graph.links, bottom, top)

  spec links = before.graph.links
  if chain.first() is some(step) {
    chain_was_there_before_removal(before, after, chain[1..], step.upper, top)
    prove every twin in links {
      if is_same_link(step, twin)
          or (step.kind == :same_bed and is_same_link(step.turned(), twin)) {
        is_at_or_beneath(links, bottom, step.upper)
      }
    } by {
      chains.by_step(links, if is_same_link(step, twin) { twin } else { twin.turned() })
    }

    chains.is_transitive(links, bottom, step.upper, top)
  }
}
