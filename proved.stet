// Rules about several calls, proved on functions that make those calls.

import ./labelfold { Batch, Mapping, Merge, Options }
import ./src/chains

// Rule 9. The user accepts any of a review's proposals, in any order, and even more than once.
// `picks` has their positions. None is refused, so none joins a rejected pair.
pub fn accept_some(mapping: Mapping, batch: Batch, options: Options, picks: [Size]) -> Mapping {
  spec proposals = labelfold.propose(mapping, batch, options).proposals
  claim succeeds and every pick in picks {
    if proposals.get(pick) is some(merge) {
      result.clean(merge.variant) == result.clean(merge.standard)
    }
  }

  // If they accept them all, each label ends up at the end of its chain, whatever the order was.
  claim if succeeds and (every at in 0..proposals.size { picks.has(at) }) {
    every label: Text {
      result.clean(label) == chains.end(mapping.clean(label), proposals)
    }
  }

  offered = labelfold.propose(mapping, batch, options).proposals
  var decided = copy mapping
  for at, pick in picks {
    invariant is_on_the_way(decided, offered, mapping)
    invariant every earlier in picks[..at] {
      if offered.get(earlier) is some(done) {
        decided.clean(done.variant) == decided.clean(done.standard)
      }
    }

    merge = offered.get(pick) else continue
    spec before = decided
    proof a_proposal_is_still_open(merge, before, offered, mapping)
    decided.accept(merge.variant, merge.standard)
    proof accepting_stays_on_the_way(merge, before, decided, offered, mapping)
  }

  proof if every at in 0..offered.size { picks.has(at) } {
    every_chain_is_followed(decided, offered, mapping)
  }

  decided
}

// How many proposals lie between a label and the end of its chain.
spec fn steps_left(label: Text, proposals: [Merge]) -> Int {
  if chains.target(label, proposals) is some(next) {
    1 + Int(chains.target(next, proposals) is not none)
  } else {
    0
  }
}

// Each label has only moved along its chain, and each variant is as it was or has been folded as
// proposed.
spec fn is_on_the_way(decided: Mapping, proposals: [Merge], mapping: Mapping) -> Bool {
  identical(decided.rejected, mapping.rejected)
    and (every label: Text {
      chains.end(decided.clean(label), proposals) == chains.end(mapping.clean(label), proposals)
        and steps_left(decided.clean(label), proposals)
          <= steps_left(mapping.clean(label), proposals)
    })
    and every merge in proposals {
      decided.clean(merge.variant) == merge.variant
        or decided.clean(merge.variant) == decided.clean(merge.standard)
    }
}

proof fn a_proposal_is_still_open(
  merge: Merge,
  decided: Mapping,
  proposals: [Merge],
  mapping: Mapping,
) {
  require chains.join_no_rejected_pair(proposals, mapping), proposals.has(merge)
  require is_on_the_way(decided, proposals, mapping)
  claim decided.clean(merge.standard) != merge.variant
  claim not decided.keeps_apart(merge.variant, merge.standard)

  // The proposal's labels are bound for the same end.
  prove chains.end(decided.clean(merge.variant), proposals)
    == chains.end(decided.clean(merge.standard), proposals)

  // Those of a rejected pair never are.
  prove every pair in decided.rejected {
    chains.end(decided.clean(pair.0), proposals) != chains.end(decided.clean(pair.1), proposals)
  }
}

proof fn accepting_stays_on_the_way(
  merge: Merge,
  before: Mapping,
  after: Mapping,
  proposals: [Merge],
  mapping: Mapping,
) {
  require chains.are_short_chains(proposals, mapping), proposals.has(merge)
  require is_on_the_way(before, proposals, mapping), identical(after.rejected, before.rejected)
  require every label: Text {
    after.clean(label)
      == if before.clean(label) == merge.variant {
        before.clean(merge.standard)
      } else {
        before.clean(label)
      }
  }

  claim is_on_the_way(after, proposals, mapping)
}

proof fn every_chain_is_followed(decided: Mapping, proposals: [Merge], mapping: Mapping) {
  require chains.are_short_chains(proposals, mapping), is_on_the_way(decided, proposals, mapping)
  require every merge in proposals {
    decided.clean(merge.variant) == decided.clean(merge.standard)
  }

  claim every label: Text {
    decided.clean(label) == chains.end(mapping.clean(label), proposals)
  }

  prove every merge in proposals { decided.clean(merge.variant) != merge.variant }

  prove every label: Text { chains.target(decided.clean(label), proposals) is none }
}
