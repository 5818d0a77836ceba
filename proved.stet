// Rules about several calls, proved on functions that make those calls.

import ./labelfold { Batch, Group, GroupedReview, Mapping, Merge, Options }
import ./src/chains
import ./src/group { has_member, labels_of }
import ./src/group_rules { is_member }

// Rule 9. The user accepts any of a review's proposals, in any order, and even more than once.
// `picks` has their positions. None is refused, so none joins a rejected pair.
pub fn accept_some(mapping: Mapping, batch: Batch, options: Options, picks: [Size]) -> Mapping {
  spec proposals = labelfold.propose(mapping, batch, options).proposals
  claim succeeds and every pick in picks {
    if proposals.get(pick) is some(merge) {
      result.clean(merge.variant) == result.clean(merge.standard)
    }
  }

  // If they accept them all, each label ends up at the end of its chain, whatever the order was.
  claim if succeeds and (every at in 0..proposals.size { picks.has(at) }) {
    every label: Text {
      result.clean(label) == chains.end(mapping.clean(label), proposals)
    }
  }

  offered = labelfold.propose(mapping, batch, options).proposals
  var decided = copy mapping
  for at, pick in picks {
    invariant is_on_the_way(decided, offered, [], mapping)
    invariant every earlier in picks[..at] {
      if offered.get(earlier) is some(done) {
        decided.clean(done.variant) == decided.clean(done.standard)
      }
    }

    merge = offered.get(pick) else continue
    spec before = decided
    proof a_proposal_is_still_open(merge, before, offered, [], mapping)
    decided.accept(merge.variant, merge.standard)
    proof accepting_stays_on_the_way(merge, before, decided, offered, [], mapping)
  }

  proof if every at in 0..offered.size { picks.has(at) } {
    every_chain_is_followed(decided, offered, [], mapping)
  }

  decided
}

// One entry of a grouped review, by its position in its list.
pub type Pick = group(Size) | proposal(Size)

// Rule 9. The same for a grouped review's groups and proposals, keeping the leaders' spellings.
pub fn accept_some_grouped(
  mapping: Mapping,
  batch: Batch,
  options: Options,
  picks: [Pick],
) -> Mapping {
  spec review = labelfold.propose_grouped(mapping, batch, options)
  claim succeeds and every pick in picks { is_done(pick, result, review.proposals, review.groups) }

  // If they accept them all, a member ends up with its leader, at the end of that one's chain.
  claim if succeeds and has_all(picks, review.proposals, review.groups) {
    every label: Text {
      result.clean(label)
        == chains.end(leader_for(mapping.clean(label), review.groups), review.proposals)
    }
  }

  GroupedReview { groups, proposals, .. } = labelfold.propose_grouped(mapping, batch, options)
  proof the_groups_stand_aside(groups, proposals, mapping)
  var decided = copy mapping
  for at, pick in picks {
    // This is why the next pick can't be refused.
    invariant is_on_the_way(decided, proposals, groups, mapping)
    invariant every earlier in picks[..at] { is_done(earlier, decided, proposals, groups) }

    accept_one(edit decided, pick, proposals, groups, proof_only(mapping))
  }

  proof if has_all(picks, proposals, groups) {
    every_pick_is_done(picks, decided, proposals, groups)
    every_chain_is_followed(decided, proposals, groups, mapping)
  }

  decided
}

fn accept_one(
  edit decided: Mapping,
  pick: Pick,
  proposals: [Merge],
  groups: [Group],
  mapping: ProofOnly<Mapping>,
) {
  proved require chains.join_no_rejected_pair(proposals, mapping),
    stand_aside(groups, proposals, mapping)
  proved require is_on_the_way(decided, proposals, groups, mapping)
  claim succeeds and is_on_the_way(decided, proposals, groups, mapping)
  claim only_merges(old decided, decided) and is_done(pick, decided, proposals, groups)

  match pick {
    :group(at) => {
      group = groups.get(at) else return
      spec members = labels_of(group).filter(label => label != group.leader)
      proof a_group_is_still_open(group, members, decided, proposals, groups, mapping)
      decided.accept_group(group)
      proof a_group_stays_on_the_way(
        group,
        members,
        old decided,
        decided,
        proposals,
        groups,
        mapping,
      )
    }
    :proposal(at) => {
      merge = proposals.get(at) else return

      // The groups that were accepted don't stand in a proposal's way.
      proof a_proposal_is_still_open(merge, decided, proposals, groups, mapping)
      decided.accept(merge.variant, merge.standard)
      proof accepting_stays_on_the_way(merge, old decided, decided, proposals, groups, mapping)
    }
  }
}

// Labels that were one are still one.
spec fn only_merges(before: Mapping, after: Mapping) -> Bool {
  every first: Text {
    every second: Text {
      if before.clean(first) == before.clean(second) { after.clean(first) == after.clean(second) }
    }
  }
}

spec fn is_done(pick: Pick, decided: Mapping, proposals: [Merge], groups: [Group]) -> Bool {
  match pick {
    :group(at) => if groups.get(at) is some(group) {
      every member in group.members { decided.clean(member.label) == decided.clean(group.leader) }
    } else {
      true
    }
    :proposal(at) => if proposals.get(at) is some(merge) {
      decided.clean(merge.variant) == decided.clean(merge.standard)
    } else {
      true
    }
  }
}

spec fn has_all(picks: [Pick], proposals: [Merge], groups: [Group]) -> Bool {
  (every at in 0..groups.size { picks.any(pick => pick is :group(index) and index == at) })
    and every at in 0..proposals.size {
      picks.any(pick => pick is :proposal(index) and index == at)
    }
}

// A member's leader. Any other label stays as it is.
spec fn leader_for(label: Text, groups: [Group]) -> Text {
  opaque

  claim if is_member(groups, label) {
    any group in groups { has_member(group, label) and group.leader == result }
  } else {
    result == label
  }

  groups.first_where(group => has_member(group, label))?.leader else label
}

// No proposal, rejection or earlier decision involves a member, and no leader is one.
spec fn stand_aside(groups: [Group], proposals: [Merge], mapping: Mapping) -> Bool {
  (every merge in proposals { group_rules.has_no_member(merge, groups) })
    and (every pair in mapping.rejected {
      not is_member(groups, pair.0) and not is_member(groups, pair.1)
    })
    and (every label: Text {
      if is_member(groups, label) {
        not mapping.standard_of.has(label) and not is_member(groups, leader_for(label, groups))
      }
    })
    and every group in groups {
      not is_member(groups, group.leader)
        and every member in group.members { leader_for(member.label, groups) == group.leader }
    }
}

proof fn the_groups_stand_aside(groups: [Group], proposals: [Merge], mapping: Mapping) {
  require group_rules.are_apart(groups), group_rules.are_undecided(groups, mapping)
  require every merge in proposals { group_rules.has_no_member(merge, groups) }
  require chains.are_short_chains(proposals, mapping)
  claim stand_aside(groups, proposals, mapping)
  claim is_on_the_way(mapping, proposals, groups, mapping)
}

// How many proposals lie between a label and the end of its chain.
spec fn steps_left(label: Text, proposals: [Merge]) -> Int {
  if chains.target(label, proposals) is some(next) {
    1 + Int(chains.target(next, proposals) is not none)
  } else {
    0
  }
}

// Each label but a member has only moved along its chain, and each variant or member is as it was
// or has been folded as proposed.
spec fn is_on_the_way(
  decided: Mapping,
  proposals: [Merge],
  groups: [Group],
  mapping: Mapping,
) -> Bool {
  identical(decided.rejected, mapping.rejected)
    and (every label: Text {
      if is_member(groups, label) {
        decided.clean(label) == label
          or decided.clean(label) == decided.clean(leader_for(label, groups))
      } else {
        not is_member(groups, decided.clean(label))
          and chains.end(decided.clean(label), proposals)
            == chains.end(mapping.clean(label), proposals)
          and steps_left(decided.clean(label), proposals)
            <= steps_left(mapping.clean(label), proposals)
      }
    })
    and every merge in proposals {
      decided.clean(merge.variant) == merge.variant
        or decided.clean(merge.variant) == decided.clean(merge.standard)
    }
}

proof fn a_proposal_is_still_open(
  merge: Merge,
  decided: Mapping,
  proposals: [Merge],
  groups: [Group],
  mapping: Mapping,
) {
  require chains.join_no_rejected_pair(proposals, mapping), proposals.has(merge)
  require stand_aside(groups, proposals, mapping),
    is_on_the_way(decided, proposals, groups, mapping)
  claim decided.clean(merge.standard) != merge.variant
  claim not decided.keeps_apart(merge.variant, merge.standard)

  // The proposal's labels are bound for the same end.
  prove chains.end(decided.clean(merge.variant), proposals)
    == chains.end(decided.clean(merge.standard), proposals)

  // Those of a rejected pair never are.
  prove every pair in decided.rejected {
    chains.end(decided.clean(pair.0), proposals) != chains.end(decided.clean(pair.1), proposals)
  }
}

proof fn accepting_stays_on_the_way(
  merge: Merge,
  before: Mapping,
  after: Mapping,
  proposals: [Merge],
  groups: [Group],
  mapping: Mapping,
) {
  require chains.are_short_chains(proposals, mapping), proposals.has(merge)
  require stand_aside(groups, proposals, mapping)
  require is_on_the_way(before, proposals, groups, mapping),
    identical(after.rejected, before.rejected)
  require every label: Text {
    after.clean(label)
      == if before.clean(label) == merge.variant {
        before.clean(merge.standard)
      } else {
        before.clean(label)
      }
  }

  claim is_on_the_way(after, proposals, groups, mapping)
}

proof fn a_group_is_still_open(
  group: Group,
  members: [Text],
  decided: Mapping,
  proposals: [Merge],
  groups: [Group],
  mapping: Mapping,
) {
  require groups.has(group), every label: Text { members.has(label) == has_member(group, label) }
  require stand_aside(groups, proposals, mapping),
    is_on_the_way(decided, proposals, groups, mapping)
  claim decided.can_fold(members, group.leader)

  prove every label in members {
    is_member(groups, label) and leader_for(label, groups) == group.leader
  }
}

proof fn a_group_stays_on_the_way(
  group: Group,
  members: [Text],
  before: Mapping,
  after: Mapping,
  proposals: [Merge],
  groups: [Group],
  mapping: Mapping,
) {
  require groups.has(group), every label: Text { members.has(label) == has_member(group, label) }
  require stand_aside(groups, proposals, mapping), is_on_the_way(before, proposals, groups, mapping)
  require after.is_folding_of(before, members, group.leader)
  claim is_on_the_way(after, proposals, groups, mapping) and only_merges(before, after)
  claim every member in group.members { after.clean(member.label) == after.clean(group.leader) }

  prove every label: Text {
    after.clean(label) == before.clean(if members.has(label) { group.leader } else { label })
  }
}

proof fn every_pick_is_done(picks: [Pick], decided: Mapping, proposals: [Merge], groups: [Group]) {
  require has_all(picks, proposals, groups),
    every pick in picks { is_done(pick, decided, proposals, groups) }
  claim every merge in proposals {
    decided.clean(merge.variant) == decided.clean(merge.standard)
  }

  claim every group in groups {
    every member in group.members { decided.clean(member.label) == decided.clean(group.leader) }
  }
}

proof fn every_chain_is_followed(
  decided: Mapping,
  proposals: [Merge],
  groups: [Group],
  mapping: Mapping,
) {
  require chains.are_short_chains(proposals, mapping)
  require stand_aside(groups, proposals, mapping),
    is_on_the_way(decided, proposals, groups, mapping)
  require every merge in proposals {
    decided.clean(merge.variant) == decided.clean(merge.standard)
  }

  require every group in groups {
    mapping.clean(group.leader) == group.leader and every member in group.members {
      decided.clean(member.label) == decided.clean(group.leader)
    }
  }

  claim every label: Text {
    decided.clean(label) == chains.end(leader_for(mapping.clean(label), groups), proposals)
  }

  prove every merge in proposals { decided.clean(merge.variant) != merge.variant }

  prove every label: Text { chains.target(decided.clean(label), proposals) is none }
}
