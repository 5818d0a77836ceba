// What a grouped review has to say, in the terms of rules.stet. Nothing here runs.

import ./batch { Batch }
import ./group { Group, has_member, is_in }
import ./keys { has_real_size }
import ./likeness { Difference }
import ./mapping { Mapping }
import ./merge { Merge }
import ./review { Review }
import ./rules

// Whether a label differs only in case or punctuation from a leader, or from a variant that was
// folded into it, and no rejection stops that match.
pub spec fn is_fit(mapping: Mapping, label: Str, leader: Str) -> Bool {
  opaque
  is_unstopped_match(mapping, label, leader, :case)
    or is_unstopped_match(mapping, label, leader, :punctuation)
}

spec fn is_unstopped_match(
  mapping: Mapping,
  label: Str,
  leader: Str,
  difference: Difference,
) -> Bool {
  rules.looks_like(mapping, label, leader, difference)
    and not rules.is_rejected(mapping, label, leader, difference)
}

pub spec fn is_named_in_a_rejection(mapping: Mapping, label: Str) -> Bool {
  any pair in mapping.rejected { pair.0 == label or pair.1 == label }
}

pub spec fn is_standard(mapping: Mapping, label: Str) -> Bool {
  mapping.standard_of.get(label) == label
}

pub spec fn is_member(groups: [Group], label: Str) -> Bool {
  any group in groups { has_member(group, label) }
}

// Each group lists a label once, with its real rows, and its total is their sum.
pub spec fn is_counted_right(group: Group, cleaned: Batch) -> Bool {
  group.members.size > 0
    and group.members.all_distinct(member => member.label)
    and group.leader_count == cleaned.count(group.leader)
    and (every member in group.members { member.count == cleaned.count(member.label) })
    and group.total == group.leader_count + group.members.sum(member => member.count)
}

// Rule 12. No label is in two groups, or is both a leader and a member.
pub spec fn are_apart(groups: [Group]) -> Bool {
  groups.all_distinct(group => group.leader) and every group in groups {
    not is_member(groups, group.leader) and every other in groups {
      every member in group.members {
        if has_member(other, member.label) { other.leader == group.leader }
      }
    }
  }
}

// The user has decided nothing about any member, and hasn't folded any leader.
pub spec fn are_undecided(groups: [Group], mapping: Mapping) -> Bool {
  every group in groups {
    mapping.clean(group.leader) == group.leader and every member in group.members {
      not mapping.is_familiar(member.label) and not is_named_in_a_rejection(mapping, member.label)
    }
  }
}

// Rule 12. No group has both labels of a rejected pair, or the standard forms that they now have.
pub spec fn hold_no_rejected_pair(groups: [Group], mapping: Mapping) -> Bool {
  every group in groups {
    every pair in mapping.rejected {
      not (is_in(group, mapping.clean(pair.0)) and is_in(group, mapping.clean(pair.1)))
    }
  }
}

// Each member fits its leader, and no other standard form or group's leader.
pub spec fn fit_just_their_leaders(groups: [Group], mapping: Mapping) -> Bool {
  every group in groups {
    every member in group.members {
      is_fit(mapping, member.label, group.leader) and every other: Text {
        if is_fit(mapping, member.label, other)
            and (is_standard(mapping, other) or groups.any(each => each.leader == other)) {
          other == group.leader
        }
      }
    }
  }
}

// `totals` is the cleaned batch, with each member's rows moved to its leader.
pub spec fn has_rows_moved(totals: Batch, groups: [Group], cleaned: Batch) -> Bool {
  totals.total == cleaned.total
    and (every group in groups { totals.counts.get(group.leader) == group.total })
    and every label: Text {
      if is_member(groups, label) {
        cleaned.counts.has(label) and not totals.counts.has(label)
      } else {
        groups.any(group => group.leader == label)
          or totals.counts.get(label) == cleaned.counts.get(label)
      }
    }
}

pub spec fn names_no_member(review: Review, groups: [Group]) -> Bool {
  (every merge in review.proposals { has_no_member(merge, groups) })
    and (every merge in review.lookalikes { has_no_member(merge, groups) })
    and every tie in review.ties {
      every merge in tie.choices { has_no_member(merge, groups) }
    }
}

pub spec fn has_no_member(merge: Merge, groups: [Group]) -> Bool {
  not is_member(groups, merge.variant) and not is_member(groups, merge.standard)
}
