// A review that first gathers the ways of writing each value into a group.

part proofs/grouped_review

import ./batch { Batch }
import ./chains
import ./group { Group, Member, has_member }
import ./group_rules { is_member }
import ./leaders
import ./mapping { Mapping }
import ./merge { Merge }
import ./review { Options, Review, Tie }
import ./rules { Column }

// The largest group comes first. The other lists are those of a `Review`, but they count each
// member's rows as its leader's, and name no member.
pub data GroupedReview {
  groups: List<Group> = [],
  proposals: List<Merge> = [],
  ties: List<Tie> = [],
  lookalikes: List<Merge> = [],
}

// Groups the labels that differ only in case or punctuation, and reviews what's left.
pub fn propose(mapping: Mapping, batch: Batch, options: Options = Options {}) -> GroupedReview {
  spec rows = mapping.apply(batch).batch
  claim every group in result.groups { group_rules.is_counted_right(group, rows) }
  claim group_rules.are_apart(result.groups)
  claim group_rules.are_undecided(result.groups, mapping)
  claim group_rules.fit_just_their_leaders(result.groups, mapping)
  claim any totals: Batch {
    group_rules.has_rows_moved(totals, result.groups, rows)
      and identical(result.lists(), review.propose(mapping, totals, options))
  }

  claim chains.join_no_rejected_pair(result.proposals, mapping)
  claim group_rules.names_no_member(result.lists(), result.groups)

  cleaned = mapping.apply(batch)
  leader_of = leaders.of_members(mapping, cleaned)
  (groups, totals) = gather(leader_of, cleaned.batch)
  proof the_groups_are_sound(groups, leader_of, mapping)
  rest = review.propose(mapping, totals, options)
  proof no_member_is_named(rest, groups, Column.of(mapping, totals, options))
  GroupedReview { groups, proposals: rest.proposals, ties: rest.ties, lookalikes: rest.lookalikes }
}

// Returns the groups, and the batch with each member's rows moved to its leader.
fn gather(leader_of: Map<Text, Text>, cleaned: Batch) -> (List<Group>, Batch) {
  proved require every member, leader in leader_of {
    cleaned.counts.has(member) and not leader_of.has(leader)
  }

  claim are_groups_of(result.0, leader_of)
  claim every group in result.0 { group_rules.is_counted_right(group, cleaned) }
  claim group_rules.has_rows_moved(result.1, result.0, cleaned)

  grouping = as_mapping(leader_of)
  totals = grouping.apply(cleaned).batch
  groups = groups_of(grouping, cleaned, totals)
  proof the_groups_have_their_members(groups, leader_of, grouping, cleaned, totals)
  proof the_rows_are_moved(groups, leader_of, grouping, cleaned, totals)
  prove every group in groups {
    group.total == group.leader_count + group.members.sum(member => member.count)
  } by {
    a_total_adds_up(group, grouping, cleaned, totals)
  }

  (groups, totals)
}

// Returns a mapping that only folds each member into its leader.
fn as_mapping(leader_of: Map<Text, Text>) -> Mapping {
  proved require every _, leader in leader_of { not leader_of.has(leader) }
  claim is_mapping_of(result, leader_of)

  var grouping = Mapping.new()
  for member, leader in leader_of {
    invariant every label: Text {
      grouping.clean(label)
        == if _rest.has(label) { label } else { leader_of.get(label) else label }
    }

    invariant every label: Text {
      if grouping.is_familiar(label) {
        leader_of.has(label) or any _, each in leader_of { each == label }
      }
    }

    grouping.accept(member, leader) catch _ { panic("no member is a leader") }
  }

  grouping
}

fn groups_of(grouping: Mapping, cleaned: Batch, totals: Batch) -> List<Group> {
  claim are_read_from(result, grouping, cleaned, totals)

  var groups = List<Group>()
  members_of = grouping.standards()
  for leader, labels in members_of {
    invariant groups.all_distinct(group => group.leader)
    invariant every group in groups { is_read_from(group, grouping, cleaned, totals) }
    invariant every label: Text {
      groups.any(group => group.leader == label) == (members_of.has(label) and not _rest.has(label))
    }

    members = labels.map(label => Member { label, count: cleaned.count(label) })
    prove every label: Text {
      members.any(member => member.label == label) == labels.has(label)
    }

    groups.push(Group {
      leader,
      leader_count: cleaned.count(leader),
      members,
      total: totals.count(leader),
    })
  }

  groups.sort_by(group => (-group.total, group.leader[..]))
  groups
}

// The three lists, for claims.
pub spec fn GroupedReview.lists(self) -> Review {
  Review { proposals: @proposals, ties: @ties, lookalikes: @lookalikes }
}
