// A review that first gathers the ways of writing each value into a group.

import ./batch { Batch, Count }
import ./leaders
import ./mapping { Mapping }
import ./review { Options, Tie }
import ./standards { Merge }

// A label that fits its group's leader, and its own rows in the cleaned batch.
pub data Member { label: Text, count: Count }

// The members are in order of rank, and the total has their rows and the leader's own.
pub data Group { leader: Text, leader_count: Count, members: List<Member>, total: Count }

// Returns the leader, and then the members. Any of these can be the spelling to keep.
pub fn Group.labels(self) -> List<Text> { [@leader] + @members.map(member => member.label) }

// The largest group comes first. The other lists are those of a `Review`, but they count each
// member's rows as its leader's, and name no member.
pub data GroupedReview {
  groups: List<Group> = [],
  proposals: List<Merge> = [],
  ties: List<Tie> = [],
  lookalikes: List<Merge> = [],
}

// Groups the labels that differ only in case or punctuation, and reviews what's left.
pub fn propose(mapping: Mapping, batch: Batch, options: Options = Options {}) -> GroupedReview {
  cleaned = mapping.apply(batch)
  grouping = as_mapping(leaders.of_members(mapping, cleaned))
  totals = grouping.apply(cleaned.batch).batch
  rest = review.propose(mapping, totals, options)
  GroupedReview {
    groups: groups_of(grouping, cleaned.batch, totals),
    proposals: rest.proposals,
    ties: rest.ties,
    lookalikes: rest.lookalikes,
  }
}

// Returns a mapping that only folds each member into its leader.
fn as_mapping(leader_of: Map<Text, Text>) -> Mapping {
  var grouping = Mapping.new()
  for member, leader in leader_of {
    grouping.accept(member, leader) catch _ { panic("no member is a leader") }
  }

  grouping
}

fn groups_of(grouping: Mapping, cleaned: Batch, totals: Batch) -> List<Group> {
  var groups = grouping.standards().map((leader, members) => Group {
    leader,
    leader_count: cleaned.count(leader),
    members: members.map(label => Member { label, count: cleaned.count(label) }),
    total: totals.count(leader),
  })

  groups.sort_by(group => (-group.total, group.leader[..]))
  groups
}
