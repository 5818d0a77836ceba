// The ways of writing one value, which a grouped review offers and a mapping accepts together.

import ./batch { Count }

// A label that fits its group's leader, and its own rows in the cleaned batch.
pub data Member { label: Text, count: Count }

// The members are in order of rank, and the total has their rows and the leader's own.
pub data Group { leader: Text, leader_count: Count, members: List<Member>, total: Count }

// Returns the leader, and then the members. Any of these can be the spelling to keep.
pub fn Group.labels(self) -> List<Text> {
  claim result == labels_of(self)

  [@leader] + @members.map(member => member.label)
}

pub spec fn labels_of(group: Group) -> [Text] {
  claim every label: Text { result.has(label) == is_in(group, label) }

  [group.leader] + group.members.map(member => member.label)
}

pub spec fn is_in(group: Group, label: Str) -> Bool {
  group.leader == label or has_member(group, label)
}

pub spec fn has_member(group: Group, label: Str) -> Bool {
  any member in group.members { member.label == label }
}
