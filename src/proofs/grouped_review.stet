// Why the groups say just which leader each member has, and count every row once.

part of grouped_review

// `grouping` folds each member into its leader, and knows no other label.
spec fn is_mapping_of(grouping: Mapping, leader_of: Map<Text, Text>) -> Bool {
  (every label: Text { grouping.clean(label) == (leader_of.get(label) else label) })
    and every label: Text {
      if grouping.is_familiar(label) {
        leader_of.has(label) or any _, leader in leader_of { leader == label }
      }
    }
}

// What `apply` claims. A program that relies on our claims can't prove a lemma that calls it.
spec fn are_totals_of(totals: Batch, grouping: Mapping, cleaned: Batch) -> Bool {
  totals.total == cleaned.total
    and grouping.is_cleaning_of(totals, cleaned.counts.entry_list())
    and every label: Text {
      totals.counts.has(label)
        == any source, _ in cleaned.counts { grouping.clean(source) == label }
    }
}

// There's a group for each standard form of `grouping`, with its variants as the members.
spec fn are_read_from(groups: [Group], grouping: Mapping, cleaned: Batch, totals: Batch) -> Bool {
  groups.all_distinct(group => group.leader)
    and (every label: Text {
      groups.any(group => group.leader == label) == group_rules.is_standard(grouping, label)
    })
    and every group in groups { is_read_from(group, grouping, cleaned, totals) }
}

spec fn is_read_from(group: Group, grouping: Mapping, cleaned: Batch, totals: Batch) -> Bool {
  group.leader_count == cleaned.count(group.leader)
    and group.total == totals.count(group.leader)
    and group.members.all_distinct(member => member.label)
    and (every member in group.members { member.count == cleaned.count(member.label) })
    and every label: Text {
      has_member(group, label) == (label != group.leader and grouping.clean(label) == group.leader)
    }
}

spec fn are_groups_of(groups: [Group], leader_of: Map<Text, Text>) -> Bool {
  groups.all_distinct(group => group.leader)
    and (every _, leader in leader_of { groups.any(group => group.leader == leader) })
    and every group in groups {
      group.members.size > 0 and every label: Text {
        has_member(group, label) == (leader_of.get(label) == group.leader)
      }
    }
}

proof fn the_groups_have_their_members(
  groups: [Group],
  leader_of: Map<Text, Text>,
  grouping: Mapping,
  cleaned: Batch,
  totals: Batch,
) {
  require every _, leader in leader_of { not leader_of.has(leader) }
  require is_mapping_of(grouping, leader_of), are_read_from(groups, grouping, cleaned, totals)
  claim are_groups_of(groups, leader_of)

  prove every group in groups {
    group_rules.is_standard(grouping, group.leader)
      and any _, leader in leader_of { leader == group.leader }
  }
}

proof fn a_total_adds_up(group: Group, grouping: Mapping, cleaned: Batch, totals: Batch) {
  require are_totals_of(totals, grouping, cleaned)
  require is_read_from(group, grouping, cleaned, totals),
    grouping.clean(group.leader) == group.leader
  claim group.total == group.leader_count + group.members.sum(member => member.count)

  rows = cleaned.counts.entry_list()
  members_add_up(group.members, cleaned)
  one_row_has_the_count(group.leader, cleaned)
  prove every row in rows {
    (grouping.clean(row.key) == group.leader)
      == (row.key == group.leader or group.members.any(member => member.label == row.key))
  }
}

proof fn members_add_up(members: [Member], batch: Batch) {
  require members.all_distinct(member => member.label)
  require every member in members { member.count == batch.count(member.label) }
  claim members.sum(member => member.count)
    == batch.counts.entry_list()
      .sum(row => if members.any(member => member.label == row.key) { row.value } else { 0 })

  if members.last() is some(last) {
    members_add_up(members[..members.size - 1], batch)
    one_row_has_the_count(last.label, batch)
  }
}

proof fn one_row_has_the_count(label: Text, batch: Batch) {
  claim (batch.counts.get(label) else 0)
    == batch.counts.entry_list().sum(row => if row.key == label { row.value } else { 0 })
}

proof fn the_rows_are_moved(
  groups: [Group],
  leader_of: Map<Text, Text>,
  grouping: Mapping,
  cleaned: Batch,
  totals: Batch,
) {
  require are_totals_of(totals, grouping, cleaned)
  require every member, leader in leader_of {
    cleaned.counts.has(member) and not leader_of.has(leader)
  }

  require is_mapping_of(grouping, leader_of), are_groups_of(groups, leader_of)
  require every group in groups { group.total == totals.count(group.leader) }
  claim group_rules.has_rows_moved(totals, groups, cleaned)

  prove every group in groups { totals.counts.has(group.leader) } by {
    prove has_member(group, group.members[0].label)
  }
}

proof fn the_groups_are_sound(groups: [Group], leader_of: Map<Text, Text>, mapping: Mapping) {
  require are_groups_of(groups, leader_of), leaders.are_sound(leader_of, mapping)
  claim group_rules.are_apart(groups)
  claim group_rules.are_undecided(groups, mapping)
  claim group_rules.fit_just_their_leaders(groups, mapping)

  prove every group in groups { leader_of.get(group.members[0].label) == group.leader }

  prove every group in groups {
    every member in group.members { leader_of.get(member.label) == group.leader }
  }
}

// A review names only the labels of its batch and the mapping's standard forms.
proof fn no_member_is_named(rest: Review, groups: [Group], column: Column) {
  require column.is_answered_by(rest), group_rules.are_undecided(groups, column.mapping)
  require every label: Text {
    if is_member(groups, label) { not column.cleaned.counts.has(label) }
  }

  claim group_rules.names_no_member(rest, groups)

  prove every merge: Merge {
    if column.is_choice(merge) {
      not is_member(groups, merge.variant) and not is_member(groups, merge.standard)
    }
  }
}
