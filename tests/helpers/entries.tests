// Writes a review out, with a line for each entry, in the order that the review has them:
//
//   580: Sales (500) with sales (60), SALES (20)
//   big-apple (2) > New York (0), punctuation via Big Apple
//   tie: Irak (1) > Iran (90), one_typo or Irak (1) > Iraq (60), one_typo
//   apart: Iraq (60) > Iran (90), one_typo

import labelfold { Batch, Group, Mapping, Merge, Options, Tie }

pub fn ordinary(
  rows: [(Str, Int)],
  mapping: Mapping = Mapping.new(),
  options: Options = Options {},
) -> List<Text> {
  review = labelfold.propose(mapping, Batch.of(rows), options)
  describe_lists(review.proposals, review.ties, review.lookalikes)
}

pub fn grouped(
  rows: [(Str, Int)],
  mapping: Mapping = Mapping.new(),
  options: Options = Options {},
) -> List<Text> {
  review = labelfold.propose_grouped(mapping, Batch.of(rows), options)
  review.groups.map(describe_group)
    + describe_lists(review.proposals, review.ties, review.lookalikes)
}

pub fn expect_of_both(rows: [(Str, Int)], mapping: Mapping, entries: [Text]) {
  expect ordinary(rows, mapping) == entries
  expect grouped(rows, mapping) == entries
}

fn describe_group(group: Group) -> Text {
  members = group.members.map(member => "{member.label} ({member.count})").join(", ")
  "{group.total}: {group.leader} ({group.leader_count}) with {members}"
}

fn describe_lists(proposals: [Merge], ties: [Tie], lookalikes: [Merge]) -> List<Text> {
  proposals.map(describe)
    + ties.map(tie => "tie: {tie.choices.map(describe).join(" or ")}")
    + lookalikes.map(merge => "apart: {describe(merge)}")
}

fn describe(merge: Merge) -> Text {
  variant = "{merge.variant} ({merge.variant_count})"
  way = if merge.via is some(accepted) { " via {accepted}" } else { "" }
  "{variant} > {merge.standard} ({merge.standard_count}), {merge.difference}{way}"
}
