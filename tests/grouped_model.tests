// Compares grouped reviews with a slow model of grouping. It takes the mapping and the ordinary
// review from the package, since model.tests checks those. Which labels fit is written out by hand.

import labelfold { Batch, Group, GroupedReview, Mapping, Member, Options }
import random
import ./helpers/steps { Step, take_step }

// With equal rows, the labels rank in this order. Those of one family differ only in case or
// punctuation, and look like the same other labels.
table Name       | label: Str   | family: Int {
  reordered      | "III Phase"  | 3
  late           | "Late"       | 5
  split          | "Phase I/II" | 2
  spaced         | "Phase III"  | 0
  joined         | "PhaseIII"   | 1
  mistyped       | "Phaze III"  | 4
  split_upper    | "PHASE I/II" | 2
  spaced_upper   | "PHASE-III"  | 0
  late_lower     | "late"       | 5
  joined_lower   | "phaseiii"   | 1
  mistyped_lower | "phaze iii"  | 4
  padded         | " Phase III" | 0
}

// "PhaseIII" fits both "Phase III" and "Phase I/II", which don't fit each other.
fn is_written_like(a: Name, b: Name) -> Bool {
  a.family == b.family or (min(a.family, b.family), max(a.family, b.family)) is (0, 1) | (1, 2)
}

fn differs_in_case(a: Name, b: Name) -> Bool {
  a.family == b.family and a != :spaced_upper and b != :spaced_upper
}

fn name_of(label: Str) -> Name {
  Name.all.first_where(name => name.label == label) else panic("an unknown label")
}

const options = Options { min_ratio: 3, popular_count: 9 }

// Each label's rows, or none if the batch lacks it.
const counts: List<Int?> = [none, 0, 1, 2, 3, 8, 30]

type Pick = Int where 0 <= it < 7
type Picks = [Pick; 12]

type Decision = Step<Name> where it is not (:withdraw(_, _) | :save_and_load)
type Decisions = List<Decision> where it.size <= 48

type Model { mapping: Mapping, cleaned: Batch }

fn Model.clean(self, name: Name) -> Name { name_of(@mapping.clean(name.label)) }

fn Model.count(self, name: Name) -> Int { @cleaned.count(name.label) }

fn Model.rejected(self) -> List<(Name, Name)> {
  @mapping.rejected.flat_map(((a, b)) => [(name_of(a), name_of(b)), (name_of(b), name_of(a))])
}

// A fit is at worst in punctuation, so only a spelling in another case can be closer than one.
fn Model.is_stopped(self, a: Name, b: Name, is_fit_in_case: Bool) -> Bool {
  (@rejected() + @rejected().map(((x, y)) => (@clean(x), @clean(y)))).any(((x, y)) => {
    [(x, a), (y, b)].all(((named, spelling)) => {
      spelling == named
        or (not is_fit_in_case
          and differs_in_case(named, spelling)
          and not @mapping.keeps_apart(named.label, spelling.label))
    })
  })
}

fn Model.fits(self, name: Name, leader: Name) -> Bool {
  ways = Name.all.filter(each => @clean(each) == leader and is_written_like(name, each))
  not ways.is_empty()
    and not @is_stopped(name, leader, ways.any(each => differs_in_case(name, each)))
}

fn Model.unfamiliar_by_rank(self) -> List<Name> {
  Name.all
    .filter(name => @cleaned.counts.has(name.label) and not @mapping.is_familiar(name.label))
    .sorted_by(name => (-@count(name), Int(name)))
}

fn Model.leaders(self) -> List<Name> {
  var leaders = Name.all.filter(name => @mapping.is_familiar(name.label) and @clean(name) == name)
  for name in @unfamiliar_by_rank() {
    if @rejected().any(pair => pair.0 == name) or not leaders.any(leader => @fits(name, leader)) {
      leaders.push(name)
    }
  }

  leaders
}

fn Model.groups(self) -> List<Group> {
  leaders = @leaders()
  others = @unfamiliar_by_rank().filter(name => not leaders.has(name))
  var groups = List<Group>()
  for leader in leaders {
    members = others.filter(name => leaders.filter(each => @fits(name, each)) == [leader])
    if members.is_empty() { continue }
    groups.push(Group {
      leader: leader.label,
      leader_count: @count(leader),
      members: members.map(name => Member { label: name.label, count: @count(name) }),
      total: @count(leader) + members.sum(name => @count(name)),
    })
  }

  groups.sorted_by(group => (-group.total, group.leader[..]))
}

fn Model.review(self) -> GroupedReview {
  groups = @groups()
  var moved = Batch.new()
  for label, count in @cleaned.counts {
    group = groups.first_where(each => each.members.any(member => member.label == label))
    moved.add(group?.leader else label, count)
  }

  rest = labelfold.propose(@mapping, moved, options)
  GroupedReview { groups, proposals: rest.proposals, ties: rest.ties, lookalikes: rest.lookalikes }
}

// Accepts all the groups and proposals, in a random order.
fn accept_all(take mapping: Mapping, review: GroupedReview, edit rng: random.Rng) -> Mapping {
  var order = List.filled_by(review.groups.size + review.proposals.size, at => at)
  rng.shuffle(edit order)
  for at in order {
    if review.groups.get(at) is some(group) {
      mapping.accept_group(group)
    } else {
      merge = review.proposals[at - review.groups.size]
      mapping.accept(merge.variant, merge.standard)
    }
  }

  mapping
}

fn expect_agreement(mapping: Mapping, picks: Picks, edit rng: random.Rng) {
  rows = Name.all.filter_map(name => counts[picks[Int(name)]].map(count => (name.label, count)))
  batch = Batch.of(rows)
  review = labelfold.propose_grouped(mapping, batch, options)
  expect review == Model { mapping, cleaned: mapping.apply(batch).batch }.review()
  expect labelfold.propose_grouped(mapping, Batch.of(rows.reversed()), options) == review
  expect accept_all(mapping, review, edit rng) == accept_all(mapping, review, edit rng)

  // Whichever spelling is kept, it gets the rows that the group promised.
  for group in review.groups {
    for keep in group.labels() {
      var decided = copy mapping
      decided.accept_group(group, keep)
      expect decided.apply(batch).batch.count(keep) == group.total
    }
  }
}

test "a grouped review agrees with the model after every step" (
  steps: Decisions,
  picks: Picks,
  seed: u64,
) {
  var mapping = Mapping.new(), rng = random.new(seed)
  expect_agreement(mapping, picks, edit rng)
  for step in steps {
    _ = take_step(edit mapping, step, name => name.label)
    expect_agreement(mapping, picks, edit rng)
  }
}

// Long histories leave few labels that can be members.
test "a grouped review agrees with the model, whichever pair is rejected" (
  step: Decision,
  picks: Picks,
  seed: u64,
) {
  var rng = random.new(seed)
  for first in Name.all {
    for second in Name.all[Int(first) + 1..] {
      var mapping = Mapping.new()
      mapping.reject(first.label, second.label)
      _ = take_step(edit mapping, step, name => name.label)
      expect_agreement(mapping, picks, edit rng)
    }
  }
}
