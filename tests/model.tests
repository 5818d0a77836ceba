// Runs the package beside a slow model, through generated histories of decisions and batches. The
// model calls nothing of the package's: how alike its few labels are is written out by hand.

import labelfold { Batch, Mapping, Merge, Options }

// Labels of one family differ only in formatting.
table Name   | label: Str | family: Int {
  iran       | "Iran"     | 0
  iran_lower | "iran"     | 0
  iraq       | "Iraq"     | 1
  iraq_upper | "IRAQ"     | 1
  irak       | "Irak"     | 2
  iran_air   | "Iran Air" | 3
  air_iran   | "Air Iran" | 3
  ira        | "Ira"      | 4
}

fn distance(a: Name, b: Name) -> Int? {
  match (min(a.family, b.family), max(a.family, b.family)) {
    (0, 0) | (1, 1) => 0
    (3, 3) => 2
    (0, 1) | (0, 2) | (1, 2) => 3
    (0, 3) | (0, 4) | (1, 4) | (2, 4) => 4
    (3, 4) if a == :iran_air or b == :iran_air => 4
    else => none
  }
}

// The counts lie on both sides of each threshold.
const options = Options { min_ratio: 3, popular_count: 9 }
const counts = [0, 1, 2, 3, 4, 6, 8, 9, 30]

type Pick = Int where 0 <= it < 9
type Picks = [Pick; 8]

type Step =
  | approve(Name)
  | accept(Name, Name)
  | reject(Name, Name)
  | forget(Name)
  | withdraw(Name, Name)
  | save_and_load

type Model { standard_of: [Name?; 8] = [none; 8], rejected: List<(Name, Name)> = [] }

fn Model.clean(self, name: Name) -> Name { @standard_of[Int(name)] else name }

fn Model.knows(self, name: Name) -> Bool { @standard_of[Int(name)] is not none }

// Returns the model after a step, or none if the step has to be refused.
fn Model.after(self, step: Step) -> Model? {
  var next = copy self
  match step {
    :approve(name) => {
      if @clean(name) != name { return none }
      next.standard_of[Int(name)] = name
    }
    :accept(variant, standard) => {
      target = @clean(standard)
      if @clean(variant) != variant and @clean(variant) != target { return none }
      if target == variant and standard != variant { return none }
      for name in Name.all {
        if @clean(name) == variant or name == target { next.standard_of[Int(name)] = target }
      }
    }
    :reject(a, b) => next.rejected.push((a, b))
    :forget(gone) => for name in Name.all {
      if name == gone or @clean(name) == gone { next.standard_of[Int(name)] = none }
    }
    :withdraw(a, b) => next.rejected.retain(pair => pair != (a, b) and pair != (b, a))
    :save_and_load => {}
  }

  if next.rejected.any(((a, b)) => next.clean(a) == next.clean(b)) { none } else { next }
}

fn Model.count(self, name: Name, picks: Picks) -> Int {
  Name.all.filter(each => @clean(each) == name).sum(each => counts[picks[Int(each)]])
}

fn Model.is_rejected(self, a: Name, b: Name) -> Bool {
  pairs = @rejected.map(((x, y)) => (@clean(x), @clean(y)))
  (pairs + pairs.map(((x, y)) => (y, x))).any(((x, y)) => {
    if x.family == y.family {
      (x, y) == (a, b)
    } else {
      (x.family, y.family) == (a.family, b.family)
    }
  })
}

fn Model.distance_to(self, name: Name, standard: Name) -> Int? {
  if @is_rejected(name, standard) { return none }
  Name.all
    .filter(each => each == standard or (@clean(each) == standard and each.family == name.family))
    .filter_map(each => distance(name, each))
    .min()
}

fn Model.may_fold(self, name: Name, standard: Name, picks: Picks) -> Bool {
  weight = max(@count(standard, picks), if @knows(standard) { 9 } else { 0 })
  @count(name, picks) < 9 and @count(name, picks) * 3 <= weight
}

fn Model.is_standard(self, name: Name, picks: Picks) -> Bool {
  if @knows(name) { return @clean(name) == name }
  @count(name, picks) >= 2 and not Name.all.any(other => {
    other != name
      and @may_fold(name, other, picks)
      and @distance_to(name, other) is not none
      and @is_standard(other, picks)
  })
}

// Returns the closest standard forms to a variant, and nothing for any other label.
fn Model.choices(self, name: Name, picks: Picks) -> List<Name> {
  if @knows(name) or @is_standard(name, picks) { return [] }
  standards = Name.all.filter(other => @is_standard(other, picks))
  best = standards.filter_map(other => @distance_to(name, other)).min() else return []
  standards.filter(other => @distance_to(name, other) == best)
}

fn Model.target(self, name: Name, picks: Picks) -> Name? {
  [only] = @choices(name, picks) else return none
  if @may_fold(name, only, picks) { only } else { none }
}

fn Model.proposal(self, name: Name, picks: Picks) -> Name? {
  target = try @target(name, picks)
  rivals = Name.all.filter(other => @rejected.has((name, other)) or @rejected.has((other, name)))
  if rivals.any(other => @target(other, picks) == target) { none } else { target }
}

fn take_step(edit mapping: Mapping, step: Step) -> Bool {
  {
    match step {
      :approve(name) => mapping.approve(name.label)
      :accept(a, b) => mapping.accept(a.label, b.label)
      :reject(a, b) => mapping.reject(a.label, b.label)
      :forget(name) => mapping.forget(name.label)
      :withdraw(a, b) => _ = mapping.withdraw_rejection(a.label, b.label)
      :save_and_load => mapping = Mapping.from_json(mapping.to_json())
    }
  } catch labelfold.Conflict(_) {
    return false
  }

  true
}

fn standards_for(name: Name, merges: [Merge]) -> List<Text> {
  merges.filter(merge => merge.variant == name.label).map(merge => merge.standard).sorted()
}

fn labels(names: [Name]) -> List<Text> { names.map(name => "{name.label}").sorted() }

fn expect_agreement(mapping: Mapping, model: Model, picks: Picks) {
  rows = Name.all.map(name => (name.label, counts[picks[Int(name)]]))
  batch = Batch.of(rows)
  cleaned = mapping.apply(batch)
  review = labelfold.propose(mapping, batch, options)
  tied = review.ties.flat_map(tie => tie.choices)
  for name in Name.all {
    expect mapping.clean(name.label) == model.clean(name).label
    expect cleaned.batch.count(name.label) == model.count(name, picks)
    expect cleaned.unfamiliar.has(name.label) == not model.knows(name)

    choices = model.choices(name, picks)
    proposal = model.proposal(name, picks)
    expect standards_for(name, review.proposals) == labels(choices.filter(each => proposal == each))
    expect standards_for(name, tied) == if choices.size > 1 { labels(choices) } else { [] }
    if not model.is_standard(name, picks) {
      is_apart = choices.size == 1 and proposal is none
      expect standards_for(name, review.lookalikes) == if is_apart { labels(choices) } else { [] }
    }
  }

  // The order of the rows makes no difference.
  expect labelfold.propose(mapping, Batch.of(rows.reversed()), options) == review

  // The proposals can all be accepted together.
  var accepting = copy mapping
  for merge in review.proposals { accepting.accept(merge.variant, merge.standard) }
  expect review.proposals.all(merge => accepting.clean(merge.variant) == merge.standard)
}

test "the package agrees with the model after every step" (steps: List<Step>, picks: Picks) {
  var mapping = Mapping.new(), model = Model {}
  expect_agreement(mapping, model, picks)
  for step in steps {
    next = model.after(step)
    expect take_step(edit mapping, step) == (next is not none)
    if next is some(changed) { model = changed }
    expect_agreement(mapping, model, picks)
  }
}

test "rejecting whatever is offered never brings the same merge back" (picks: Picks) {
  batch = Batch.of(Name.all.map(name => (name.label, counts[picks[Int(name)]])))
  var mapping = Mapping.new(), seen = Set<List<Text>>()
  loop {
    review = labelfold.propose(mapping, batch, options)
    offered = review.proposals + review.ties.flat_map(tie => tie.choices) + review.lookalikes
    if offered.is_empty() { return }
    for merge in offered {
      expect seen.put([merge.variant, merge.standard].sorted())
      mapping.reject(merge.variant, merge.standard)
    }
  }
}
