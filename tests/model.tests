// Runs the package beside a slow model, through generated histories of decisions and batches. The
// model calls nothing of the package's: how alike its few labels are is written out by hand.

import labelfold { Batch, Mapping, Merge, Options }
import ./helpers/steps { Step, take_step }

// Labels of one family differ only in formatting.
table Name   | label: Str | family: Int {
  iran       | "Iran"     | 0
  iran_lower | "iran"     | 0
  iraq       | "Iraq"     | 1
  iraq_upper | "IRAQ"     | 1
  irak       | "Irak"     | 2
  iran_air   | "Iran Air" | 3
  lower_air  | "iran air" | 3
  dashed_air | "Iran-Air" | 3
  air_iran   | "Air Iran" | 3
  ira        | "Ira"      | 4
}

fn distance(a: Name, b: Name) -> Int? {
  match (min(a.family, b.family), max(a.family, b.family)) {
    (0, 0) | (1, 1) => 0
    (3, 3) if a == :air_iran or b == :air_iran => 2
    (3, 3) if a == :dashed_air or b == :dashed_air => 1
    (3, 3) => 0
    (0, 1) | (0, 2) | (1, 2) => 3
    (0, 3) | (0, 4) | (1, 4) | (2, 4) => 4
    (3, 4) if a != :air_iran and b != :air_iran => 4
    else => none
  }
}

// The counts lie on both sides of each threshold.
const options = Options { min_ratio: 3, popular_count: 9 }
const counts = [0, 1, 2, 3, 4, 6, 8, 9, 30]

type Pick = Int where 0 <= it < 9
type Picks = [Pick; 10]

type Model { standard_of: [Name?; 10] = [none; 10], rejected: List<(Name, Name)> = [] }

fn Model.clean(self, name: Name) -> Name { @standard_of[Int(name)] else name }

fn Model.knows(self, name: Name) -> Bool { @standard_of[Int(name)] is not none }

// Returns the model after a step, or none if the step has to be refused.
fn Model.after(self, step: Step<Name>) -> Model? {
  var next = copy self
  match step {
    :approve(name) => {
      if @clean(name) != name { return none }
      next.standard_of[Int(name)] = name
    }
    :accept(variant, standard) => {
      target = @clean(standard)
      if @clean(variant) != variant and @clean(variant) != target { return none }
      if target == variant and standard != variant { return none }
      for name in Name.all {
        if @clean(name) == variant or name == target { next.standard_of[Int(name)] = target }
      }
    }
    :reject(a, b) => next.rejected.push((a, b))
    :rename(from, to, retire) => {
      if not @knows(from) or @clean(from) != from { return none }
      if @knows(to) and @clean(to) != from { return none }
      for name in Name.all {
        if @clean(name) == from or name == to { next.standard_of[Int(name)] = to }
      }

      if retire and from != to {
        next.standard_of[Int(from)] = none
        for rival in @rivals(from) {
          if rival != to { next.rejected.push((rival, to)) }
        }
      }
    }
    :forget(gone) => for name in Name.all {
      if name == gone or @clean(name) == gone { next.standard_of[Int(name)] = none }
    }
    :withdraw(a, b) => next.rejected.retain(pair => pair != (a, b) and pair != (b, a))
    :save_and_load => {}
  }

  if next.rejected.any(((a, b)) => next.clean(a) == next.clean(b)) { none } else { next }
}

fn Model.count(self, name: Name, picks: Picks) -> Int {
  Name.all.filter(each => @clean(each) == name).sum(each => counts[picks[Int(each)]])
}

fn Model.keeps_apart(self, a: Name, b: Name) -> Bool {
  @rejected.any(((x, y)) => {
    (@clean(x), @clean(y)) == (@clean(a), @clean(b))
      or (@clean(y), @clean(x)) == (@clean(a), @clean(b))
  })
}

// Whether a rejection that names one label reaches this spelling, in a match of this distance.
fn Model.reaches(self, named: Name, spelling: Name, steps: Int) -> Bool {
  spelling == named
    or (spelling.family == named.family
      and distance(named, spelling) is some(own)
      and own < steps
      and not @keeps_apart(named, spelling))
}

fn Model.is_stopped(self, a: Name, b: Name, steps: Int) -> Bool {
  @rejected.any(((x, y)) => {
    [(x, y), (y, x), (@clean(x), @clean(y)), (@clean(y), @clean(x))].any(
      ((first, second)) => @reaches(first, a, steps) and @reaches(second, b, steps)
    )
  })
}

fn Model.distance_to(self, name: Name, standard: Name) -> Int? {
  steps = try Name.all
    .filter(each => each == standard or (@clean(each) == standard and each.family == name.family))
    .filter_map(each => distance(name, each))
    .min()
  if @is_stopped(name, standard, steps) { none } else { steps }
}

fn Model.may_fold(self, name: Name, standard: Name, picks: Picks) -> Bool {
  weight = max(@count(standard, picks), if @knows(standard) { 9 } else { 0 })
  @count(name, picks) < 9 and @count(name, picks) * 3 <= weight
}

fn Model.is_close(self, name: Name, other: Name) -> Bool {
  @distance_to(name, other) is some(steps) and steps < 4
}

fn Model.closest(self, name: Name, others: [Name]) -> List<Name> {
  best = others.filter_map(other => @distance_to(name, other)).min() else return []
  others.filter(other => @distance_to(name, other) == best)
}

type Role = standard | doubtful | variant

// One batch under review.
type Sheet { model: Model, picks: Picks, roles: [Role; 10] }

// A label's role depends only on the mapping's standard forms and on the more common labels.
fn Sheet.of(model: Model, picks: Picks) -> Sheet {
  var sheet = Sheet { model, picks, roles: [:variant; 10] }
  for name in Name.all.sorted_by(each => (not model.knows(each), -model.count(each, picks))) {
    sheet.roles[Int(name)] = sheet.role_for(name)
  }

  sheet
}

fn Sheet.count(self, name: Name) -> Int { @model.count(name, @picks) }

fn Sheet.role(self, name: Name) -> Role { @roles[Int(name)] }

fn Sheet.role_for(self, name: Name) -> Role {
  if @model.knows(name) {
    return if @model.clean(name) == name { :standard } else { :variant }
  }

  if @count(name) < 2 { return :variant }
  above = @matches(name).filter(other => @model.knows(other) or @count(other) > @count(name))
  if not above.any(other => @model.may_fold(name, other, @picks)) { return :standard }
  if not above.any(other => @model.is_close(name, other)) { return :doubtful }
  nearest = @model.closest(name, above)
  if nearest.any(other => @model.distance_to(name, other) == 0) { return :variant }
  if nearest.any(other => @model.may_fold(name, other, @picks)) { :variant } else { :doubtful }
}

// Whether `name` is unfamiliar, has fewer rows than `other`, and differs from it closely.
fn Sheet.is_spelling_of(self, name: Name, other: Name) -> Bool {
  not @model.knows(name) and @count(name) < @count(other) and @model.is_close(name, other)
}

// Returns the labels that look like this one, and count as standard forms for it.
fn Sheet.matches(self, name: Name) -> List<Name> {
  Name.all.filter(other => {
    other != name and @model.distance_to(name, other) is not none and match @role(other) {
      :standard => not (@role(name) == :doubtful and @is_spelling_of(other, name))
      :doubtful => @is_spelling_of(name, other)
      :variant => false
    }
  })
}

// Returns the closest matches of an unfamiliar label. A standard form has only those ahead of it.
fn Sheet.choices(self, name: Name) -> List<Name> {
  if @model.knows(name) { return [] }
  matches = @matches(name).filter(other => {
    @role(name) != :standard
      or @model.knows(other)
      or (-@count(other), other.label) < (-@count(name), name.label)
  })

  @model.closest(name, matches)
}

fn Sheet.target(self, name: Name) -> Name? {
  [only] = @choices(name) else return none
  if @model.may_fold(name, only, @picks) { only } else { none }
}

// Where each label is folded, if it is.
type Targets = [Name?; 10]

fn destination(name: Name, targets: Targets) -> Name {
  if targets[Int(name)] is some(next) { destination(next, targets) } else { name }
}

fn Model.rivals(self, name: Name) -> List<Name> {
  Name.all.filter(other => @rejected.has((name, other)) or @rejected.has((other, name)))
}

fn Sheet.proposals(self) -> Targets {
  var wanted: Targets = [none; 10]
  for name in Name.all { wanted[Int(name)] = @target(name) }

  // A rejected pair isn't folded into one standard form.
  var allowed = wanted
  for name in Name.all {
    if @model.rivals(name).any(other => wanted[Int(other)] == wanted[Int(name)]) {
      allowed[Int(name)] = none
    }
  }

  // Nor is it joined by a chain, whose second step is the loose guess.
  var proposed = allowed
  for name in Name.all {
    middle = allowed[Int(name)] else continue
    end = destination(name, allowed)
    if @model.rivals(name).any(other => destination(@model.clean(other), allowed) == end) {
      proposed[Int(middle)] = none
    }
  }

  proposed
}

fn standards_for(name: Name, merges: [Merge]) -> List<Text> {
  merges.filter(merge => merge.variant == name.label).map(merge => merge.standard).sorted()
}

fn labels(names: [Name]) -> List<Text> { names.map(name => "{name.label}").sorted() }

fn expect_agreement(mapping: Mapping, model: Model, picks: Picks) {
  rows = Name.all.map(name => (name.label, counts[picks[Int(name)]]))
  batch = Batch.of(rows)
  cleaned = mapping.apply(batch)
  review = labelfold.propose(mapping, batch, options)
  tied = review.ties.flat_map(tie => tie.choices)
  sheet = Sheet.of(model, picks)
  proposed = sheet.proposals()
  for name in Name.all {
    expect mapping.clean(name.label) == model.clean(name).label
    expect cleaned.batch.count(name.label) == model.count(name, picks)
    expect cleaned.unfamiliar.has(name.label) == not model.knows(name)

    choices = sheet.choices(name)
    is_proposed = proposed[Int(name)] is not none
    is_tied = choices.size > 1 and sheet.role(name) != :standard
    is_apart = not is_proposed and not is_tied
    expect standards_for(name, review.proposals) == if is_proposed { labels(choices) } else { [] }
    expect standards_for(name, tied) == if is_tied { labels(choices) } else { [] }
    expect standards_for(name, review.lookalikes) == if is_apart { labels(choices) } else { [] }
    for merge in review.proposals + tied + review.lookalikes {
      if merge.variant != name.label { continue }
      expect merge.difference.distance == model.distance_to(name, choices[0])

      // `via` is the label that it's so close to, if that isn't the standard form itself.
      like = Name.all.first_where(each => each.label == (merge.via else merge.standard))
        else panic("an unknown label")
      expect model.clean(like).label == merge.standard
        and distance(name, like) == merge.difference.distance
    }
  }

  // Each list has the most common variant first, and equal counts go by spelling.
  for merges in [review.proposals, tied, review.lookalikes] {
    expect merges.map(merge => (-merge.variant_count, merge.variant[..])).is_sorted()
  }

  // The order of the rows makes no difference.
  expect labelfold.propose(mapping, Batch.of(rows.reversed()), options) == review

  // The proposals can all be accepted together, from either end of a chain.
  for proposals in [review.proposals, review.proposals.reversed()] {
    var accepting = copy mapping
    for merge in proposals { accepting.accept(merge.variant, merge.standard) }
    for name in Name.all {
      expect accepting.clean(name.label) == destination(model.clean(name), proposed).label
    }
  }
}

fn expect_agreement_throughout(steps: [Step<Name>], picks: Picks) {
  var mapping = Mapping.new(), model = Model {}
  expect_agreement(mapping, model, picks)
  for step in steps {
    next = model.after(step)
    expect take_step(edit mapping, step, name => name.label) == (next is not none)
    if next is some(changed) { model = changed }
    expect_agreement(mapping, model, picks)
  }
}

test "the package agrees with the model after every step" (steps: List<Step<Name>>, picks: Picks) {
  set_time_limit(120s)
  expect_agreement_throughout(steps, picks)
}

// Long histories leave few labels unfamiliar, so they seldom have a chain of proposals.
test "the package agrees with the model on chains, whichever pair is rejected" (picks: Picks) {
  for first in Name.all {
    for second in Name.all[Int(first) + 1..] {
      var mapping = Mapping.new()
      mapping.reject(first.label, second.label)
      expect_agreement(mapping, Model { rejected: [(first, second)] }, picks)
    }
  }
}

// Most generated renames are refused for their old name, so few of them meet a rejection.
test "the package agrees with the model on every rename of a value with a rejection" (
  variant: Name,
  standard: Name,
  rival: Name,
  picks: Picks,
) {
  for named in [variant, standard] {
    for name in Name.all {
      for retire in [false, true] {
        steps: List<Step<Name>> = [
          :accept(variant, standard),
          :reject(rival, named),
          :rename(standard, name, retire),
          :withdraw(rival, named),
        ]

        expect_agreement_throughout(steps, picks)
      }
    }
  }
}

test "rejecting whatever is offered never brings the same merge back" (picks: Picks) {
  batch = Batch.of(Name.all.map(name => (name.label, counts[picks[Int(name)]])))
  var mapping = Mapping.new(), seen = Set<List<Text>>()
  loop {
    review = labelfold.propose(mapping, batch, options)
    offered = review.proposals + review.ties.flat_map(tie => tie.choices) + review.lookalikes
    if offered.is_empty() { return }
    for merge in offered {
      expect seen.put([merge.variant, merge.standard].sorted())
      mapping.reject(merge.variant, merge.standard)
    }
  }
}

// Few generated histories have two rejections that bear on each other.
test "the package agrees with the model when a rejected label has spellings that are kept apart" (
  step: Step<Name>,
  rival: Name,
  picks: Picks,
) {
  for named in Name.all {
    for spelling in Name.all.filter(each => each != named and each.family == named.family) {
      expect_agreement_throughout([:reject(rival, named), :reject(named, spelling), step], picks)
    }
  }
}
