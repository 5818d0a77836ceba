// The caller's decisions, and how they clean labels.

part mapping/accepting_groups, mapping/renaming

import json { Json }
import ./batch { Batch, Count }
import ./group { Group, is_in, labels_of }
import ./keys { has_real_size }

pub type Mapping {
  // Each familiar label leads to its standard form, and a standard form leads to itself.
  pub readonly standard_of: Map<Text, Text>,
  // The pairs of labels that mean different things. The order within a pair doesn't matter.
  pub readonly rejected: List<(Text, Text)>,
}
  // There are no chains, so one lookup cleans a label.
  claim every _, standard in @standard_of { @standard_of.get(standard) == standard },
    "has a standard form that doesn't lead to itself"
  // Labels that were rejected as a pair are never merged, even by way of other labels.
  claim every pair in @rejected {
    look_up(@standard_of, pair.0) != look_up(@standard_of, pair.1)
  },
    "merges a pair that was rejected"

// Reading tests the claims above, so a file that was edited by hand can't break them.
pub Mapping is Json { is_saved = true }

// A decision that contradicts an earlier one, which is the one that's described.
pub type Conflict =
  | already_folded(variant: Text, standard: Text)
  | already_merged(first: Text, second: Text)
  | already_rejected(first: Text, second: Text)

pub Conflict is Shown {
  fn text(self) -> Text {
    match self {
      :already_folded(variant, standard) => "\"{variant}\" is already folded into \"{standard}\""
      :already_merged(first, second) => "\"{first}\" and \"{second}\" are already one label"
      :already_rejected(first, second) => "merging \"{first}\" and \"{second}\" was rejected"
    }
  }
}

pub data Cleaned {
  batch: Batch,
  // The labels that the mapping doesn't know. They're still in `batch`, unchanged.
  unfamiliar: List<Text>,
}

pub fn Mapping.new() -> Mapping {
  claim result.standard_of.is_empty() and result.rejected.is_empty()

  Mapping { standard_of: Map(), rejected: [] }
}

// Reads what `to_json` wrote. An unknown field is refused, since the next save would lose it.
pub fn Mapping.from_json(saved: [u8]) -> Mapping fails json.Error {
  json.decode_strict<Mapping>(saved)
}

pub fn Mapping.to_json(self) -> Text { json.encode(self) }

pub proof fn decisions_survive_saving(mapping: Mapping) {
  claim (some(Mapping.from_json(mapping.to_json())) catch _ { none }) == some(mapping)
}

// Whether this exact label is a standard form, or has been folded into one.
pub fn Mapping.is_familiar(self, label: Str) -> Bool { @standard_of.has(label) }

// Returns each standard form that the user chose, with the variants that were folded into it.
pub fn Mapping.standards(self) -> Map<Text, List<Text>> {
  claim every label: Text { result.has(label) == (@standard_of.get(label) == label) }
  claim every standard, variants in result {
    every label: Text {
      variants.has(label) == (label != standard and @clean(label) == standard)
    }
  }

  claim every _, variants in result { variants.all_distinct(label => label) }

  var standards = Map<Text, List<Text>>()
  for label, standard in @standard_of {
    invariant every _, folded in standards { folded.all_distinct(each => each) }
    invariant every each, _ in standards { @standard_of.get(each) == each }
    invariant every each, target in @standard_of { _rest.has(each) or standards.has(target) }
    invariant every target, folded in standards {
      every each: Text {
        folded.has(each) == (each != target and @clean(each) == target and not _rest.has(each))
      }
    }

    edit variants = standards.get_or_insert(standard, [])
    if label != standard { variants.push(label) }
  }

  standards
}

// Returns a label's standard form, or the label itself if it's unfamiliar.
pub fn Mapping.clean(self, label: Str) -> Text { look_up(@standard_of, label) }

// This isn't a method, since reading JSON wouldn't test a claim of Mapping's that calls one.
fn look_up(standard_of: Map<Text, Text>, label: Str) -> Text {
  if standard_of.get(label) is some(standard) { standard } else { label }
}

// Whether merging these two labels would put together a pair that was rejected.
pub fn Mapping.keeps_apart(self, first: Str, second: Str) -> Bool {
  @rejection_between(first, second) is not none
}

fn Mapping.rejection_between(self, first: Str, second: Str) -> (Text, Text)? {
  claim (result is none) == every pair in @rejected {
    (@clean(pair.0), @clean(pair.1)) != (@clean(first), @clean(second))
      and (@clean(pair.1), @clean(pair.0)) != (@clean(first), @clean(second))
  }

  other = @clean(second)
  @rejection_of(first, rival => rival == other)
}

// Returns the first rejection that's between a label and such a rival, once both are cleaned.
fn Mapping.rejection_of(self, label: Str, is_such: pure fn(Str) -> Bool) -> (Text, Text)? {
  claim if result is some(pair) {
    @rejected.has(pair)
      and ((@clean(pair.0) == @clean(label) and is_such(@clean(pair.1)))
        or (@clean(pair.1) == @clean(label) and is_such(@clean(pair.0))))
  }

  claim if result is none {
    every pair in @rejected {
      not (@clean(pair.0) == @clean(label) and is_such(@clean(pair.1)))
        and not (@clean(pair.1) == @clean(label) and is_such(@clean(pair.0)))
    }
  }

  own = @clean(label)
  is_new = not @is_familiar(label)
  for pair in @rejected {
    // Nothing has been folded into an unfamiliar label, so only a pair that names it needs a
    // lookup.
    if is_new and pair.0 != label and pair.1 != label { continue }
    left = @clean(pair.0)
    if left == own and is_such(@clean(pair.1)) { return pair }
    if is_such(left) and @clean(pair.1) == own { return pair }
  }

  none
}

// Cleans every label of a batch, and adds up the counts of those that become the same.
pub fn Mapping.apply(self, batch: Batch) -> Cleaned {
  claim result.batch.total == batch.total
  claim @is_cleaning_of(result.batch, batch.counts.entry_list())
  claim every label, _ in result.batch.counts { @clean(label) == label }

  // No label is lost or invented, even if it has no rows.
  claim every label: Text {
    result.batch.counts.has(label) == any source, _ in batch.counts { @clean(source) == label }
  }

  claim if batch.counts.all((label, _) => @clean(label) == label) { result.batch == batch }
  claim every label: Text {
    result.unfamiliar.has(label) == (batch.counts.has(label) and not @is_familiar(label))
  }

  claim result.unfamiliar.all_distinct(label => label)

  rows = batch.counts.entry_list()
  var cleaned = Batch.new()
  for at, row in rows {
    invariant cleaned.total == rows[..at].sum(each => each.value)
    invariant @is_cleaning_of(cleaned, rows[..at])
    invariant every label, _ in cleaned.counts { @clean(label) == label }
    invariant every each in rows[..at] { cleaned.counts.has(@clean(each.key)) }
    invariant every label, _ in cleaned.counts {
      any each in rows { @clean(each.key) == label }
    }

    invariant if batch.counts.all((label, _) => @clean(label) == label) {
      (every i in 0..rows.size {
        cleaned.counts.get(rows[i].key) == if i < at { some(rows[i].value) } else { none }
      }) and every label, _ in cleaned.counts { batch.counts.has(label) }
    }

    cleaned.add(@clean(row.key), row.value) catch _ { panic("the same counts fitted in `batch`") }
  }

  unfamiliar = batch.counts.keys().filter(label => not @is_familiar(label))
  Cleaned { batch: cleaned, unfamiliar }
}

// Each label of `cleaned` has the counts of exactly those rows that are cleaned to it.
pub spec fn Mapping.is_cleaning_of(self, cleaned: Batch, rows: [MapEntry<Text, Count>]) -> Bool {
  every label: Text {
    cleaned.count(label) == rows.sum(row => if @clean(row.key) == label { row.value } else { 0 })
  }
}

pub proof fn cleaning_twice_is_cleaning_once(mapping: Mapping, label: Str, batch: Batch) {
  claim mapping.clean(mapping.clean(label)) == mapping.clean(label)
  claim mapping.apply(mapping.apply(batch).batch).batch == mapping.apply(batch).batch
}

// Makes a label a standard form, with nothing folded into it yet.
pub fn Mapping.approve(edit self, label: Str) fails Conflict {
  claim fails == ((old self).clean(label) != label)
  claim if succeeds { @is_familiar(label) } else { identical(self, old self) }
  claim every other: Text { @clean(other) == (old self).clean(other) }
  claim every other: Text {
    other == label or @is_familiar(other) == (old self).is_familiar(other)
  }

  claim identical(@rejected, old @rejected)

  if @clean(label) != label { fail :already_folded(label, @clean(label)) }
  @standard_of[label] = label
}

// Folds `variant` into `standard`, along with whatever was folded into `variant`. If `standard` has
// itself been folded, they follow it. The labels needn't have been proposed, or look alike.
pub fn Mapping.accept(edit self, variant: Str, standard: Str) fails Conflict {
  claim if (old self).clean(variant) == variant and (old self).clean(standard) != variant {
    fails == (old self).keeps_apart(variant, standard)
  }

  // A variant is never given a second meaning, and a decision isn't reversed, but it may be
  // repeated.
  claim if (old self).clean(variant) != variant {
    fails == ((old self).clean(variant) != (old self).clean(standard))
  }

  claim if (old self).clean(standard) == variant { fails == (standard != variant) }

  claim if fails { identical(self, old self) }
  claim identical(@rejected, old @rejected)
  claim if succeeds {
    @is_familiar(variant) and @clean(variant) == (old self).clean(standard)
  }

  claim every other: Text {
    (old self).clean(other) == variant or @clean(other) == (old self).clean(other)
  }

  // The variant's own variants go with it, and only the two labels that were named become familiar.
  claim if succeeds {
    every other: Text {
      if (old self).clean(other) == variant { @clean(other) == @clean(variant) }
    }
  }

  claim if succeeds {
    every other: Text {
      @is_familiar(other)
        == ((old self).is_familiar(other) or other == variant or other == standard)
    }
  }

  target = @clean(standard)
  current = @clean(variant)
  if current != variant and current != target { fail :already_folded(variant, current) }

  // Going on would keep the opposite decision, and seem to have made this one.
  if target == variant and standard != variant { fail :already_folded(standard, variant) }
  if @rejection_between(variant, standard) is some((first, second)) {
    fail :already_rejected(first, second)
  }

  if @standard_of.get(variant) == variant {
    for _, edit earlier in @standard_of {
      if earlier == variant { earlier = target }
    }
  }

  @standard_of[target] = target
  @standard_of[variant] = target
}

// Records that two labels mean different things. It doesn't make either of them a standard form.
pub fn Mapping.reject(edit self, variant: Str, standard: Str) fails Conflict {
  claim fails == ((old self).clean(variant) == (old self).clean(standard))
  claim if fails { identical(self, old self) }
  claim if succeeds {
    @keeps_apart(variant, standard) and @keeps_apart(standard, variant)
  }

  claim if succeeds { @rejected.has((variant, standard)) }
  claim every pair in old @rejected { @rejected.has(pair) }
  claim every pair in @rejected { (old @rejected).has(pair) or pair == (variant, standard) }
  claim identical(@standard_of, old @standard_of)

  if @clean(variant) == @clean(standard) { fail :already_merged(variant, standard) }
  @rejected.push_unique((variant, standard))
}

// Makes a label unfamiliar again, along with whatever was folded into it. Rejections are kept.
pub fn Mapping.forget(edit self, label: Str) {
  claim every other: Text {
    is_forgotten = other == label or (old self).clean(other) == label
    @standard_of.get(other) == if is_forgotten { none } else { (old @standard_of).get(other) }
  }

  claim identical(@rejected, old @rejected)

  @standard_of.retain((variant, standard) => variant != label and standard != label)
}

// Takes back the rejection of these two labels, in either order. Returns whether there was one.
pub fn Mapping.withdraw_rejection(edit self, first: Str, second: Str) -> Bool {
  claim every pair: (Text, Text) {
    is_withdrawn = pair == (first, second) or pair == (second, first)
    @rejected.has(pair) == ((old @rejected).has(pair) and not is_withdrawn)
  }

  claim result == ((old @rejected).has((first, second)) or (old @rejected).has((second, first)))
  claim identical(@standard_of, old @standard_of)

  size_before = @rejected.size
  @rejected.retain(pair => pair != (first, second) and pair != (second, first))
  @rejected.size < size_before
}
