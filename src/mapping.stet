// The caller's decisions, and how they clean labels.

import ./batch { Batch, Count }

// Each familiar label leads to its standard form, and a standard form leads to itself.
pub type Mapping { pub readonly standard_of: Map<Text, Text> }
  // There are no chains, so one lookup cleans a label.
  claim every _, standard in @standard_of { @standard_of.get(standard) == standard }

// A decision that contradicts an earlier one, which is the one that's described.
pub type Conflict = already_folded(variant: Text, standard: Text)

pub Conflict is Shown {
  fn text(self) -> Text {
    match self {
      :already_folded(variant, standard) => "\"{variant}\" is already folded into \"{standard}\""
    }
  }
}

pub data Cleaned {
  batch: Batch,
  // The labels that the mapping doesn't know. They're still in `batch`, unchanged.
  unfamiliar: List<Text>,
}

pub fn Mapping.new() -> Mapping {
  claim result.standard_of.is_empty()

  Mapping { standard_of: Map() }
}

// Whether this exact label is a standard form, or has been folded into one.
pub fn Mapping.is_familiar(self, label: Str) -> Bool { @standard_of.has(label) }

// Returns a label's standard form, or the label itself if it's unfamiliar.
pub fn Mapping.clean(self, label: Str) -> Text {
  if @standard_of.get(label) is some(standard) { standard } else { label }
}

// Cleans every label of a batch, and adds up the counts of those that become the same.
pub fn Mapping.apply(self, batch: Batch) -> Cleaned {
  claim result.batch.total == batch.total
  claim @is_cleaning_of(result.batch, batch.counts.entry_list())
  claim every label, _ in result.batch.counts { @clean(label) == label }
  claim if batch.counts.all((label, _) => @clean(label) == label) { result.batch == batch }
  claim every label: Text {
    result.unfamiliar.has(label) == (batch.counts.has(label) and not @is_familiar(label))
  }

  rows = batch.counts.entry_list()
  var cleaned = Batch.new()
  for at, row in rows {
    invariant cleaned.total == rows[..at].sum(each => each.value)
    invariant @is_cleaning_of(cleaned, rows[..at])
    invariant every label, _ in cleaned.counts { @clean(label) == label }
    invariant if batch.counts.all((label, _) => @clean(label) == label) {
      (every i in 0..rows.size {
        cleaned.counts.get(rows[i].key) == if i < at { some(rows[i].value) } else { none }
      }) and every label, _ in cleaned.counts { batch.counts.has(label) }
    }

    cleaned.add(@clean(row.key), row.value) catch _ { panic("the same counts fitted in `batch`") }
  }

  unfamiliar = batch.counts.keys().filter(label => not @is_familiar(label))
  Cleaned { batch: cleaned, unfamiliar }
}

// Each label of `cleaned` has the counts of exactly those rows that are cleaned to it.
spec fn Mapping.is_cleaning_of(self, cleaned: Batch, rows: [MapEntry<Text, Count>]) -> Bool {
  every label: Text {
    cleaned.count(label) == rows.sum(row => if @clean(row.key) == label { row.value } else { 0 })
  }
}

pub proof fn cleaning_twice_is_cleaning_once(mapping: Mapping, label: Str, batch: Batch) {
  claim mapping.clean(mapping.clean(label)) == mapping.clean(label)
  claim mapping.apply(mapping.apply(batch).batch).batch == mapping.apply(batch).batch
}

// Makes a label a standard form, with nothing folded into it yet.
pub fn Mapping.approve(edit self, label: Str) fails Conflict {
  claim fails == ((old self).clean(label) != label)
  claim if succeeds { @is_familiar(label) } else { identical(self, old self) }
  claim every other: Text { @clean(other) == (old self).clean(other) }

  if @clean(label) != label { fail :already_folded(label, @clean(label)) }
  @standard_of[label] = label
}

// Folds `variant` into `standard`, along with whatever was folded into `variant`. If `standard` has
// itself been folded, they follow it. The labels needn't have been proposed, or look alike.
pub fn Mapping.accept(edit self, variant: Str, standard: Str) fails Conflict {
  claim if fails { identical(self, old self) }
  claim if succeeds {
    @is_familiar(variant) and @clean(variant) == (old self).clean(standard)
  }

  claim every other: Text {
    (old self).clean(other) == variant or @clean(other) == (old self).clean(other)
  }

  target = @clean(standard)
  current = @clean(variant)
  if current != variant and current != target { fail :already_folded(variant, current) }

  // Going on would keep the opposite decision, and seem to have made this one.
  if target == variant and standard != variant { fail :already_folded(standard, variant) }

  if @standard_of.get(variant) == variant {
    for _, edit earlier in @standard_of {
      if earlier == variant { earlier = target }
    }
  }

  @standard_of[target] = target
  @standard_of[variant] = target
}
