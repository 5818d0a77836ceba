// The labels of one column, each with the number of rows that have it.

pub type Count = Int where it >= 0

// Labels are kept exactly as they were typed, in the order that they were first added.
pub type Batch { pub readonly counts: Map<Text, Count>, pub readonly total: Count }
  claim @total == @counts.values().sum()

pub type CountError = negative(label: Text) | total_too_large

pub CountError is Shown {
  fn text(self) -> Text {
    match self {
      :negative(label) => "the count of \"{label}\" is negative"
      :total_too_large => "the counts add up to more than an Int can hold"
    }
  }
}

pub fn Batch.new() -> Batch {
  claim result.counts.is_empty()

  Batch { counts: Map(), total: 0 }
}

// Makes a batch from labels and their counts. The counts of a repeated label are added up.
pub fn Batch.of(rows: [(Str, Int)]) -> Batch fails CountError {
  claim fails == (rows.any(row => row.1 < 0) or rows.sum(row => row.1) > Int.max_value())
  claim if succeeds { result.total == rows.sum(row => row.1) }
  claim if succeeds {
    every label: Text {
      result.count(label) == rows.sum(row => if row.0 == label { row.1 } else { 0 })
    }
  }

  // No label is lost or invented, even if it has no rows.
  claim if succeeds {
    every label: Text { result.counts.has(label) == rows.any(row => row.0 == label) }
  }

  var batch = Batch.new()
  for (label, count) in rows { batch.add(label, count) }
  batch
}

// Counts more rows with this label. A call that fails changes nothing.
pub fn Batch.add(edit self, label: Str, count: Int = 1) fails CountError {
  claim fails == (count < 0 or old @total + count > Int.max_value())
  claim if fails { identical(self, old self) }
  claim if succeeds { @total == old @total + count }
  claim if succeeds { @counts.get(label) == (old self).count(label) + count }
  claim every other: Text {
    other == label or @counts.get(other) == (old @counts).get(other)
  }

  if count < 0 { fail :negative(label) }
  total = @total.checked_add(count) else fail :total_too_large
  @counts.get_or_insert(label, 0) += count
  @total = total
}

// Returns how many rows have exactly this label, which is 0 if it was never added.
pub fn Batch.count(self, label: Str) -> Count { @counts.get(label) else 0 }
