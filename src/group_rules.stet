// What a grouped review has to say, in the terms of rules.stet. Nothing here runs.

import ./keys { fits }
import ./mapping { Mapping }
import ./rules

// Whether a label differs only in case or punctuation from a leader, or from a variant that was
// folded into it, and no rejection stands between them.
pub spec fn is_fit(mapping: Mapping, label: Str, leader: Str) -> Bool {
  opaque
  (rules.looks_like(mapping, label, leader, :case)
      or rules.looks_like(mapping, label, leader, :punctuation))
    and not rules.is_rejected(mapping, label, leader)
}

pub spec fn is_named_in_a_rejection(mapping: Mapping, label: Str) -> Bool {
  any pair in mapping.rejected { pair.0 == label or pair.1 == label }
}

pub spec fn is_standard(mapping: Mapping, label: Str) -> Bool {
  mapping.standard_of.get(label) == label
}
