// What a review has to say, in terms of the labels, their counts and the user's decisions. The
// claims are written in these terms. Nothing here runs, or knows of the indexes that a review uses.

import ./keys { Keys }
import ./likeness { Difference }
import ./mapping { Mapping }

// How two labels differ. This is taken from `likeness.difference`, whose judgment is only tested.
pub spec fn difference_between(first: Str, second: Str) -> Difference? {
  opaque
  likeness.difference(try keys.keys_of(first), try keys.keys_of(second))
}

pub proof fn keys_give_the_difference(first: Str, left: Keys, second: Str, right: Keys) {
  require left.are_of(first), right.are_of(second)

  claim difference_between(first, second) == likeness.difference(left, right)
  claim if is_rewriting(first, second) { left.characters() == right.characters() }

  unfold difference_between(first, second)
  unfold left.are_of(first)
  unfold right.are_of(second)
}

pub spec fn is_rewriting(first: Str, second: Str) -> Bool {
  difference_between(first, second) is some(difference) and difference.is_formatting()
}

// Whether a rejection stops one clean label from being offered for another.
pub spec fn is_rejected(mapping: Mapping, label: Str, other: Str) -> Bool {
  opaque
  any pair in mapping.rejected {
    stands_for(mapping.clean(pair.0), mapping.clean(pair.1), label, other)
      or stands_for(mapping.clean(pair.1), mapping.clean(pair.0), label, other)
  }
}

// A pair also stands for itself written another way, unless that's all that its labels differ in.
pub spec fn stands_for(first: Str, second: Str, label: Str, other: Str) -> Bool {
  (first == label and second == other)
    or (not is_rewriting(first, second)
      and is_rewriting(first, label)
      and is_rewriting(second, other))
}

// Whether `label` differs in this way from `other`, or rewrites a label that was folded into it.
pub spec fn looks_like(mapping: Mapping, label: Str, other: Str, difference: Difference) -> Bool {
  difference_between(label, other) == difference
    or (difference.is_formatting() and any alias: Text {
      is_folded_into(mapping, alias, other) and difference_between(label, alias) == difference
    })
}

pub spec fn is_folded_into(mapping: Mapping, variant: Str, standard: Str) -> Bool {
  variant != standard and mapping.standard_of.get(variant) == standard
}
