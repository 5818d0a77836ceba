// Follows the chains that proposals form, to find those that would join a rejected pair.

part proofs/chains

import ./mapping { Mapping }
import ./merge { Merge }

// Finds the rejected pairs whose labels would both be folded into the same standard form. At most
// one of them belongs there, and only the user knows which.
internal fn contested_variants(proposals: [Merge], mapping: Mapping) -> Set<Text> {
  proved require are_short_chains(proposals, mapping)
  claim every pair in mapping.rejected {
    if share_a_step(pair, proposals) { result.has(pair.0) and result.has(pair.1) }
  }

  claim every label in result { is_contested(label, proposals, mapping) }

  targets = targets_of(proposals)
  var contested = Set<Text>()
  for at, pair in mapping.rejected {
    invariant every each in mapping.rejected[..at] {
      if share_a_step(each, proposals) { contested.has(each.0) and contested.has(each.1) }
    }

    invariant every label in contested { is_contested(label, proposals, mapping) }

    if targets.has(pair.0) and targets.get(pair.0) == targets.get(pair.1) {
      prove mapping.clean(pair.0) == pair.0 and mapping.clean(pair.1) == pair.1
      prove would_join(pair, proposals, mapping)
      contested.add(pair.0)
      contested.add(pair.1)
    }
  }

  contested
}

// Finds the doubtful labels whose loose guess would take one of their spellings to a label that it
// was rejected for.
internal fn contested_chains(proposals: [Merge], mapping: Mapping) -> Set<Text> {
  proved require are_short_chains(proposals, mapping)
  claim every pair in mapping.rejected { has_middles_of(result, pair, proposals, mapping) }
  claim every label in result { is_contested(label, proposals, mapping) }

  targets = targets_of(proposals)
  var contested = Set<Text>()
  for at, pair in mapping.rejected {
    invariant every each in mapping.rejected[..at] {
      has_middles_of(contested, each, proposals, mapping)
    }

    invariant every label in contested { is_contested(label, proposals, mapping) }

    first = mapping.clean(pair.0)
    second = mapping.clean(pair.1)
    if destination(first, targets) != destination(second, targets) { continue }
    prove would_join(pair, proposals, mapping)
    if middle_after(first, targets) is some(middle) { contested.add(middle) }
    if middle_after(second, targets) is some(middle) { contested.add(middle) }
  }

  contested
}

fn targets_of(proposals: [Merge]) -> Map<Text, Text> {
  proved require every merge in proposals { target(merge.variant, proposals) == merge.standard }
  claim every label: Text { result.get(label) == target(label, proposals) }

  Map.of(proposals, merge => (merge.variant, merge.standard))
}

// Returns where a label ends up if every proposal is accepted.
fn destination(label: Str, targets: Map<Text, Text>) -> Text {
  proved require every _, next in targets {
    if targets.get(next) is some(last) { not targets.has(last) }
  }

  claim not targets.has(result)

  next = targets.get(label) else return label
  targets.get(next) else next
}

// Returns the middle of the chain that starts at a label, if that has two steps.
fn middle_after(label: Str, targets: Map<Text, Text>) -> Text? {
  next = try targets.get(label)
  if targets.has(next) { next } else { none }
}

// The claims above are written in these terms.

// The standard form that's proposed for a label.
pub spec fn target(label: Str, proposals: [Merge]) -> Text? {
  opaque

  claim match result {
    some(standard) => any merge in proposals {
      merge.variant == label and merge.standard == standard
    }
    none => every merge in proposals { merge.variant != label }
  }

  proposals.first_where(merge => merge.variant == label)?.standard
}

pub spec fn step(label: Text, proposals: [Merge]) -> Text { target(label, proposals) else label }

pub spec fn end(label: Text, proposals: [Merge]) -> Text { step(step(label, proposals), proposals) }

// Each proposal is the only one for its variant and could be accepted alone. No chain of them has
// more than two steps.
pub spec fn are_short_chains(proposals: [Merge], mapping: Mapping) -> Bool {
  every merge in proposals {
    target(merge.variant, proposals) == merge.standard
      and target(step(merge.standard, proposals), proposals) is none
      and not mapping.is_familiar(merge.variant)
      and mapping.clean(merge.standard) == merge.standard
      and every pair in mapping.rejected {
        (mapping.clean(pair.0), mapping.clean(pair.1)) != (merge.variant, merge.standard)
          and (mapping.clean(pair.1), mapping.clean(pair.0)) != (merge.variant, merge.standard)
      }
  }
}

pub spec fn would_join(pair: (Text, Text), proposals: [Merge], mapping: Mapping) -> Bool {
  end(mapping.clean(pair.0), proposals) == end(mapping.clean(pair.1), proposals)
}

// Rule 3. No rejected pair would end up as one label, even if every proposal were accepted.
pub spec fn join_no_rejected_pair(proposals: [Merge], mapping: Mapping) -> Bool {
  are_short_chains(proposals, mapping)
    and every pair in mapping.rejected { not would_join(pair, proposals, mapping) }
}

// Whether a label is on the way from either side of a rejected pair to where both would end up.
pub spec fn is_contested(label: Text, proposals: [Merge], mapping: Mapping) -> Bool {
  any pair in mapping.rejected {
    first = mapping.clean(pair.0)
    second = mapping.clean(pair.1)
    would_join(pair, proposals, mapping)
      and (label == first
        or label == second
        or label == step(first, proposals)
        or label == step(second, proposals))
  }
}

pub spec fn share_a_step(pair: (Text, Text), proposals: [Merge]) -> Bool {
  target(pair.0, proposals) is not none and target(pair.0, proposals) == target(pair.1, proposals)
}

// If the pair would be joined, `held` has the middle of each chain of two steps that starts at it.
pub spec fn has_middles_of(
  held: Set<Text>,
  pair: (Text, Text),
  proposals: [Merge],
  mapping: Mapping,
) -> Bool {
  not would_join(pair, proposals, mapping)
    or (has_middle_after(held, mapping.clean(pair.0), proposals)
      and has_middle_after(held, mapping.clean(pair.1), proposals))
}

spec fn has_middle_after(held: Set<Text>, label: Text, proposals: [Merge]) -> Bool {
  if target(label, proposals) is some(middle) and target(middle, proposals) is not none {
    held.has(middle)
  } else {
    true
  }
}

pub spec fn without(held: Set<Text>, proposals: [Merge]) -> [Merge] {
  proposals.filter(merge => not held.has(merge.variant))
}

pub proof fn holding_back_cuts_chains(held: Set<Text>, proposals: [Merge], mapping: Mapping) {
  require are_short_chains(proposals, mapping)

  spec kept = without(held, proposals)
  claim every label: Text {
    target(label, kept) == if held.has(label) { none } else { target(label, proposals) }
  }

  claim are_short_chains(kept, mapping)
}

// Holding back the contested variants, and then the contested chains, parts every rejected pair.
pub proof fn two_rounds_are_enough(
  proposals: [Merge],
  variants: Set<Text>,
  middles: Set<Text>,
  mapping: Mapping,
) {
  require are_short_chains(proposals, mapping)
  require every pair in mapping.rejected {
    if share_a_step(pair, proposals) { variants.has(pair.0) and variants.has(pair.1) }
  }

  require every pair in mapping.rejected {
    has_middles_of(middles, pair, without(variants, proposals), mapping)
  }

  claim join_no_rejected_pair(without(middles, without(variants, proposals)), mapping)

  fewer = without(variants, proposals)
  holding_back_cuts_chains(variants, proposals, mapping)
  holding_back_cuts_chains(middles, fewer, mapping)
  prove every pair in mapping.rejected {
    not would_join(pair, without(middles, fewer), mapping)
  } by {
    a_pair_is_parted(pair, fewer, without(middles, fewer), middles, mapping)
  }
}
