// Why a rejected pair can't be joined once its chains have been held back.

part of chains

proof fn a_pair_is_parted(
  pair: (Text, Text),
  proposals: [Merge],
  kept: [Merge],
  held: Set<Text>,
  mapping: Mapping,
) {
  require mapping.rejected.has(pair), are_short_chains(proposals, mapping)
  require not share_a_step(pair, proposals), has_middles_of(held, pair, proposals, mapping)
  require every label: Text {
    target(label, kept) == if held.has(label) { none } else { target(label, proposals) }
  }

  claim not would_join(pair, kept, mapping)

  first = mapping.clean(pair.0)
  second = mapping.clean(pair.1)
  prove target(first, proposals) != second and target(second, proposals) != first
  prove target(second, proposals) is none or second == pair.1

  // Holding back only stops a label short, so it can't join a pair that wasn't joined before.
  prove end(end(first, kept), proposals) == end(first, proposals)
    and end(end(second, kept), proposals) == end(second, proposals)
}
