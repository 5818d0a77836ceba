// Makes a merge of each hit that a search finds, unless a rejection stops it.

import ./label { Tally }
import ./likeness { Difference }
import ./mapping { Mapping }
import ./merge { Merge }
import ./rejections { Rejections }
import ./rules
import ./standards { Standards }

// Returns a merge into each standard form that looks like this label, unless a rejection stops it.
internal fn merges_for(
  standards: Standards,
  tally: Tally,
  mapping: Mapping,
  rejections: Rejections,
) -> List<Merge> {
  proved require identical(standards.mapping, mapping), rejections.is_index_of(mapping)
  claim are_merges_for(standards, tally, result)

  var merges = List<Merge>()
  hits = standards.search(tally)
  for at, hit in hits {
    invariant every merge in merges {
      any earlier in hits[..at] {
        merge.standard == standards.tallies[earlier.place].label.text
          and merge.difference == earlier.difference
      }
    }

    invariant every earlier in hits[..at] {
      rules.is_rejected(
        mapping,
        tally.label.text,
        standards.tallies[earlier.place].label.text,
        earlier.difference,
      )
        or any merge in merges {
          merge.standard == standards.tallies[earlier.place].label.text
            and merge.difference == earlier.difference
        }
    }

    invariant merges.all_distinct(merge => merge.standard)

    standard = standards.tallies[hit.place]
    if rejections.stops(tally.label, standard.label, hit.difference, mapping) { continue }
    merges.push(Merge {
      variant: tally.label.text,
      variant_count: tally.count,
      standard: standard.label.text,
      standard_count: standard.count,
      difference: hit.difference,
      via: hit.via,
    })
  }

  prove every hit in hits {
    every farther: Difference {
      if rules.is_rejected(
        mapping,
        tally.label.text,
        standards.tallies[hit.place].label.text,
        hit.difference,
      ) and hit.difference.distance <= farther.distance {
        rules.is_rejected(
          mapping,
          tally.label.text,
          standards.tallies[hit.place].label.text,
          farther,
        )
      }
    }
  } by {
    rules.farther_matches_are_stopped_too(
      mapping,
      tally.label.text,
      standards.tallies[hit.place].label.text,
      hit.difference,
    )
  }

  merges
}

// Each merge is with a match, and each match has one merge, which is as close as any.
pub spec fn are_merges_for(standards: Standards, tally: Tally, merges: [Merge]) -> Bool {
  merges.all_distinct(merge => merge.standard)
    and (every merge in merges {
      merge.variant == tally.label.text
        and merge.variant_count == tally.count
        and any standard in standards.tallies {
          standard.label.text == merge.standard
            and standard.count == merge.standard_count
            and is_unstopped_hit(standards, standard, tally, merge.difference)
        }
    })
    and every standard in standards.tallies {
      every difference: Difference {
        if is_unstopped_hit(standards, standard, tally, difference) {
          any merge in merges {
            merge.standard == standard.label.text
              and merge.difference.distance <= difference.distance
          }
        }
      }
    }
}

spec fn is_unstopped_hit(
  standards: Standards,
  standard: Tally,
  tally: Tally,
  difference: Difference,
) -> Bool {
  standards.attracts(standard, tally, difference)
    and not rules.is_rejected(standards.mapping, tally.label.text, standard.label.text, difference)
}
