// What the indexes of `Standards` hold.

part of standards

// Each standard form has its sketch, and no doubtful label has one.
spec fn are_sketches_of(entries: [(Size, Sketch)], tallies: [Tally], doubtful: Set<Text>) -> Bool {
  (every entry in entries {
    entry.0 < tallies.size
      and not doubtful.has(tallies[entry.0].label.text)
      and entry.1.sums_up(tallies[entry.0].label.keys)
  })
    and every index, tally in tallies {
      doubtful.has(tally.label.text) or any entry in entries { entry.0 == index }
    }
}

spec fn are_glances_at(glances: [Glance], entries: [(Size, Sketch)]) -> Bool {
  glances.size == entries.size and every at, glance in glances { glance == entries[at].1.glance() }
}

// Each doubtful label is under each of its fingerprints, with the most common first.
spec fn are_fingerprints_of(
  index: Map<u64, List<Size>>,
  tallies: [Tally],
  doubtful: Set<Text>,
) -> Bool {
  (every fingerprint: u64 {
    is_rising_below(filed_under(index, fingerprint), tallies.size)
  })
    and (every fingerprint: u64 {
      every at in filed_under(index, fingerprint) {
        at < tallies.size and doubtful.has(tallies[at].label.text)
      }
    })
    and (every at, tally in tallies {
      every fingerprint: u64 {
        if doubtful.has(tally.label.text)
            and fingerprints.is_filed_under(tally.label.keys, fingerprint) {
          filed_under(index, fingerprint).has(at)
        }
      }
    })
    and every j in 0..tallies.size {
      every i in 0..j {
        if doubtful.has(tallies[i].label.text) and doubtful.has(tallies[j].label.text) {
          tallies[i].count >= tallies[j].count
        }
      }
    }
}

spec fn filed_under(index: Map<u64, List<Size>>, fingerprint: u64) -> [Size] {
  index.get(fingerprint) else []
}

spec fn is_rising_below(indexes: [Size], end: Int) -> Bool {
  every j in 0..indexes.size {
    indexes[j] < end and every i in 0..j { indexes[i] <= indexes[j] }
  }
}
