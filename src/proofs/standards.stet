// What the indexes of `Standards` hold.

part of standards

// Each standard form has its sketch, and no doubtful label has one.
spec fn are_sketches_of(entries: [(Size, Sketch)], tallies: [Tally], doubtful: Set<Text>) -> Bool {
  (every entry in entries {
    entry.0 < tallies.size
      and not doubtful.has(tallies[entry.0].label.text)
      and entry.1.sums_up(tallies[entry.0].label.keys)
  })
    and every index, tally in tallies {
      doubtful.has(tally.label.text) or any entry in entries { entry.0 == index }
    }
}

spec fn are_glances_at(glances: [Glance], entries: [(Size, Sketch)]) -> Bool {
  glances.size == entries.size and every at, glance in glances { glance == entries[at].1.glance() }
}
