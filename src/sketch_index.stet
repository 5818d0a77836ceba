// Finds the labels that look like a given one in any way. It's for the standard forms, and tries
// each of them, but rules most out at a glance.

import ./hit { Hit, has_hit }
import ./label { Label, Tally }
import ./likeness
import ./rules
import ./sketch as sketches { Glance, Sketch }

// The places are in a list of tallies that the caller keeps.
pub type SketchIndex { entries: List<Entry> }
  claim every entry in @entries { entry.glance == entry.details.sketch.glance() }

// A search reads every glance and few details, so those are boxed to keep the entries small.
data Entry { glance: Glance, details: Box<Details> }
data Details { place: Size, sketch: Sketch }

pub fn SketchIndex.new() -> SketchIndex { SketchIndex { entries: [] } }

// Adds the last of the tallies.
internal fn SketchIndex.add_last(edit self, tallies: [Tally]) {
  spec last = tallies.size - 1
  proved require last >= 0, @is_index_of(tallies[..last])
  claim @is_index_of(tallies)
  claim every other: Size { @has(other) == ((old self).has(other) or other == last) }

  place = tallies.size - 1
  sketch = Sketch.of(tallies[place].label.keys)
  @entries.push(Entry { glance: sketch.glance(), details: Box.of(Details { place, sketch }) })
}

internal fn SketchIndex.hits(self, label: Label, tallies: [Tally]) -> List<Hit> {
  proved require @is_index_of(tallies)
  claim every hit in result {
    hit.place < tallies.size
      and @has(hit.place)
      and rules.difference_between(label.text, tallies[hit.place].label.text) == hit.difference
  }

  claim every place, other in tallies {
    if @has(place) and rules.difference_between(label.text, other.label.text) is some(difference) {
      has_hit(result, place, difference)
    }
  }

  var hits = List<Hit>()
  if @entries.is_empty() { return hits }
  wanted = Sketch.of(label.keys)
  wanted_glance = wanted.glance()
  for entry in @entries {
    spec other = tallies[entry.details.place].label
    proof rules.keys_give_the_difference(label, other)
    proof if likeness.difference(label.keys, other.keys) is not none {
      sketches.no_likeness_is_ruled_out(wanted, label.keys, entry.details.sketch, other.keys)
    }

    if not wanted_glance.may_resemble(entry.glance) { continue }
    if not wanted.may_resemble(entry.details.sketch) { continue }
    place = entry.details.place
    difference = likeness.difference(label.keys, tallies[place].label.keys) else continue
    hits.push(Hit { place, difference })
  }

  hits
}

// The claims above are written in these terms.

pub spec fn SketchIndex.has(self, place: Int) -> Bool {
  any entry in @entries { entry.details.place == place }
}

// Each entry has the sketch of the label at its place.
pub spec fn SketchIndex.is_index_of(self, tallies: [Tally]) -> Bool {
  every entry in @entries {
    entry.details.place < tallies.size
      and entry.details.sketch.sums_up(tallies[entry.details.place].label.keys)
  }
}
