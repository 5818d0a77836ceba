// Finds the labels that have more rows than a given one, and differ from it closely. It's for the
// doubtful labels, of which a column may have too many to try each one.

import ./fingerprints
import ./hit { Hit, has_hit }
import ./keys { Keys }
import ./label { Tally }
import ./likeness { Difference }
import ./rules

// The places are in a list of tallies that the caller keeps.
pub type FingerprintIndex { places_by_fingerprint: Map<u64, List<Size>> }

pub fn FingerprintIndex.new() -> FingerprintIndex {
  FingerprintIndex { places_by_fingerprint: Map() }
}

// Adds the last of the tallies. The most common have to be added first.
internal fn FingerprintIndex.add_last(edit self, tallies: [Tally]) {
  spec last = tallies.size - 1
  proved require last >= 0, @is_index_of(tallies[..last])
  proved require every place in 0..last {
    if @has(place) { tallies[place].count >= tallies[last].count }
  }

  claim @is_index_of(tallies)
  claim every place: Size { @has(place) == ((old self).has(place) or place == last) }

  @file(tallies[tallies.size - 1].label.keys, tallies.size - 1)
}

fn FingerprintIndex.file(edit self, keys: Keys, place: Size) {
  proved require every fingerprint: u64 { is_rising_below(@filed_under(fingerprint), place) }
  claim every fingerprint: u64 { is_rising_below(@filed_under(fingerprint), place + 1) }
  claim @has(place)
  claim every fingerprint: u64 {
    if fingerprints.is_filed_under(keys, fingerprint) { @filed_under(fingerprint).has(place) }
  }

  claim every fingerprint: u64 {
    every other: Size {
      other == place
        or @filed_under(fingerprint).has(other) == (old self).filed_under(fingerprint).has(other)
    }
  }

  all = fingerprints.of(keys)
  for at, fingerprint in all {
    invariant every earlier in all[..at] { @filed_under(earlier).has(place) }

    @places_by_fingerprint.get_or_insert(fingerprint, []).push(place)
  }

  prove @filed_under(all[0]).has(place)
}

internal fn FingerprintIndex.hits(self, tally: Tally, tallies: [Tally]) -> List<Hit> {
  proved require @is_index_of(tallies)
  claim every hit in result {
    hit.place < tallies.size and is_rarer_spelling(tally, tallies[hit.place], hit.difference)
  }

  claim every place, other in tallies {
    every difference: Difference {
      if @has(place) and is_rarer_spelling(tally, other, difference) {
        has_hit(result, place, difference)
      }
    }
  }

  var hits = List<Hit>()
  for place in @candidates(tally, tallies) {
    other = tallies[place].label
    proof rules.keys_give_the_difference(tally.label, other)
    difference = likeness.difference(tally.label.keys, other.keys) else continue
    if difference.is_close() { hits.push(Hit { place, difference }) }
  }

  hits
}

// Returns the place of each label that has more rows than this one, and may differ closely.
fn FingerprintIndex.candidates(self, tally: Tally, tallies: [Tally]) -> Set<Size> {
  proved require @is_index_of(tallies)
  claim every place in result { place < tallies.size and tallies[place].count > tally.count }
  claim every place, other in tallies {
    every difference: Difference {
      if @has(place) and is_rarer_spelling(tally, other, difference) { result.has(place) }
    }
  }

  prove every place, other in tallies {
    if @has(place)
        and rules.difference_between(tally.label.text, other.label.text) is some(difference)
        and difference.is_close() {
      any fingerprint: u64 {
        fingerprints.is_filed_under(tally.label.keys, fingerprint)
          and @filed_under(fingerprint).has(place)
      }
    }
  } by {
    rules.keys_give_the_difference(tally.label, other.label)
    fingerprints.close_labels_are_filed_together(tally.label.keys, other.label.keys)
  }

  if @places_by_fingerprint.is_empty() { return Set() }

  var candidates = Set<Size>()
  wanted = fingerprints.of(tally.label.keys)
  for at, fingerprint in wanted {
    invariant every earlier in wanted[..at] {
      every place in @filed_under(earlier) {
        tallies[place].count <= tally.count or candidates.has(place)
      }
    }

    places = @places_by_fingerprint.get(fingerprint) else continue
    for place in places {
      if tallies[place].count <= tally.count { break }
      candidates.add(place)
    }
  }

  candidates
}

// The claims above are written in these terms.

pub spec fn is_rarer_spelling(tally: Tally, other: Tally, difference: Difference) -> Bool {
  tally.count < other.count
    and difference.is_close()
    and rules.difference_between(tally.label.text, other.label.text) == difference
}

pub spec fn FingerprintIndex.has(self, place: Int) -> Bool {
  any fingerprint: u64 { @filed_under(fingerprint).has(place) }
}

// Each label that was added is under each of its fingerprints, with the most common first.
pub spec fn FingerprintIndex.is_index_of(self, tallies: [Tally]) -> Bool {
  (every fingerprint: u64 { is_rising_below(@filed_under(fingerprint), tallies.size) })
    and (every place, tally in tallies {
      every fingerprint: u64 {
        if @has(place) and fingerprints.is_filed_under(tally.label.keys, fingerprint) {
          @filed_under(fingerprint).has(place)
        }
      }
    })
    and every j in 0..tallies.size {
      every i in 0..j {
        if @has(i) and @has(j) { tallies[i].count >= tallies[j].count }
      }
    }
}

spec fn FingerprintIndex.filed_under(self, fingerprint: u64) -> [Size] {
  @places_by_fingerprint.get(fingerprint) else []
}

spec fn is_rising_below(places: [Size], end: Int) -> Bool {
  every j in 0..places.size {
    places[j] < end and every i in 0..j { places[i] <= places[j] }
  }
}
