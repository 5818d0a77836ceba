// What a search of the standard forms finds, whichever index it comes from.

import ./likeness { Difference }

// How a label resembles the standard form at this place in `Standards.tallies`.
pub data Hit { place: Size, difference: Difference, via: Text? = none }

pub fn closest_of_each(take hits: List<Hit>) -> List<Hit> {
  claim every hit in result { (old hits).has(hit) }
  claim every other in old hits {
    any hit in result {
      hit.place == other.place and hit.difference.distance <= other.difference.distance
    }
  }

  claim result.all_distinct(hit => hit.place)

  hits.sort_by(hit => (hit.place, hit.difference.distance))
  proof first_of_each_is_closest(hits)
  hits.dedup_by(hit => hit.place)
  hits
}

pub spec fn has_hit(hits: [Hit], place: Int, difference: Difference) -> Bool {
  any hit in hits { hit.place == place and hit.difference == difference }
}

proof fn first_of_each_is_closest(hits: [Hit]) {
  require every j in 0..hits.size {
    every i in 0..j {
      hits[i].place < hits[j].place
        or (hits[i].place == hits[j].place
          and hits[i].difference.distance <= hits[j].difference.distance)
    }
  }

  spec kept = hits.deduped_by(hit => hit.place)
  claim every hit in kept { hits.has(hit) }
  claim every other in hits {
    any hit in kept {
      hit.place == other.place and hit.difference.distance <= other.difference.distance
    }
  }

  claim kept.all_distinct(hit => hit.place)

  if hits.size > 0 { first_of_each_is_closest(hits[..hits.size - 1]) }
}
