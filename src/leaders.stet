// Decides which labels of a batch lead a group, and which leader each of the others joins.

import unicode
import ./batch { Batch }
import ./group_rules { is_fit, is_named_in_a_rejection, is_standard }
import ./keys { Keys }
import ./label { Label }
import ./likeness { Difference }
import ./mapping { Cleaned, Mapping }
import ./rejections { Rejections }
import ./rules

// Returns each member with its leader, in the order of the members' ranks.
internal fn of_members(mapping: Mapping, cleaned: Cleaned) -> Map<Text, Text> {
  proved require cleaned.unfamiliar.all_distinct(text => text)
  proved require every text in cleaned.unfamiliar { not mapping.is_familiar(text) }
  claim every member, _ in result { cleaned.unfamiliar.has(member) }
  claim are_sound(result, mapping)

  rejections = Rejections.of(mapping)
  named = Set.of(mapping.rejected.flat_map(pair => [pair.0, pair.1]))
  prove every text: Text {
    if is_named_in_a_rejection(mapping, text) { named.has(text) }
  }

  var leaders = Leaders.of(mapping)
  var others = List<Label>()
  ranked = by_rank(cleaned.unfamiliar, cleaned.batch)
  for at, text in ranked {
    invariant every each: Text {
      if mapping.is_familiar(each) { leaders.has(each) }
    }

    invariant every each: Text {
      if leaders.has(each) { mapping.is_familiar(each) or ranked[..at].has(each) }
    }

    invariant every other in others {
      ranked[..at].has(other.text) and not leaders.has(other.text) and not named.has(other.text)
    }

    label = Label(text)
    if named.has(text) or leaders.fitted_by(label, mapping, rejections).is_empty() {
      leaders.add(label)
    } else {
      others.push(label)
    }
  }

  // The others wait until all the leaders are known, since they may fit a later one too.
  var leader_of = Map<Text, Text>()
  for label in others {
    invariant every member, leader in leader_of {
      others.any(other => other.text == member)
        and leaders.is_fitted(leader, member, mapping)
        and every other: Text {
          if leaders.is_fitted(other, member, mapping) { other == leader }
        }
    }

    if leaders.fitted_by(label, mapping, rejections).keys() is [leader] {
      leader_of[label.text] = leader
    }
  }

  leader_of
}

fn by_rank(labels: [Text], batch: Batch) -> List<Text> {
  claim every label: Text { result.has(label) == labels.has(label) }
  claim if labels.all_distinct(label => label) { result.all_distinct(label => label) }

  labels.sorted_by(
    label => (-batch.count(label), has_spaces_around(label), not has_both_cases(label), label[..])
  )
}

fn has_spaces_around(label: Str) -> Bool { unicode.trim(label) != label }

fn has_both_cases(label: Str) -> Bool {
  label.chars.any(unicode.is_upper) and label.chars.any(unicode.is_lower)
}

// The leaders so far, and the variants that were folded into them. There may be as many as there
// are labels, too many to try each one.
type Leaders { labels: List<Label> = [], by_outline: Map<Outline, List<Size>> = Map() }
  claim every at, label in @labels { filed_under(@by_outline, Outline.of(label.keys)).has(at) }
  claim every outline: Outline {
    every at in filed_under(@by_outline, outline) { at < @labels.size }
  }

// What labels that differ only in case or punctuation have in common.
data Outline { characters: List<Char>, figures: List<Text> }

fn Outline.of(keys: Keys) -> Outline {
  // Labels that are all punctuation have no words, and would otherwise all share one outline.
  characters = if keys.words.is_empty() { keys.caseless.char_list() } else { keys.joined }
  Outline { characters, figures: keys.figures }
}

// Every standard form is a leader.
fn Leaders.of(mapping: Mapping) -> Leaders {
  claim every text: Text { result.has(text) == mapping.is_familiar(text) }

  var leaders = Leaders {}
  for text, _ in mapping.standard_of { leaders.add(Label(text)) }
  leaders
}

fn Leaders.add(edit self, take label: Label) {
  claim every text: Text {
    @has(text) == ((old self).has(text) or text == (old label).text)
  }

  @by_outline.get_or_insert(Outline.of(label.keys), []).push(@labels.size)
  @labels.push(label)
}

// Returns the leaders that a label fits.
fn Leaders.fitted_by(self, label: Label, mapping: Mapping, rejections: Rejections) -> Set<Text> {
  proved require rejections.is_index_of(mapping)
  proved require every text: Text {
    if mapping.is_familiar(text) { @has(text) }
  }

  claim every leader: Text {
    result.has(leader) == @is_fitted(leader, label.text, mapping)
  }

  var fitted = Set<Text>()
  alike = @written_like(label)
  for at, (text, difference) in alike {
    invariant every leader in fitted { @is_fitted(leader, label.text, mapping) }
    invariant every earlier in alike[..at] {
      fitted.has(mapping.clean(earlier.0))
        or rules.is_rejected(mapping, label.text, mapping.clean(earlier.0), earlier.1)
    }

    leader = mapping.clean(text)
    prove @has(text) and is_written_like(label.text, text, difference)
    prove text == leader or rules.is_folded_into(mapping, text, leader)
    if fitted.has(leader) { continue }
    if not rejections.stops(label, Label(leader), difference, mapping) { fitted.add(leader) }
  }

  prove every leader: Text {
    if @is_fitted(leader, label.text, mapping) { fitted.has(leader) }
  } by {
    prove every difference: Difference {
      if difference is :case | :punctuation
          and rules.looks_like(mapping, label.text, leader, difference) {
        any each in alike { mapping.clean(each.0) == leader and each.1 == difference }
      }
    }
  }

  fitted
}

// Returns those that differ from a label only in case or punctuation, each with its difference.
fn Leaders.written_like(self, label: Label) -> List<(Text, Difference)> {
  claim every text: Text {
    every difference: Difference {
      result.has((text, difference))
        == (@has(text) and is_written_like(label.text, text, difference))
    }
  }

  prove every other in @labels {
    rules.difference_between(label.text, other.text) == likeness.difference(label.keys, other.keys)
  } by {
    rules.keys_give_the_difference(label, other)
  }

  prove every other in @labels {
    if rules.difference_between(label.text, other.text) is some(:case | :punctuation) {
      Outline.of(label.keys) == Outline.of(other.keys)
    }
  }

  var alike = List<(Text, Difference)>()
  indexes = @by_outline.get(Outline.of(label.keys)) else return alike
  for at, index in indexes {
    invariant every each in alike { @has(each.0) and is_written_like(label.text, each.0, each.1) }
    invariant every earlier in indexes[..at] {
      every difference: Difference {
        if is_written_like(label.text, @labels[earlier].text, difference) {
          alike.has((@labels[earlier].text, difference))
        }
      }
    }

    other = @labels[index]
    difference = likeness.difference(label.keys, other.keys) else continue
    if difference is :case | :punctuation { alike.push((other.text, difference)) }
  }

  alike
}

// The claims above are written in these terms.

// No member has been decided on or leads, and each fits just its own leader.
pub spec fn are_sound(leader_of: Map<Text, Text>, mapping: Mapping) -> Bool {
  every member, leader in leader_of {
    not mapping.is_familiar(member)
      and not is_named_in_a_rejection(mapping, member)
      and mapping.clean(leader) == leader
      and not leader_of.has(leader)
      and is_fit(mapping, member, leader)
      and (every other: Text {
        if is_standard(mapping, other) and is_fit(mapping, member, other) { other == leader }
      })
      and every _, other in leader_of {
        if is_fit(mapping, member, other) { other == leader }
      }
  }
}

spec fn Leaders.has(self, text: Str) -> Bool {
  any other in @labels { other.text == text }
}

spec fn Leaders.is_fitted(self, leader: Str, label: Str, mapping: Mapping) -> Bool {
  @has(leader)
    and (mapping.standard_of.get(leader) else leader) == leader
    and is_fit(mapping, label, leader)
}

spec fn is_written_like(label: Str, other: Str, difference: Difference) -> Bool {
  rules.difference_between(label, other) == difference and difference is :case | :punctuation
}

spec fn filed_under(index: Map<Outline, List<Size>>, outline: Outline) -> [Size] {
  index.get(outline) else []
}
