// Decides which labels of a batch lead a group, and which leader each of the others joins.

import unicode
import ./batch { Batch }
import ./keys { Keys }
import ./label { Label }
import ./likeness
import ./mapping { Cleaned, Mapping }
import ./rejections { Rejections }

// Returns each member with its leader, in the order of the members' ranks.
pub fn of_members(mapping: Mapping, cleaned: Cleaned) -> Map<Text, Text> {
  rejections = Rejections.of(mapping)
  named = Set.of(mapping.rejected.flat_map(pair => [pair.0, pair.1]))
  var leaders = Leaders {}
  for text, _ in mapping.standard_of { leaders.add(Label(text, cleaned.batch.count(text))) }

  var others = List<Label>()
  for text in by_rank(cleaned.unfamiliar, cleaned.batch) {
    label = Label(text, cleaned.batch.count(text))
    if named.has(text) or leaders.fitted_by(label, mapping, rejections).is_empty() {
      leaders.add(label)
    } else {
      others.push(label)
    }
  }

  // The others wait until all the leaders are known, since they may fit a later one too.
  var leader_of = Map<Text, Text>()
  for label in others {
    if leaders.fitted_by(label, mapping, rejections).keys() is [leader] {
      leader_of[label.text] = leader
    }
  }

  leader_of
}

fn by_rank(labels: [Text], batch: Batch) -> List<Text> {
  labels.sorted_by(
    label => (-batch.count(label), has_spaces_around(label), not has_both_cases(label), label[..])
  )
}

fn has_spaces_around(label: Str) -> Bool { unicode.trim(label) != label }

fn has_both_cases(label: Str) -> Bool {
  label.chars.any(unicode.is_upper) and label.chars.any(unicode.is_lower)
}

// The leaders so far, and the variants that were folded into them. There may be as many as there
// are labels, too many to try each one.
type Leaders { spellings: List<Label> = [], by_outline: Map<Outline, List<Size>> = Map() }

// What labels that differ only in case or punctuation have in common.
data Outline { characters: List<Char>, figures: List<Text> }

fn Outline.of(keys: Keys) -> Outline {
  // Labels that are all punctuation have no words, and would otherwise all share one outline.
  characters = if keys.words.is_empty() { keys.caseless.char_list() } else { keys.joined }
  Outline { characters, figures: keys.figures }
}

fn Leaders.add(edit self, take spelling: Label) {
  @by_outline.get_or_insert(Outline.of(spelling.keys), []).push(@spellings.size)
  @spellings.push(spelling)
}

// Returns the leaders that a label fits.
fn Leaders.fitted_by(self, label: Label, mapping: Mapping, rejections: Rejections) -> Set<Text> {
  var fitted = Set<Text>()
  indexes = @by_outline.get(Outline.of(label.keys)) else return fitted
  for index in indexes {
    spelling = @spellings[index]
    if likeness.difference(label.keys, spelling.keys) is not some(:case | :punctuation) { continue }
    leader = mapping.clean(spelling.text)
    if not fitted.has(leader) and not is_rejected(label, leader, rejections) { fitted.add(leader) }
  }

  fitted
}

fn is_rejected(label: Label, leader: Str, rejections: Rejections) -> Bool {
  rejections.has(label.text, leader) or rejections.has_reformatted(label, Label(leader, 0))
}
