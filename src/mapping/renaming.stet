// Renaming a standard form.

part of mapping

// The old name isn't a standard form, or the new name is another one.
pub type RenameError = not_standard(label: Text) | already_standard(label: Text)

pub RenameError is Shown {
  fn text(self) -> Text {
    match self {
      :not_standard(label) => "\"{label}\" isn't a standard form"
      :already_standard(label) => "\"{label}\" is already another standard form"
    }
  }
}

// Gives a standard form a new name, which is an unfamiliar label or one of its own variants. Its
// variants go with it, and the old name becomes one of them, or with `retire` becomes unfamiliar.
pub fn Mapping.rename(edit self, old_name: Str, new_name: Str, retire: Bool = false)
    fails RenameError | Conflict {
  spec before = old self
  spec is_retired = retire and new_name != old_name
  claim succeeds == before.can_rename(old_name, new_name, retire)
  claim if fails or new_name == old_name { identical(self, before) }
  claim if succeeds {
    every label: Text {
      moves = before.clean(label) == old_name and not (is_retired and label == old_name)
      @clean(label) == if moves { new_name } else { before.clean(label) }
    }
  }

  claim if succeeds {
    every label: Text {
      @is_familiar(label)
        == if label == old_name {
          not is_retired
        } else {
          label == new_name or before.is_familiar(label)
        }
    }
  }

  // No rejection ends, and the only new ones are a retired name's, under the new name.
  claim every pair in before.rejected { @rejected.has(pair) }
  claim every pair in @rejected {
    before.rejected.has(pair)
      or (is_retired and is_carried(pair, before.rejected, old_name, new_name))
  }

  // Whatever was kept apart from the value still is, under its new name.
  claim if succeeds {
    every label: Text {
      if label != new_name and before.keeps_apart(label, old_name) { @keeps_apart(label, new_name) }
    }
  }

  if @standard_of.get(old_name) != old_name { fail RenameError.not_standard(old_name) }
  if new_name == old_name { return }
  if @standard_of.get(new_name) is some(standard) and standard != old_name {
    if standard == new_name { fail RenameError.already_standard(new_name) }
    fail Conflict.already_folded(new_name, standard)
  }

  joined = @rejected.first_where(pair => {
    @takes_new_name(pair.0, old_name, new_name, retire)
      and @takes_new_name(pair.1, old_name, new_name, retire)
  })

  if joined is some((first, second)) { fail Conflict.already_rejected(first, second) }
  if retire {
    // The old name will no longer lead to the value, so its rejections alone wouldn't protect that.
    @rejected.append(carried_over(@rejected, old_name, new_name))
  }

  move_labels(edit @standard_of, old_name, new_name, retire)
}

// Whether a label would be cleaned to the new name, after a rename.
fn Mapping.takes_new_name(self, label: Str, old_name: Str, new_name: Str, retire: Bool) -> Bool {
  if label == old_name { not retire } else { label == new_name or @clean(label) == old_name }
}

// Returns the old name's rejections with the new name in its place, less those that are already
// there. A rejection of the two names themselves has nothing to carry over.
fn carried_over(rejected: [(Text, Text)], old_name: Str, new_name: Str) -> List<(Text, Text)> {
  claim every pair in result {
    pair.0 != pair.1 and is_carried(pair, rejected, old_name, new_name)
  }

  claim every pair in rejected {
    (if pair.0 == old_name and pair.1 != new_name {
      rejected.has((new_name, pair.1)) or result.has((new_name, pair.1))
    })
      and if pair.1 == old_name and pair.0 != new_name and pair.0 != old_name {
        rejected.has((pair.0, new_name)) or result.has((pair.0, new_name))
      }
  }

  known = Set.of(rejected)
  var carried = List<(Text, Text)>()
  for (first, second) in rejected {
    pair: (Text, Text) = if first == old_name {
      (new_name, second)
    } else if second == old_name {
      (first, new_name)
    } else {
      continue
    }

    if pair.0 != pair.1 and not known.has(pair) { carried.push(pair) }
  }

  carried
}

fn move_labels(edit standard_of: Map<Text, Text>, old_name: Str, new_name: Str, retire: Bool) {
  claim every label: Text {
    earlier = (old standard_of).get(label)
    if label == new_name {
      standard_of.get(label) == new_name
    } else if retire and label == old_name {
      not standard_of.has(label)
    } else if earlier == old_name {
      standard_of.get(label) == new_name
    } else {
      standard_of.get(label) == earlier
    }
  }

  if retire { standard_of.retain((label, _) => label != old_name) }
  for _, edit standard in standard_of {
    if standard == old_name { standard = new_name }
  }

  standard_of[new_name] = new_name
}

// The claims above are written in these terms.

// The old name is a standard form, the new one is free or its own, and no rejected pair is joined.
pub spec fn Mapping.can_rename(self, old_name: Str, new_name: Str, retire: Bool) -> Bool {
  @standard_of.get(old_name) == old_name
    and (@standard_of.get(new_name) else old_name) == old_name
    and every pair in @rejected {
      sides = (@clean(pair.0), @clean(pair.1))
      (sides != (old_name, new_name) and sides != (new_name, old_name))
        or (retire and (pair.0 == old_name or pair.1 == old_name))
    }
}

// Whether a pair is one of these rejections, with the new name in place of the old.
pub spec fn is_carried(
  pair: (Text, Text),
  rejected: [(Text, Text)],
  old_name: Str,
  new_name: Str,
) -> Bool {
  any earlier in rejected {
    (earlier.0 == old_name and pair.0 == new_name and pair.1 == earlier.1)
      or (earlier.1 == old_name and pair.1 == new_name and pair.0 == earlier.0)
  }
}
