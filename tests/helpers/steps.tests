// The steps of a generated history of decisions. Each test draws them over its own few names.

import labelfold { Conflict, Mapping, RenameError }

pub type Step<Name: Plain> =
  | approve(Name)
  | accept(Name, Name)
  | reject(Name, Name)
  | rename(Name, Name, Bool)
  | forget(Name)
  | withdraw(Name, Name)
  | save_and_load

// Returns false if the step is refused, as many are for contradicting an earlier one.
pub fn take_step<Name: Plain>(
  edit mapping: Mapping,
  step: Step<Name>,
  label_of: fn(Name) -> Text,
) -> Bool {
  {
    match step {
      :approve(name) => mapping.approve(label_of(name))
      :accept(a, b) => mapping.accept(label_of(a), label_of(b))
      :reject(a, b) => mapping.reject(label_of(a), label_of(b))
      :rename(from, to, retire) => mapping.rename(label_of(from), label_of(to), retire)
      :forget(name) => mapping.forget(label_of(name))
      :withdraw(a, b) => _ = mapping.withdraw_rejection(label_of(a), label_of(b))
      :save_and_load => mapping = Mapping.from_json(mapping.to_json())
    }
  } catch Conflict(_) | RenameError(_) {
    return false
  }

  true
}
