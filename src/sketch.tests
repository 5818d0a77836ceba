import random
import /test/helpers/made_up
import ./likeness

fn expect_no_miss(first: Str, second: Str) {
  left = Keys.of(first)
  right = Keys.of(second)
  if likeness.difference(left, right) is not none {
    expect Sketch.of(left).may_resemble(Sketch.of(right))
    expect Sketch.of(right).may_resemble(Sketch.of(left))
  }
}

test "no kind of likeness is ruled out" {
  expect_no_miss("", " ")
  expect_no_miss(
    "Customer Service",
    each(
      "CUSTOMER SERVICE",
      "customerservice",
      "Service, Customer",
      "Cus",
      "Cust Serv",
      "Service",
      "Big Customer Service",
      "Kustomer Serwice",
      "stomer Service",
      "uCstomer Servicez",
    ),
  )
}

type Edit = insert(u8, Piece) | remove(u8) | overwrite(u8, Piece) | cut(u8)

table Piece    | text: Str {
  letter       | "z"
  other_letter | "k"
  space        | " "
  dash         | "-"
  word         | " dept "
}

test "nor is any edited label that's still alike" (edits: List<Edit>) {
  original = each("human resources", "logistics")
  var edited: Text = original
  for change in edits {
    if edited.is_empty() { return }
    edited = match change {
      :insert(at, piece) => splice(edited, at, 0, piece.text)
      :remove(at) => splice(edited, at, 1, "")
      :overwrite(at, piece) => splice(edited, at, 1, piece.text)
      :cut(at) => edited[..Int(at) % edited.size]
    }

    expect_no_miss(original, edited)
  }
}

fn splice(text: Str, pick: u8, removed: Int, added: Str) -> Text {
  at = Int(pick) % text.size
  "{text[..at]}{added}{text[at + removed..]}"
}

expect not Sketch.of(Keys.of("Marketing")).may_resemble(Sketch.of(Keys.of("Human Resources")))

fn made_up_words(count: Int, edit rng: random.Rng) -> List<Text> {
  List.filled_by(count, _ => made_up.syllables(edit rng))
}

type SharedCount = Int where 0 <= it <= 3

// A pair that gets past its sketches costs about a hundred times as much as one that doesn't.
test "few unlike labels get past their sketches, whatever words they share" (
  before: SharedCount,
  between: SharedCount,
  after: SharedCount,
  seed: u64,
) {
  var rng = random.new(seed)
  shared = [before, between, after].map(count => made_up_words(count, edit rng))
  sketches = List.filled_by(100, _ => {
    first = made_up_words(1 + rng.below(2), edit rng)
    second = made_up_words(1, edit rng)
    Sketch.of(Keys.of((shared[0] + first + shared[1] + second + shared[2]).join(" ")))
  })

  var passed = 0
  for at, sketch in sketches {
    passed += sketches[..at].count(other => sketch.may_resemble(other))
  }

  // That's one in a hundred of the 4,950 pairs.
  expect passed < 50
}
