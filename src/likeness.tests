import unicode

// Which label comes first makes no difference, so each example is tried both ways.
fn between(first: Str, second: Str) -> Difference? {
  found = difference(Keys.of(first), Keys.of(second))
  expect difference(Keys.of(second), Keys.of(first)) == found
  found
}

expect between("New York", each("new york", "NEW YORK", " New York\t")) == :case
expect between("Café", "CAFE\u{301}") == :case
expect between("", " ") == :case

expect between("New York", each("New-York", "newyork", "New  York.", "Néw York")) == :punctuation
expect between("Food & Drink", "food and drink") == :punctuation
expect between("Q1", "Q-1") == :punctuation

expect between("Human Resources", "resources, human") == :word_order
expect between("Women's Shoes", "Shoes (womens)") == :word_order

expect between("Sales", each("Slaes", "sale", "Saless", "SALEZ!")) == :one_typo
expect between("Москва", "масква") == :one_typo
expect between("Marketing", each("Marcetting", "Mrakteing")) == :two_typos
expect between("Marketing", "Marcettin") is none

expect between("Engineering", each("Eng", "engin.")) == :truncation
expect between("Customer Service Desk", each("Cust Serv", "Customer Ser")) == :truncation
expect between("Research and Development", "R&D") == :truncation

expect between("Sales", each("Sales Dept", "Dept. of Sales")) == :containment
expect between("Sales Team", "Team North Sales") == :containment
expect between("Sales Team", "Legal Team") is none
expect between("Sales Sales", "Sales Team") is none
expect between("Art", "Smart") is none

expect between("E-mail Marketing", each("Marketing, Email", "Email")) is none

test "the shorter a label is, the less it may differ" {
  expect between("A", "A Team") is none and between("IT", "IT Team") == :containment
  expect between("En", "English") is none and between("Eng", "English") == :truncation
  expect between("Cat", "Car") is none and between("Cats", "Cars") == :one_typo
  expect between("Finance", "Fynanse") is none and between("Finances", "Fynanses") == :two_typos
}

test "numbers don't count toward the letters that a label needs" {
  expect between("Cat 2024", "Car 2024") is none and between("Cats 2024", "Cars 2024") == :one_typo
}

test "a typo may be beside a lone letter, or make one" {
  expect between("Plan A", "Plna A") == :one_typo
  expect between("Head of IT", "Head f IT") == :one_typo
}

test "a lone letter or a negation changes the meaning" {
  expect between("Блок А", "Блок Б") is none
  expect between("Parking", "No Parking") is none
  expect between("Plan A", "Plan B") is none
  expect between("Vitamin C Tablets", "Vitamin D Tablets") is none
  expect between("Smoker", "Non-smoker") is none
  expect between("Approved", "Approved (not)") is none
  expect between("Not Approved", "Not yet approved") == :containment
}

test "a lone letter changes the meaning even if the labels are spaced differently" {
  expect between("Health Plan A", each("Healthplan B", "Health PlanB")) is none
  expect between("E-mail Plan A", "Email Plan B") is none
}

test "no spacing or further typo joins two labels that differ in a lone letter" {
  words: List<Text> = ["Health", "Care", "Plan"]
  at = each(0..=words.size)
  one = (words[..at] + ["A"] + words[at..]).join(" ")

  var other = ""
  for i, word in words[..at] + ["B"] + words[at..] {
    other.add(if i == 0 { word } else { "{each(" ", "", "-")}{word}" })
  }

  other = each(
    other,
    other.replace("Health", "He-alth"),
    other.replace("Health", "Helth"),
    other.replace("Care", "Caare"),
    other.replace("Plan", "Plna"),
  )

  expect (one, other, between(one, other)) == (one, other, none)
}

test "an added lone letter is at most a loose guess" {
  expect between("J R Smith", "R Smith") == :containment
  expect between("Health Plan B", "Healthplan") == :two_typos
  expect between("Day Care B", "Daycare") is none
}

test "no spacing makes a close match of a label with a lone letter added" {
  words: List<Text> = ["Health", "Care", "Plan"]
  at = each(0..=words.size)

  // Some of these repeat the letter that's before or after them.
  letter = each("B", "H", "C", "E", "N", "I", "É", "Б")
  longer = (words[..at] + [letter] + words[at..]).join(each(" ", "-"))
  expect (longer, between(longer, each("Health Care Plan", "health-care plan")))
    == (longer, :containment)

  for shorter in ["Healthcare Plan", "HealthCarePlan", "He-alth Care Pl an", "Healt H Care Plan"] {
    is_close = between(longer, shorter) is some(found) and found.is_close()
    expect (longer, shorter, is_close) == (longer, shorter, false)
  }
}

test "an added letter is one typo just when it doesn't stand alone" {
  for ending in texts_of(["a", "b", " "], 5) {
    longer = "plan{ending}"
    without_lone_letter = List.filled_by(longer.size, at => {
      is_alone = longer.get(at - 1) == ' ' and (longer.get(at + 1) else ' ') == ' '
      if is_alone { "{longer[..at]}{longer[at + 1..]}".replace(" ", "") } else { "" }
    })

    for at in 4..longer.size {
      if longer[at] == ' ' { continue }
      shorter = "{longer[..at]}{longer[at + 1..]}".replace(" ", "")
      is_typo = not without_lone_letter.has(shorter)
      expect (longer, shorter, between(longer, shorter) == :one_typo) == (longer, shorter, is_typo)
    }
  }
}

test "a label that has a lone letter can still be mistyped" {
  expect between("E-mail", each("Meail", "Emaill")) == :one_typo
  expect between("Vitamin C", "Vitamins C") == :one_typo
  expect between("Vitamin C Tablets", "Vitamins C Tablet") == :two_typos
  expect between("Buildings 1", "Building 1x") == :two_typos
}

test "a negation isn't taken for two typos, or lost in a truncation or behind another" {
  expect between("Insurance", each("No Insurance", "Insurance: no")) is none
  expect between("Approv", "Approved (not)") is none
  expect between("No pets, smoking", "No pets, no smoking") is none
}

// These lie on both sides of each limit on letters.
const phrases: List<Text> = [
  "IT",
  "Tax",
  "Parking",
  "Approved",
  "Notification",
  "Health insurance",
  "Customer service desk",
  "No pets smoking",
  "Not yet approved",
]

test "no kind of difference joins a label to its negation" {
  words = each(phrases).split(' ').list()
  at = each(0..=words.size)
  negation = each("no", "NON", "(not)")
  negated = (words[..at] + [negation] + words[at..]).join(each(" ", "-"))
  plain = each(
    words.join(" "),
    words.reversed().join(", "),
    words.map(word => word.first_bytes(4)).join(". "),
    words.join(""),
  )

  expect (plain, negated, between(plain, negated)) == (plain, negated, none)
}

test "a negation may be mistyped or shortened like any other word" {
  expect between("Not Approved", each("Nto Approved", "No Approved")) == :one_typo
  expect between("Not Approved", "Nto Aproved") == :two_typos
  expect between("Not Approved", each("Not Appr", "N Approved")) == :truncation
  expect between("Non-smoker", "Nonsmoker") == :punctuation
  expect between("North Carolina", "No. Carolina") == :truncation
}

test "any two texts differ in the same way in either order" (first: Text, second: Text) {
  _ = between(first, second)
}

// Drawn texts are seldom alike, so they don't reach the rules on lone letters and negations.
test "labels that are nearly the same differ in the same way in either order" {
  pieces = ["", "a", " a ", " b ", "no", " no ", " 1 ", "."]
  var labels = List<Text>()
  for one in pieces {
    for other in pieces {
      labels.append(["{one}{other}notation", "{one}notation{other}", "no{one}tation{other}"])
    }
  }

  for first in labels {
    for second in labels { _ = between(first, second) }
  }
}

expect between("Sales", "Legal") is none
expect between("?", each("-", "", "Sales")) is none

test "labels with different numbers or symbols are never alike" {
  expect between("Grade 10", each("Grade 11", "Grade 1", "Grade 1.0", "Grade")) is none
  expect between("1 to 2", "2 to 1") is none
  expect between("C", each("C++", "C#")) is none
  expect between("Age <18", "Age >18") is none
  expect between("👍", "👎") is none
}

test "a number isn't changed by losing its point, its mark for feet or its raised digits" {
  expect between(".5 mg", "5 mg") is none
  expect between(`5'1" board`, `51" board`) is none
  expect between("10³ cells", "103 cells") is none
}

// Returns every text of up to `most` of these pieces.
fn texts_of(pieces: [Str], most: Int) -> List<Text> {
  var texts: List<Text> = [""]
  for _ in 0..most {
    texts = [""] + texts.flat_map(text => pieces.map(piece => "{text}{piece}"))
  }

  texts
}

// The ways to write "Cancer Stage _", with one for each kind of difference.
const rewritings: List<(Str, Difference)> = [
  ("CANCER STAGE _", :case),
  ("Cancer-stage (_)", :punctuation),
  ("Stage _ Cancer", :word_order),
  ("Cancer Stgae _", :one_typo),
  ("Canc St _", :truncation),
  ("Stage _", :containment),
  ("Cancre Stgae _", :two_typos),
]

test "labels with numerals are alike in every way if those are the same, and otherwise in none" {
  numerals = texts_of(["I", "V", "X"], 3)[1..] + ["XVIII", "I II", "II I", "I I", "I V", "I II III"]
  (rewriting, kind) = each(rewritings)
  for one in numerals {
    first = Keys.of("Cancer Stage {one}")
    for other in numerals {
      second = Keys.of(rewriting.replace("_", other.lower_ascii()))
      expected = if one == other { some(kind) } else { none }
      expect (one, other, difference(first, second), difference(second, first))
        == (one, other, expected, expected)
    }
  }
}

test "a numeral is a whole word, however it's written" {
  expect between("Stage III", each("Stage \u{2161}", "Stage-ii", "Stage I.I.I.")) is none
  expect between("Stage III", "Stage \u{2162}") == :punctuation
  expect between("I.V.", "IV") is none
  expect between("Stage II Mix", "Stage II Max") == :one_typo
  expect between("Stage II", "Stage") == :containment
}

test "an invisible character doesn't run two numbers together" {
  // The first is a Hangul filler, which shows as a blank.
  expect between("12\u{3164}34 mg", "1234 mg") is none
  expect between("10\u{200b}³ cells", "103 cells") is none
}

// Whether a dash between these two texts is a minus sign, in README.md's words.
fn is_minus_between(before: Str, after: Str) -> Bool {
  is_letter_or_digit = ascii_set_where(byte => byte.is_letter() or byte.is_digit())
  previous = before.bytes.last() else ' '
  next = after.bytes.first() else ' '
  letters = before.size - 1 - (before.bytes.find_last_where(byte => not byte.is_letter()) else -1)
  (1 <= letters <= 2 and not is_letter_or_digit.has(next))
    or (next.is_digit() and not is_letter_or_digit.has(previous))
}

test "a dash keeps two labels apart just where it's a minus sign" {
  setting = each("_ Group", "Group _")
  for before in texts_of(["a", "5", " ", "-", "("], 3) {
    for after in texts_of(["a", "5", " ", "-", ")"], 2) {
      dashed = setting.replace("_", "{before}-{after}")
      found = between(dashed, setting.replace("_", "{before} {after}"))
      expected: Difference? = if is_minus_between(before, after) { none } else { :punctuation }
      expect (dashed, found) == (dashed, expected)
    }
  }
}

test "a minus sign is the same whichever dash was typed" {
  // Unicode calls the first three symbols.
  var dashes: List<Char> = ['\u{2212}', '\u{207b}', '\u{208b}']
  for code in 0..0x20000 {
    char = Char.of(u32(code)) else continue
    if unicode.category(char) == :dash_punctuation and char != '-' { dashes.push(char) }
  }

  for dash in dashes {
    for label in ["AB-", "O- donor", "-5", "Level -1"] {
      typed = label.replace("-", "{dash}")
      expect (typed, between(typed, label)) == (typed, :punctuation)
      expect (typed, between(typed, label.replace("-", ""))) == (typed, none)
      expect (typed, between(typed, label.replace("-", "+"))) == (typed, none)
    }

    expect (dash, between("Store{dash}7", "Store 7")) == (dash, :punctuation)
  }
}

test "a minus sign is found as a reader would see it" {
  expect between("-.5 mg", each(".5 mg", "0.5 mg")) is none
  expect between("-.5 mg", "-0.5 mg") == :punctuation
  expect between(each("É-", "E\u{301}-", "E\u{200b}-"), "E") is none
  expect between("Блок АБ-", "Блок АБ") is none
  expect between("-\u{200b}5", "5") is none
  expect between("E-\u{200b}mail", "Email") == :punctuation
  expect between("Women's- Shoes", "Womens Shoes") == :punctuation
}

test "a minus sign has its place among the numbers, and its label can still be mistyped" {
  expect between("-5 to 3", "5 to -3") is none
  expect between("O- donor", "Donor, O-") == :word_order
  expect between("O- donor", "O- donro") == :one_typo
  expect between("O -", "O") == :punctuation
  expect between("Hotel ****", "Hotel ***") == :punctuation
}

// Whether a reader would see this as a character of its own.
fn is_visible(char: Char) -> Bool {
  not unicode.is_default_ignorable(char)
    and unicode.category(char) is not (:nonspacing_mark | :enclosing_mark | :unassigned)
}

test "no visible character is lost between digits, or taken for an ordinary digit" {
  for code in 0..0x20000 {
    char = Char.of(u32(code)) else continue
    if not is_visible(char) { continue }
    expect (char, between("5{char}1 mg", "51 mg")) == (char, none)

    if unicode.category(char) == :decimal_number { continue }
    ordinary = unicode.nfkc("{char}")
    if ordinary.bytes[0].is_digit() {
      expect (char, between("5{char} mg", "5{ordinary} mg")) == (char, none)
    }

    if ordinary.bytes[ordinary.size - 1].is_digit() {
      expect (char, between("{char}5 mg", "{ordinary}5 mg")) == (char, none)
    }
  }
}

test "a fraction is the same with or without its zero, and isn't a whole number" {
  start = each("", "Dose ", "Dose: $", "Dose (", "Dose 2-")
  digits = each("5", "05", "125")
  fraction = "{start}{each(".", "．")}{digits} mg"
  expect between(fraction, "{start}{digits} mg") is none
  expect between(fraction, "{start}0.{digits} mg") == :punctuation
}

test "digits are the same numbers just when the same points and slashes join them" {
  // Each way to write the gap between two digits, and what it adds to the number.
  gaps: List<(Str, Str)> = [
    (".", "."),
    ("．", "."),
    ("\u{200b}.\u{200b}", "."),
    ("/", "/"),
    ("\u{ff0f}", "/"),
    ("-", " "),
    (",", " "),
    (":", " "),
    (". ", " "),
    ("..", " "),
    (" / ", " "),
    ("/ ", " "),
    (" /", " "),
  ]

  (start, end) = each(("", ""), ("Size ", " inch"), ("v", "b"), ("-", ".7"), ("3/", "%"))
  for (one, one_meaning) in gaps {
    for (other, other_meaning) in gaps {
      first = "{start}1{one}25{end}"
      second = "{start}1{other}25{end}"
      is_alike = between(first, second) is not none
      expect (first, second, is_alike) == (first, second, one_meaning == other_meaning)
    }
  }
}

test "a number keeps its point and its slash in every kind of difference" {
  numbers = ["1.5", "1/5", "1-5", "15", "1.50", "5.1", "1.5.2", "1.5/2", "1/5.2"]
  (rewriting, kind) = each(rewritings)
  for one in numbers {
    for other in numbers {
      expected = if one == other { some(kind) } else { none }
      expect (one, other, between("Cancer Stage {one}", rewriting.replace("_", other)))
        == (one, other, expected)
    }
  }
}

expect between("24/7", "24-7") is none
expect between("1,5", "1.5") is none

test "punctuation beside a number is still only punctuation" {
  expect between("No 5", each("No.5", "No. 5", "No...5", "No 5.")) == :punctuation
  expect between("1990s", "1990's") == :punctuation
  expect between(`5'11"`, each(`5' 11"`, "5’11”")) == :punctuation
  expect between("50 m²", "５0 m2") == :punctuation
  expect between("10¹²", "10^12") == :punctuation
}

test "each close difference beats the next, and no loose guess beats another" {
  expect Difference.all.map(each => (each.name, each.distance, each.is_close())) == [
    ("case", 0, true),
    ("punctuation", 1, true),
    ("word_order", 2, true),
    ("one_typo", 3, true),
    ("truncation", 4, false),
    ("containment", 4, false),
    ("two_typos", 4, false),
  ]
}
