// Reviews labels that differ in a numeral, a lone letter, a minus sign or a number.

import ./helpers/entries { grouped, ordinary }

test "a level in Roman numerals isn't a typo of another, and keeps its own spellings" {
  rows = [
    ("Stage II", 200),
    ("Stage III", 30),
    ("Stage I", 20),
    ("Stage IV", 10),
    ("stage iii", 3),
    ("Stgae IV", 1),
  ]

  expect ordinary(rows)
    == ["stage iii (3) > Stage III (30), case", "Stgae IV (1) > Stage IV (10), one_typo"]
}

test "numerals keep labels apart only if both have some" {
  rows = [
    ("Phase III", 100),
    ("Phase I/II", 10),
    ("X-Ray", 100),
    ("Xray", 4),
    ("IT", 90),
    ("I.T.", 3),
  ]

  expect ordinary(rows)
    == ["Xray (4) > X-Ray (100), punctuation", "I.T. (3) > IT (90), punctuation"]
}

test "a label with a lone letter added is only a loose guess, and keeps its own spellings" {
  rows = [("Hepatitis", 300), ("Hepatitis B", 40), ("hepatitis b", 6), ("Hepatits B", 1)]
  expect ordinary(rows) == [
    "Hepatitis B (40) > Hepatitis (300), containment",
    "hepatitis b (6) > Hepatitis B (40), case",
    "Hepatits B (1) > Hepatitis B (40), one_typo",
  ]
}

test "a level of one letter is contained like any other" {
  expect ordinary([("Engineer", 500), ("Engineer II", 300), ("Engineer I", 40)]) == [
    "Engineer I (40) > Engineer (500), containment",
    "apart: Engineer II (300) > Engineer (500), containment",
  ]
}

test "a minus sign after a short word isn't punctuation" {
  rows = [
    ("O", 300),
    ("O+", 200),
    ("O-", 30),
    ("o-", 3),
    ("AB", 20),
    ("AB-", 2),
    ("Sales", 100),
    ("Sales-", 2),
  ]

  expect ordinary(rows) == ["o- (3) > O- (30), case", "Sales- (2) > Sales (100), punctuation"]
}

test "a minus sign before a number isn't punctuation" {
  rows = [
    ("5 C", 200),
    ("-5 C", 30),
    ("-5C", 2),
    ("Store 7", 100),
    ("Store-7", 4),
    ("Store - 7", 3),
  ]

  expect ordinary(rows) == [
    "Store-7 (4) > Store 7 (100), punctuation",
    "Store - 7 (3) > Store 7 (100), punctuation",
    "-5C (2) > -5 C (30), punctuation",
  ]
}

test "a decimal, a fraction and a range are three different things" {
  rows = [
    ("1-5 years", 200),
    ("1.5 years", 20),
    ("1 - 5 years", 5),
    ("1.5years", 2),
    ("1/5 years", 1),
    ("0.5 mg", 100),
    (".5 mg", 4),
  ]

  expect ordinary(rows) == [
    "1 - 5 years (5) > 1-5 years (200), punctuation",
    ".5 mg (4) > 0.5 mg (100), punctuation",
    "1.5years (2) > 1.5 years (20), punctuation",
  ]

  expect ordinary([("1/2 inch", 200), ("1.2 inch", 2)]) == []
}

// The limits of these rules, which README.md gives.

test "a group's leader can carry its members past the rule on numerals" {
  rows = [("Stage II", 200), ("StageIII", 5), ("Stage III", 4)]
  expect ordinary(rows) == ["apart: StageIII (5) > Stage III (4), punctuation"]
  expect grouped(rows)
    == ["9: StageIII (5) with Stage III (4)", "StageIII (9) > Stage II (200), one_typo"]
}

test "a close match or a group can differ in meaning" {
  rows = [("BBB", 100), ("BBB-", 60), ("500 mg tablet", 100), ("500 mcg tablet", 2)]
  dose: Text = "500 mcg tablet (2) > 500 mg tablet (100), one_typo"
  expect ordinary(rows) == [dose, "apart: BBB- (60) > BBB (100), punctuation"]
  expect grouped(rows) == ["160: BBB (100) with BBB- (60)", dose]
}

test "the rules miss a language that's written without spaces" {
  (variant, standard, difference) = each(
    ("ステージIII", "ステージII", "one_typo"),
    ("ビタミンB", "ビタミンA", "one_typo"),
    ("血液型O-", "血液型O", "punctuation"),
  )

  expect ordinary([(standard, 90), (variant, 2)])
    == ["{variant} (2) > {standard} (90), {difference}"]
}
