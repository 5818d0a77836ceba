fn arrows(merges: [Merge]) -> List<Text> {
  merges.map(merge => "{merge.variant} > {merge.standard}")
}

// Describes a whole review, with a line for each entry.
fn outline(
  rows: [(Str, Int)],
  mapping: Mapping = Mapping.new(),
  options: Options = Options {},
) -> List<Text> {
  review = propose(mapping, Batch.of(rows), options)
  arrows(review.proposals)
    + review.ties.map(tie => "tie: {arrows(tie.choices).join(", ")}")
    + arrows(review.lookalikes).map(arrow => "apart: {arrow}")
}

test "a proposal says what differs, and how common each label is" {
  review = propose(Mapping.new(), Batch.of([("Slaes", 2), ("Sales", 30), ("Legal", 1)]))
  merge = Merge {
    variant: "Slaes",
    variant_count: 2,
    standard: "Sales",
    standard_count: 30,
    difference: :one_typo,
  }

  expect review == Review { proposals: [merge] }
}

expect outline([]) == []

test "a standard form has to be much more common" {
  expect outline([("Sales", 20), ("sales", 4)]) == ["sales > Sales"]
  expect outline([("Sales", 19), ("sales", 4)]) == ["apart: sales > Sales"]
  expect outline([("Sales", 8), ("sales", 4)], options: Options { min_ratio: 2 })
    == ["sales > Sales"]
}

test "two popular lookalikes are left apart, however unequal they are" {
  expect outline([("Iran", 9000), ("Iraq", 49)]) == ["Iraq > Iran"]
  rows = [("Iran", 9000), ("Iraq", 50)]
  expect outline(rows) == ["apart: Iraq > Iran"]
  expect outline(rows, options: Options { popular_count: 51 }) == ["Iraq > Iran"]
}

test "the largest counts and options don't overflow" {
  huge = Int.max_value()
  rows = [("Sales", huge - 1), ("sales", 1), ("SALES", 0)]
  expect outline(rows) == ["sales > Sales", "SALES > Sales"]
  expect outline(rows, options: Options { min_ratio: huge, popular_count: huge })
    == ["SALES > Sales", "apart: sales > Sales"]
}

test "a variant that's equally close to two standard forms is left to the user" {
  expect outline([("Iran", 9000), ("Iraq", 60), ("Irak", 1)])
    == ["tie: Irak > Iran, Irak > Iraq", "apart: Iraq > Iran"]
  expect outline([("Salesforce", 30), ("Sales Team", 90), ("Sales", 1)])
    == ["tie: Sales > Sales Team, Sales > Salesforce"]
}

test "a standard form can tie even if it's rarer than the variant" {
  expect outline([("Engineering", 900), ("Eng", 9), ("English", 3)])
    == ["tie: Eng > Engineering, Eng > English"]
}

test "the closest standard form wins over the most common" {
  expect outline([("Iran", 9000), ("Iraq", 60), ("iraq", 12)])[0] == "iraq > Iraq"
  expect outline([("Iran", 9000), ("Iraq", 60), ("iraq", 13)])
    == ["apart: Iraq > Iran", "apart: iraq > Iraq"]
}

test "nothing is folded into a variant" {
  expect outline([("Marketing", 100), ("Marketting", 10), ("marketting", 1)])
    == ["Marketting > Marketing", "marketting > Marketing"]
}

test "a one-off isn't a standard form" {
  expect outline([("Sales", 100), ("Sals", 2), ("Salt", 1)]) == ["Sals > Sales"]
}

test "a standard form from an earlier batch counts as popular, and is never folded" {
  var mapping = Mapping.new()
  mapping.approve("Sales")
  expect outline([("Slaes", 10)], mapping) == ["Slaes > Sales"]
  expect outline([("Slaes", 11)], mapping) == ["apart: Slaes > Sales"]
  expect outline([("Sales", 1), ("SALES", 900)], mapping) == ["apart: SALES > Sales"]
}

test "accepted variants add to their standard form's count" {
  var mapping = Mapping.new()
  mapping.accept("sales", "Sales")
  expect outline([("Sales", 50), ("sales", 50), ("Slaes", 20)], mapping) == ["Slaes > Sales"]
}

test "a rejected merge isn't proposed again, even if the counts are reversed" {
  var mapping = Mapping.new()
  mapping.reject("Iraq", "Iran")
  expect outline([("Iran", 90), ("Iraq", 2)], mapping) == []
  expect outline([("Iran", 2), ("Iraq", 90)], mapping) == []
}

test "a rejection follows a label into its standard form" {
  var mapping = Mapping.new()
  mapping.reject("Sales Tax", "Sale")
  mapping.accept("Sale", "Sales")
  expect outline([("Sales", 90), ("Sales Tax", 2)], mapping) == []
}

test "rejecting one side of a tie settles it" {
  var mapping = Mapping.new()
  mapping.reject("Eng", "English")
  expect outline([("Engineering", 90), ("English", 90), ("Eng", 1)], mapping)
    == ["Eng > Engineering"]
}

test "a rejection covers the same pair written another way" {
  var mapping = Mapping.new()
  mapping.reject("North Iraq", "North Iran")
  variant = each("north iraq", "North-Iraq", "NorthIraq")
  expect outline([(each("North Iran", "NORTH IRAN"), 90), (variant, 1)], mapping) == []
  expect outline([("Iran, North", 90), ("Iraq, North", 1)], mapping) == []
  expect outline([("North Iran", 90), ("North Iarn", 1)], mapping) == ["North Iarn > North Iran"]
}

test "a rejection still covers the pair written another way after one of its labels is folded" {
  var mapping = Mapping.new()
  mapping.reject("Iran", "Iraq")
  mapping.accept("Iraq", "Republic of Iraq")
  expect outline([("IRAQ", 400), (each("Iran", "iran"), 3)], mapping)
    == ["apart: IRAQ > Republic of Iraq"]
}

test "rejecting a difference in case says nothing of a third case" {
  var mapping = Mapping.new()
  mapping.reject("polish", "Polish")
  expect outline([("Polish", 90), ("polish", 1), ("POLISH", 1)], mapping) == ["POLISH > Polish"]
}

test "an accepted variant that's written another way leads to its standard form" {
  var mapping = Mapping.new()
  mapping.accept("Big Apple", "New York")
  mapping.accept("new york", "New York")
  review = propose(mapping, Batch.of([("big-apple", 2), ("NEW YORK", 1), ("Big Aplpe", 1)]))
  expect review.proposals.map(merge => (merge.standard, merge.difference, merge.via))
    == [("New York", :punctuation, some("Big Apple")), ("New York", :case, none)]
  expect review.ties.is_empty()
}

test "a rejected pair isn't brought together in a third label" {
  var mapping = Mapping.new()
  mapping.reject("Sales East", "Sales West")
  expect outline([("Sales", 90), ("Sales East", 3), ("Sales West", 2), ("sales", 1)], mapping)
    == ["sales > Sales", "apart: Sales East > Sales", "apart: Sales West > Sales"]
}

// The same as `outline`, with how the labels of each entry differ.
fn reasons(rows: [(Str, Int)], mapping: Mapping = Mapping.new()) -> List<Text> {
  review = propose(mapping, Batch.of(rows))
  review.proposals.map(merge => reason(merge))
    + review.ties.map(tie => "tie: {tie.choices.map(merge => reason(merge)).join(", ")}")
    + review.lookalikes.map(merge => "apart: {reason(merge)}")
}

fn reason(merge: Merge) -> Text { "{merge.variant} > {merge.standard} ({merge.difference})" }

const engineers: List<(Str, Int)> = [
  ("Engineer", 500),
  ("Software Engineer", 40),
  ("software engineer", 3),
  ("Sofware Engineer", 1),
]

test "a doubtful label gets its own proposal, and keeps its own spellings" {
  expect reasons(engineers) == [
    "Software Engineer > Engineer (containment)",
    "software engineer > Software Engineer (case)",
    "Sofware Engineer > Software Engineer (one_typo)",
  ]
}

test "a chain of proposals can be accepted in any order" {
  batch = Batch.of(engineers)
  var mapping = Mapping.new(), waiting = propose(mapping, batch).proposals
  for at in [each(0..3), each(0..2), 0] {
    merge = waiting.remove(at)
    mapping.accept(merge.variant, merge.standard)
  }

  expect mapping.apply(batch).batch == Batch.of([("Engineer", 544)])
}

test "rejecting a chain's loose guess leaves the label with its own spellings" {
  batch = Batch.of(engineers)
  var mapping = Mapping.new()
  proposals = propose(mapping, batch).proposals
  mapping.reject(proposals[0].variant, proposals[0].standard)
  for merge in proposals[1..] { mapping.accept(merge.variant, merge.standard) }
  expect mapping.apply(batch).batch == Batch.of([("Engineer", 500), ("Software Engineer", 44)])
}

test "a doubtful label's rare misspelling isn't a standard form" {
  rows = [("Virginia", 400), ("West Virginia", 40), ("West Virgina", 5), ("west virginia", 1)]
  expect reasons(rows) == [
    "West Virginia > Virginia (containment)",
    "West Virgina > West Virginia (one_typo)",
    "west virginia > West Virginia (case)",
  ]
}

test "a doubtful label isn't offered as a variant of its rarer misspelling" {
  expect reasons([("Virginia", 400), ("West Virginia", 9), ("West Virgina", 2)])
    == ["West Virginia > Virginia (containment)", "apart: West Virgina > West Virginia (one_typo)"]
}

test "a doubtful label can tie with a standard form" {
  expect reasons([("Employed", 500), ("Unemployed", 40), ("unemployed", 3), ("Nemployed", 1)]) == [
    "Unemployed > Employed (two_typos)",
    "unemployed > Unemployed (case)",
    "tie: Nemployed > Employed (one_typo), Nemployed > Unemployed (one_typo)",
  ]
}

test "a doubtful label that's in a tie keeps its own spellings" {
  rows = [
    ("Manager", 500),
    ("Sales", 400),
    ("Sales Manager", 45),
    ("sales manager", 2),
    ("Sales Manger", 1),
  ]

  expect reasons(rows) == [
    "sales manager > Sales Manager (case)",
    "Sales Manger > Sales Manager (one_typo)",
    "tie: Sales Manager > Manager (containment), Sales Manager > Sales (containment)",
  ]
}

test "a close variant attracts nothing, and a doubtful label attracts no loose guess" {
  rows = [
    ("Marketing", 500),
    ("Marketting", 20),
    ("Marketing Dept", 10),
    ("marketting", 2),
    ("Market", 1),
  ]

  expect reasons(rows) == [
    "Marketting > Marketing (one_typo)",
    "Marketing Dept > Marketing (containment)",
    "marketting > Marketing (one_typo)",
    "Market > Marketing (truncation)",
  ]
}

test "a chain's loose guess is held back if it would join a rejected pair" {
  var mapping = Mapping.new()
  mapping.reject("Sofware Engineer", "Engineer")
  rows = [("Engineer", 500), ("Software Engineer", 40), ("Sofware Engineer", 1)]
  expect reasons(rows, mapping) == [
    "Sofware Engineer > Software Engineer (one_typo)",
    "apart: Software Engineer > Engineer (containment)",
  ]
}

test "a doubtful label still ties with a rarer standard form on a loose guess" {
  expect reasons([("Sales", 500), ("Sales Marketing", 40), ("Marketing", 10)])
    == ["tie: Sales Marketing > Sales (containment), Sales Marketing > Marketing (containment)"]
}

test "a chain is held back for a rejection of what was folded into its end" {
  var mapping = Mapping.new()
  mapping.accept("Technician", "Engineer")
  mapping.reject("Technician", "Sofware Engineer")
  expect outline(engineers, mapping) == [
    "software engineer > Software Engineer",
    "Sofware Engineer > Software Engineer",
    "apart: Software Engineer > Engineer",
  ]
}

test "only the chains that carry a rejected label are held back" {
  rows = [("Sales", 90), ("Sales East", 9), ("Sales West", 8), ("sales east", 1), ("sales west", 1)]
  spellings: List<Text> = ["sales east > Sales East", "sales west > Sales West"]
  var one = Mapping.new(), both = Mapping.new()
  one.reject("sales east", "Sales West")
  expect outline(rows, one) == ["Sales West > Sales"] + spellings + ["apart: Sales East > Sales"]
  both.reject("sales east", "sales west")
  expect outline(rows, both)
    == spellings + ["apart: Sales East > Sales", "apart: Sales West > Sales"]
}

test "a loose guess stands if the rejected pair has already been held back" {
  var mapping = Mapping.new()
  mapping.reject("Software Enginer", "Sofware Engineer")
  expect outline(engineers + [("Software Enginer", 1)], mapping) == [
    "Software Engineer > Engineer",
    "software engineer > Software Engineer",
    "apart: Software Enginer > Software Engineer",
    "apart: Sofware Engineer > Software Engineer",
  ]
}

test "a rejection of a doubtful label's spelling covers the same pair written another way" {
  var mapping = Mapping.new()
  mapping.reject("software engineer", "Sofware Engineer")
  expect outline(engineers, mapping) == [
    "software engineer > Software Engineer",
    "Sofware Engineer > Engineer",
    "apart: Software Engineer > Engineer",
  ]
}

test "a spelling that was rejected for a doubtful label can get a loose guess" {
  var mapping = Mapping.new()
  mapping.reject("Sofware Engineer", "Software Engineer")
  rows = [("Engineer", 500), ("Software Engineer", 40), ("Sofware Engineer", 1), ("Sofware", 200)]
  expect outline(rows[..3], mapping)
    == ["apart: Software Engineer > Engineer", "apart: Sofware Engineer > Engineer"]
  mapping.reject("Sofware Engineer", "Engineer")
  expect outline(rows, mapping) == ["Software Engineer > Engineer", "Sofware Engineer > Sofware"]
}

test "labels with equal counts aren't each other's spellings" {
  expect outline([("Sales", 90), ("Sales East", 9), ("sales east", 9), ("SALES EAST", 1)]) == [
    "Sales East > Sales",
    "sales east > Sales",
    "tie: SALES EAST > Sales East, SALES EAST > sales east",
  ]

  // A standard form with as many rows doesn't stop a label from being doubtful.
  rows = [("Virginia", 400), ("West Virginia", 9), ("West Virgina", 9), ("west virginia", 1)]
  expect outline(rows) == ["west virginia > West Virginia", "apart: West Virginia > West Virgina"]
}

test "a saved mapping cleans the same, whether or not its labels look alike" {
  saved = `{"standard_of":{"Stage II":"Stage II","Stage III":"Stage II","O":"O","O-":"O",`
    + `"1-5":"1-5","1.5":"1-5","Hepatitis":"Hepatitis","Hepatitis B":"Hepatitis"},`
    + `"rejected":[["I.V.","IV"]]}`
  mapping = Mapping.from_json(saved)
  expect mapping.to_json() == saved
  expect ["Stage III", "O-", "1.5", "Hepatitis B", "1/5"].map(label => mapping.clean(label))
    == ["Stage II", "O", "1-5", "Hepatitis", "1/5"]
}

test "a pair that was accepted by hand leads its spellings to the standard form" {
  var decided = Mapping.new()
  decided.accept("Stage III", "Stage II")
  mapping = Mapping.from_json(decided.to_json())
  expect mapping.clean("Stage III") == "Stage II"

  merge = Merge {
    variant: "stage iii",
    variant_count: 2,
    standard: "Stage II",
    standard_count: 30,
    difference: :case,
    via: "Stage III",
  }

  expect propose(mapping, Batch.of([("Stage III", 30), ("stage iii", 2)]))
    == Review { proposals: [merge] }
}

test "a level in Roman numerals isn't a typo of another, and keeps its own spellings" {
  rows = [
    ("Stage II", 200),
    ("Stage III", 30),
    ("Stage I", 20),
    ("Stage IV", 10),
    ("stage iii", 3),
    ("Stgae IV", 1),
  ]

  expect reasons(rows) == ["stage iii > Stage III (case)", "Stgae IV > Stage IV (one_typo)"]
}

test "numerals keep labels apart only if both have some" {
  rows = [
    ("Phase III", 100),
    ("Phase I/II", 10),
    ("X-Ray", 100),
    ("Xray", 4),
    ("IT", 90),
    ("I.T.", 3),
  ]

  expect reasons(rows) == ["Xray > X-Ray (punctuation)", "I.T. > IT (punctuation)"]
}

test "a label with a lone letter added is only a loose guess, and keeps its own spellings" {
  rows = [("Hepatitis", 300), ("Hepatitis B", 40), ("hepatitis b", 6), ("Hepatits B", 1)]
  expect reasons(rows) == [
    "Hepatitis B > Hepatitis (containment)",
    "hepatitis b > Hepatitis B (case)",
    "Hepatits B > Hepatitis B (one_typo)",
  ]
}

test "a level of one letter is contained like any other" {
  expect reasons([("Engineer", 500), ("Engineer II", 300), ("Engineer I", 40)])
    == ["Engineer I > Engineer (containment)", "apart: Engineer II > Engineer (containment)"]
}

test "a minus sign after a short word isn't punctuation" {
  rows = [
    ("O", 300),
    ("O+", 200),
    ("O-", 30),
    ("o-", 3),
    ("AB", 20),
    ("AB-", 2),
    ("Sales", 100),
    ("Sales-", 2),
  ]

  expect reasons(rows) == ["o- > O- (case)", "Sales- > Sales (punctuation)"]
}

test "a minus sign before a number isn't punctuation" {
  rows = [
    ("5 C", 200),
    ("-5 C", 30),
    ("-5C", 2),
    ("Store 7", 100),
    ("Store-7", 4),
    ("Store - 7", 3),
  ]

  expect reasons(rows) == [
    "Store-7 > Store 7 (punctuation)",
    "Store - 7 > Store 7 (punctuation)",
    "-5C > -5 C (punctuation)",
  ]
}

test "a decimal, a fraction and a range are three different things" {
  rows = [
    ("1-5 years", 200),
    ("1.5 years", 20),
    ("1 - 5 years", 5),
    ("1.5years", 2),
    ("1/5 years", 1),
    ("0.5 mg", 100),
    (".5 mg", 4),
  ]

  expect reasons(rows) == [
    "1 - 5 years > 1-5 years (punctuation)",
    ".5 mg > 0.5 mg (punctuation)",
    "1.5years > 1.5 years (punctuation)",
  ]

  expect reasons([("1/2 inch", 200), ("1.2 inch", 2)]) == []
}

test "a rejected pair that's written another way isn't held back from a third label" {
  var mapping = Mapping.new()
  mapping.reject("Sales East", "Sales West")
  expect outline([("Sales", 90), ("sales east", 3), ("sales west", 2)], mapping)
    == ["sales east > Sales", "sales west > Sales"]
}

test "a label's rare rewriting can cost it its proposal" {
  expect outline([("Human Resources", 500), ("Human Resorces", 20), ("Resorces, Human", 2)])
    == ["apart: Human Resorces > Resorces, Human"]
}

test "a lookalike keeps its own spellings, though it's rare enough for a farther match" {
  rows = [
    ("Manager", 500),
    ("Bank Manager", 60),
    ("Band Manager", 30),
    ("band manager", 3),
    ("Ban Manager", 1),
    ("Band Manger", 1),
  ]

  expect reasons(rows) == [
    "band manager > Band Manager (case)",
    "Band Manger > Band Manager (one_typo)",
    "tie: Ban Manager > Bank Manager (one_typo), Ban Manager > Band Manager (one_typo)",
    "apart: Bank Manager > Manager (containment)",
    "apart: Band Manager > Bank Manager (one_typo)",
  ]
}

test "a lookalike that differs only in case isn't doubtful" {
  rows = [
    ("Engineer", 500),
    ("Software Engineer", 20),
    ("software engineer", 10),
    ("SOFTWARE ENGINEER", 1),
  ]

  expect reasons(rows) == [
    "Software Engineer > Engineer (containment)",
    "SOFTWARE ENGINEER > Software Engineer (case)",
    "apart: software engineer > Software Engineer (case)",
  ]
}
