// Reviews January's departments, saves the decisions, and uses them to clean February's.

import labelfold { Batch, Mapping, Merge, Review }

fn describe(merge: Merge) -> Text {
  "\"{merge.variant}\" ({merge.variant_count}) -> \"{merge.standard}\" ({merge.standard_count})"
}

fn print_review(review: Review) {
  for merge in review.proposals {
    Console.print("  proposed: {describe(merge)}, by {merge.difference}")
  }

  for tie in review.ties {
    choices = tie.choices.map(merge => "\"{merge.standard}\"").join(" or ")
    Console.print("  your call: \"{tie.variant}\" could be {choices}")
  }

  for merge in review.lookalikes { Console.print("  left apart: {describe(merge)}") }
}

// Returns the decisions, ready to be written to a file.
fn review_january() -> Text {
  batch = Batch.of([
    ("Human Resources", 210),
    ("human resources", 14),
    ("Resources, Human", 3),
    ("Hum. Res.", 2),
    ("Marketing", 160),
    ("Marketting", 5),
    ("Marketing Dept", 4),
    ("Product", 120),
    ("Produce", 6),
    ("Production", 95),
    ("Prod", 2),
  ])

  var mapping = Mapping.new()
  review = labelfold.propose(mapping, batch)
  Console.print("January")
  print_review(review)

  // A real program would ask its user. This one knows that Produce sells vegetables.
  for merge in review.proposals {
    if merge.variant == "Produce" {
      mapping.reject(merge.variant, merge.standard)
    } else {
      mapping.accept(merge.variant, merge.standard)
    }
  }

  mapping.accept("Prod", "Production")
  mapping.approve("Product")
  mapping.approve("Produce")
  mapping.to_json()
}

fn clean_february(saved: Str) {
  mapping = Mapping.from_json(saved)
  batch = Batch.of([
    ("Marketing", 30),
    ("Marketting", 2),
    ("Hum. Res.", 4),
    ("Product", 70),
    ("Produce", 1),
    ("Prod", 3),
    ("PROD", 1),
    ("Legal", 9),
  ])

  cleaned = mapping.apply(batch)
  Console.print("February")
  for label, count in cleaned.batch.counts { Console.print("  {label}: {count}") }
  Console.print("  unfamiliar: {cleaned.unfamiliar.join(", ")}")
  print_review(labelfold.propose(mapping, batch))
}

fn main() { clean_february(review_january()) }
