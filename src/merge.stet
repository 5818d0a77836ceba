// What each entry of a review offers.

import ./batch { Count }
import ./likeness { Difference }

// A merge that could be made. The counts are those of the cleaned batch.
pub data Merge {
  variant: Text,
  variant_count: Count,
  standard: Text,
  standard_count: Count,
  difference: Difference,
  // If the variant looks like a label that was folded into the standard form, this is that label.
  via: Text? = none,
}
