// Proposes standard spellings for a column of hand-entered labels, and remembers which proposals
// were accepted and rejected, so that later batches can be cleaned.

pub module

import ./src/batch
import ./src/likeness
import ./src/mapping

pub type Batch = batch.Batch
pub type Count = batch.Count
pub type CountError = batch.CountError

pub type Mapping = mapping.Mapping
pub type Cleaned = mapping.Cleaned
pub type Conflict = mapping.Conflict

pub type Difference = likeness.Difference
