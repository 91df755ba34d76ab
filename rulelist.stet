// Searches for a short if-then-else list that classifies labeled records, with the fewest mistakes
// plus a penalty for each rule.

pub module

import ./dataset

pub type Record = dataset.Record
pub type Dataset = dataset.Dataset
pub type InvalidDataset = dataset.InvalidDataset
