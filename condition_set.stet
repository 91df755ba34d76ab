// A set of conditions, with a bit for each, that can be a Set's key. The search discards a prefix
// whose key it has seen, and a proof can't tell what a library BitSet's key stands for.

// The last word is never 0, so two sets with the same conditions are equal.
pub type ConditionSet { words: List<u64> = [] }

pub fn ConditionSet.of(conditions: [Size]) -> ConditionSet {
  claim every condition: Size { result.has(condition) == conditions.has(condition) }

  var set = ConditionSet {}
  for added in conditions { set.add(added) }
  set
}

pub fn ConditionSet.add(edit self, added: Size) {
  claim every condition: Size {
    @has(condition) == (condition == added or (old self).has(condition))
  }

  if @words.size <= added / 64 { @words.grow_to(added / 64 + 1, 0) }
  @words[added / 64] |= u64(1) << (added % 64)
}

pub spec fn ConditionSet.has(self, condition: Size) -> Bool {
  condition / 64 < @words.size and has_bit(@words[condition / 64], condition % 64)
}
