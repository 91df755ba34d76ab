// Improves a list a rule at a time. Each rule in turn is taken out, and is put back wherever it
// lowers the score most, if that's anywhere. Every line gets its best label throughout.

import ./drafts { Draft }
import ./packed { Packed, Subset }
import ./scoring { Penalty, Score }

// A list's conditions, and the records under each of its lines. The last line is the "else".
type Lines { order: List<Size>, records: List<Subset> }

// Returns a list that's no worse, where no rule can be spared or has a better place.
internal fn tidied(records: Packed, penalty: Penalty, order: [Size]) -> Draft {
  require every condition in order { condition < records.condition_count() }

  var lines = Lines { order: [], records: [records.subset_of(records.remaining_after([]))] }
  for place, condition in order { lines.insert(records, place, condition) }

  // The rules before `at` have been tried since the last change, unless `is_changed`.
  var tries: Size = order.size, at: Size = 0, is_changed = false
  while at < lines.order.size {
    tries += lines.order.size
    condition = lines.order[at]
    own = lines.remove(records, at)
    (place, saved) = lines.best_place(records, condition, at)
    if Score(saved) <= penalty {
      is_changed = true
    } else {
      lines.insert(records, place, condition)
      if place == at { lines.records[at] = own } else { is_changed = true }
      if place <= at { at += 1 }
    }

    if is_changed and at == lines.order.size { (at, is_changed) = (0, false) }
  }

  Draft { order: take lines.order, tries }
}

// Adds a rule, which takes its records from the lines below it.
fn Lines.insert(edit self, packed: Packed, place: Size, condition: Size) {
  var own = Subset.new()
  for line in place..@records.size {
    if may_meet(packed, @order, line, condition) {
      own.add(packed.take_caught(edit @records[line], condition))
    }
  }

  @order.insert(place, condition)
  @records.insert(place, own)
}

// Removes a rule, and hands its records down to the lines below. Returns those records.
fn Lines.remove(edit self, packed: Packed, at: Size) -> Subset {
  condition = @order.remove(at)
  own = @records.remove(at)
  var falling = copy own
  for line in at..@order.size {
    if may_meet(packed, @order, line, condition) {
      @records[line].add(packed.take_caught(edit falling, @order[line]))
    }
  }

  @records[@order.size].add(falling)
  own
}

// Returns the place where a new rule would save the most, and what it would save there before its
// penalty. Ties go to `usual`.
fn Lines.best_place(self, packed: Packed, condition: Size, usual: Size) -> (Size, Int) {
  // The rule starts just above the "else", and takes records from each line that it passes.
  var own = packed.by_label(Subset.new()), own_correct = 0, lost = 0
  var best_place = usual, most_saved = -1
  for place, line in reverse @records {
    taken = if may_meet(packed, @order, place, condition) {
      packed.caught_from(line, condition)
    } else {
      Subset.new()
    }

    if not taken.is_empty() {
      var kept = packed.by_label(line)
      lost += most(kept)
      for label, count in packed.by_label(taken) {
        own[label] += count
        kept[label] -= count
      }

      lost -= most(kept)
      own_correct = most(own)
    }

    saved = own_correct - lost
    if saved > most_saved or (saved == most_saved and place == usual) {
      (best_place, most_saved) = (place, saved)
    }
  }

  (best_place, most_saved)
}

// False only if none of this line's records can meet the condition. Most lines of a long list
// belong to one field, so this saves looking at their records.
fn may_meet(packed: Packed, order: [Size], line: Size, condition: Size) -> Bool {
  line == order.size or packed.may_overlap(order[line], condition)
}

fn most(by_label: [Int]) -> Int { by_label.max() else panic("a dataset has a label") }
