// Counts the times that a rule is tried on the records, which is where a search's time goes.
//
// A count is what the plain way would try, even where a shortcut saves the work. The counts decide
// where a search stops and when it dives, so changing one changes the lists that users get.

// What a try was for. Tidying a list is part of the search, unless that list is a starting draft.
pub type Purpose = search | dive | starting_draft

pub type Tries {
  pub readonly total: Size = 0,
  pub readonly for_dives: Size = 0,
  for_starting_drafts: Size = 0,
}

// Dives get one in this many of the tries, not counting the starting drafts'.
const dive_share = 8

pub fn Tries.new() -> Tries { Tries {} }

pub fn Tries.add(edit self, purpose: Purpose, count: Size) {
  @total += count
  match purpose {
    :search => {}
    :dive => @for_dives += count
    :starting_draft => @for_starting_drafts += count
  }
}

pub fn Tries.is_dive_due(self) -> Bool { @for_dives * dive_share < @total - @for_starting_drafts }
