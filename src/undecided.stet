// Why the solver gave no verdict, and how that's put to the user.

pub table Limit | explanation: Str {
  memory        | "The search reached its memory limit, which --memory raises."
  word_size     | "The plates' times don't fit in one word, and no shortcut settles it."
}

// Picks the reason to give from the limits that were reached on the way to one answer. If any
// search ran out of memory, more might settle the act, even one that's too wide for the word.
pub fn reason(reached: [Limit]) -> Limit {
  if reached.has(:memory) { :memory } else { :word_size }
}

pub fn sentence(limit: Limit) -> Text { "Undecided. {limit.explanation}" }
