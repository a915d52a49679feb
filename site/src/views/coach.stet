// What the coach has to say about each rule.
import ../core/greedy { Rule }
import ../core/puzzle { Puzzle }

// Why the rule is tempting.
pub table pitch(puzzle: Puzzle) -> Str {
  :earliest_start  => "Take whatever starts first. Why let the hall stand empty?"
  :shortest        => "Take the shortest interval. It leaves the most time for the rest."
  :fewest_overlaps => "Take the one that overlaps the fewest of those still left. It does the least harm."
  :earliest_finish => "Take whatever finishes first. It hands the hall back soonest."
  :weighted_finish => "Take whatever finishes first. We proved it, didn't we?"
  :heaviest        => "Take the heaviest interval. Weight is what we're counting."
  :best_rate       => "Take the most weight per hour. Every hour should earn its keep."
}

// What a counterexample teaches.
pub table moral(puzzle: Puzzle) -> Str {
  :earliest_start                      => "Starting early says nothing about when the hall is free again."
  :shortest                            => "A short interval can still lie across two others."
  :fewest_overlaps                     => "A pile of rivals looks costly, but you could only ever have had one of them."
  :earliest_finish or :weighted_finish => "Finishing first saves time, but time isn't what scores."
  :heaviest                            => "A heavy interval can block others that add up to more."
  :best_rate                           => "A fine rate for a few hours can block a greater total."
}

pub const moral_for_any_rule = "One board is enough to sink a rule."

// Each hint gives away more than the one before.
pub table hints(puzzle: Puzzle) -> List<Text> {
  :earliest_start  => ["The rule never looks at where an interval ends.", "Let a long interval start first, and cover two short ones."]
  :shortest        => ["A short interval can do harm if it's in just the wrong place.", "Lay it across the gap between two longer ones."]
  :fewest_overlaps => [
    "This is the hard one. Start from four intervals in a row, with a bridge over each gap.",
    "If the rule takes the middle bridge, it can only get three. So make everything else look worse.",
    "Pile two more copies on each of the outer bridges.",
  ]
  :earliest_finish => [
    "Try the shapes that broke the other rules. What goes differently?",
    "Can the first to finish ever overlap two intervals that don't overlap each other?",
  ]
  :weighted_finish => ["The rule only looks at weights to settle a tie.", "Find an interval that it throws away, and make that one heavy."]
  :heaviest        => ["Two light intervals can outweigh a heavy one.", "Make the heaviest block two that are each almost as heavy."]
  :best_rate       => ["A high rate isn't worth much if it doesn't last.", "Let a short interval clip a long one with a lower rate but more weight."]
}

// Why the swaps never stop, for a rule that's right.
pub fn approval(rule: Rule) -> Text {
  (pick, rival) = if rule.preferences[0] is :earliest_finish {
    ("finishes first", "the earlier of them would finish sooner still")
  } else {
    ("starts last", "the later of them would start later still")
  }

  "Yes, on every board, because its swaps never stop. Each pick {pick} of those that are left, so it can't overlap two pieces of the answer: {rival}. It does overlap one, or a best answer would have room for more. That holds however the ties are settled."
}
