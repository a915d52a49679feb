// What the coach has to say about each rule.
import ../core/puzzle { Puzzle }

// Why the rule is tempting.
pub table pitch(puzzle: Puzzle) -> Str {
  :earliest_start  => "Take whatever starts first. Why let the hall stand empty?"
  :shortest        => "Take the shortest interval. It leaves the most time for the rest."
  :fewest_overlaps => "Take the one that overlaps the fewest of those still left. It does the least harm."
  :earliest_finish => "Take whatever finishes first. It hands the hall back soonest."
  :weighted_finish => "Take whatever finishes first. We proved it, didn't we?"
  :heaviest        => "Take the heaviest interval. Weight is what we're counting."
  :best_rate       => "Take the most weight per hour. Every hour should earn its keep."
}

// What a counterexample teaches.
pub table moral(puzzle: Puzzle) -> Str {
  :earliest_start                      => "Starting early says nothing about when the hall is free again."
  :shortest                            => "A short interval can still lie across two others."
  :fewest_overlaps                     => "A pile of rivals looks costly, but you could only ever have had one of them."
  :earliest_finish or :weighted_finish => "Finishing first saves time, but time isn't what scores."
  :heaviest                            => "A heavy interval can block others that add up to more."
  :best_rate                           => "A fine rate for a few hours can block a greater total."
}
