// Chooses whom to contact, and in what order.

import ./plans { Summary }

// Returns the month by whose end the member has to act, or else lose a gap or their pension.
pub fn deadline_of(summary: Summary) -> Int? {
  spec gap = summary.assessed.totals.next_deadline

  // Neither date is hidden behind a later one or a blank, and no other is made up.
  claim if gap is some(last) { result is some(shown) and shown <= last }
  claim if summary.last_chance is some(last) { result is some(shown) and shown <= last }
  claim result == gap or result == summary.last_chance

  gap_deadline = summary.assessed.totals.next_deadline else return summary.last_chance
  min(gap_deadline, summary.last_chance else gap_deadline)
}

// The nearest deadline comes first, and members with none come last. Among equals, whoever can miss
// the fewest months is first, and the id settles the rest, so the order of the input never matters.
pub fn ranked(summaries: [Summary]) -> List<Summary> {
  claim is_permutation(
    result,
    summaries.filter(
      summary => summary.assessed.outlook is not :qualified | :on_track | :out_of_reach
    ),
  )
  claim every i in 0..result.size {
    every j in 0..i { not has_earlier_deadline(result[i], result[j]) }
  }

  claim every i in 0..result.size {
    every j in 0..i { not wins_tie(result[i], result[j]) }
  }

  summaries.filter(summary => summary.assessed.outlook.is_contacted).sorted_by(summary => {
    deadline = deadline_of(summary)
    (deadline is none, deadline else 0, summary.assessed.spare, summary.assessed.id[..])
  })
}

spec fn has_earlier_deadline(summary: Summary, other: Summary) -> Bool {
  deadline = deadline_of(summary) else return false
  other_deadline = deadline_of(other) else return true
  deadline < other_deadline
}

spec fn wins_tie(summary: Summary, other: Summary) -> Bool {
  if deadline_of(summary) != deadline_of(other) { return false }

  summary.assessed.spare < other.assessed.spare
    or (summary.assessed.spare == other.assessed.spare and summary.assessed.id < other.assessed.id)
}
