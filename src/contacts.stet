// Chooses whom to contact, and in what order.

import ./plans { Summary }

// Returns the month by whose end the member has to act, or else lose a gap or their pension.
pub fn deadline_of(member: Summary) -> Int? {
  spec gap = member.assessed.totals.next_deadline

  // Neither date is hidden behind a later one or a blank, and no other is made up.
  claim if gap is some(last) { result is some(shown) and shown <= last }
  claim if member.last_chance is some(last) { result is some(shown) and shown <= last }
  claim result == gap or result == member.last_chance

  gap_deadline = member.assessed.totals.next_deadline else return member.last_chance
  min(gap_deadline, member.last_chance else gap_deadline)
}

// The nearest deadline comes first, and members with none come last. Among equals, whoever can miss
// the fewest months is first, and the id settles the rest, so the order of the input never matters.
pub fn ranked(summaries: [Summary]) -> List<Summary> {
  claim is_permutation(
    result,
    summaries.filter(
      member => member.assessed.outlook is not :qualified | :on_track | :out_of_reach
    ),
  )
  claim every i in 0..result.size {
    every j in 0..i { not has_earlier_deadline(result[i], result[j]) }
  }

  claim every i in 0..result.size {
    every j in 0..i { not wins_tie(result[i], result[j]) }
  }

  summaries.filter(member => member.assessed.outlook.is_contacted).sorted_by(member => {
    deadline = deadline_of(member)
    (deadline is none, deadline else 0, member.assessed.spare, member.assessed.id[..])
  })
}

spec fn has_earlier_deadline(member: Summary, other: Summary) -> Bool {
  deadline = deadline_of(member) else return false
  other_deadline = deadline_of(other) else return true
  deadline < other_deadline
}

spec fn wins_tie(member: Summary, other: Summary) -> Bool {
  if deadline_of(member) != deadline_of(other) { return false }

  member.assessed.spare < other.assessed.spare
    or (member.assessed.spare == other.assessed.spare and member.assessed.id < other.assessed.id)
}
