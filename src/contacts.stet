// Chooses whom to contact, and in what order.

import ./standing { Standing }

// The nearest deadline comes first, and members with none come last. Among equals, whoever can miss
// the fewest months is first, and the id settles the rest, so the order of the input never matters.
pub fn ranked(standings: [Standing]) -> List<Standing> {
  claim is_permutation(
    result,
    standings.filter(member => member.outlook is not :qualified | :on_track | :out_of_reach),
  )
  claim every i in 0..result.size {
    every j in 0..i { not has_earlier_deadline(result[i], result[j]) }
  }

  claim every i in 0..result.size {
    every j in 0..i { not wins_tie(result[i], result[j]) }
  }

  standings.filter(member => member.outlook.is_contacted).sorted_by(member => {
    deadline = member.totals.next_deadline
    (deadline is none, deadline else 0, member.spare, member.id[..])
  })
}

spec fn has_earlier_deadline(member: Standing, other: Standing) -> Bool {
  deadline = member.totals.next_deadline else return false
  other_deadline = other.totals.next_deadline else return true
  deadline < other_deadline
}

spec fn wins_tie(member: Standing, other: Standing) -> Bool {
  if member.totals.next_deadline != other.totals.next_deadline { return false }

  member.spare < other.spare or (member.spare == other.spare and member.id < other.id)
}
