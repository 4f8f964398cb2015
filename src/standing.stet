// Puts a member's requirement, totals and outlook together.

part standing_lemmas

import time
import ./calendar { Month }
import ./history { History, over_by }
import ./reach {
  Outlook, could_count, counts_by_back_paying, counts_by_paying_all, counts_by_paying_on,
  counts_under,
}
import ./records { Member }
import ./requirement { needed_in }
import ./rules { MonthCount, Rules }
import ./tally { Totals, add_up }
import ./verdict { Verdict }

pub data Standing {
  id: Text,
  name: Text,
  required: MonthCount,
  totals: Totals,
  outlook: Outlook,
  spare: Int,  // how many months the member can miss. If it's negative, they lack that many
}

// The table has no `required` rule that will apply to this member.
pub data NoRequirement { id: Text }

// standing_lemmas proves what the outlook means for the member.
pub fn assess(member: Member, now: Month, office_rules: Rules) -> Standing {
  spec whole_life = history.of(member, now, office_rules)

  // It judges only what it was given, which main's rules on `history.of` rely on.
  claim before history.of(judged, judged_in, judged_under) {
    identical(judged, member) and judged_in == now and identical(judged_under, office_rules)
  }

  // Only a member to whom no requirement will ever apply is refused.
  claim fails == every month: Month {
    month < now or needed_in(month, member.born, office_rules) is none
  }

  claim if succeeds {
    result.id == member.id
      and result.name == member.name
      and requirement.required_of(member.born, whole_life, now, office_rules) == result.required
  }

  // The totals are those of the whole life, and the deadline that's shown hasn't passed.
  claim if succeeds { result.totals == add_up(whole_life.verdicts) }
  claim if succeeds and result.totals.next_deadline is some(deadline) { deadline >= now }

  // The outlook and `spare` go by the months that come in time.
  spec in_time =
    over_by(whole_life, requirement.last_claim(result.required, member.born, office_rules))
  claim if succeeds {
    reach.asks_the_least(result.outlook, in_time, result.required)
  }

  claim if succeeds {
    result.spare == in_time.count(month => counts_by_paying_all(month)) - result.required
  }

  // Nobody is called qualified on anything but confirmed months.
  claim if succeeds {
    (result.outlook is :qualified) == (result.totals.confirmed >= result.required)
  } by {
    confirmed_months_come_in_time(member, result.required, now, office_rules)
  }

  life = history.of(member, now, office_rules)
  required = requirement.required_of(member.born, life, now, office_rules)
    else fail NoRequirement { id: member.id }
  within_reach = reach.of(requirement.in_time_for(required, member.born, life, office_rules))

  Standing {
    id: member.id,
    name: member.name,
    required,
    totals: add_up(life.verdicts),
    outlook: within_reach.outlook(required),
    spare: within_reach.by_paying_all - required,
  }
}
