// Sums up the members' plans, and puts the most urgent first.

import ./calendar { Month }
import ./plan
import ./records { Member }
import ./rules { Rules }
import ./standing { Standing }

// A member's standing, and their plan without its months, of which an office has millions.
pub data Summary {
  assessed: Standing,
  lacking: Int,
  verify: Int,
  prepaid: Int,
  to_pay: Int,
  pay_by: Int?,
  last_chance: Int?,
  claim_from: Month,
}

pub fn summary_of(member: Member, assessed: Standing, now: Month, office_rules: Rules) -> Summary? {
  proved require assessed == standing.assess(member, now, office_rules)

  claim (result is none) == (assessed.outlook is :qualified | :out_of_reach)
  claim if result is some(summary) {
    summary.assessed == assessed
      and summary.last_chance == plan.of(member, assessed, now, office_rules)?.last_chance
      and summary.lacking == assessed.required - assessed.totals.confirmed
      and summary.verify + summary.prepaid + summary.to_pay == summary.lacking
  }

  // There's a last chance just when there's something to pay, and neither date has passed.
  claim if result is some(summary) {
    if summary.to_pay > 0 {
      summary.pay_by is some(first)
        and summary.last_chance is some(last)
        and now <= first
        and now <= last
    } else {
      summary.pay_by is none and summary.last_chance is none
    }
  }

  whole_plan = try plan.of(member, assessed, now, office_rules)
  entries = whole_plan.entries
  proof steps_add_up(entries)

  Summary {
    assessed,
    lacking: entries.size,
    verify: entries.count(entry => entry.step is :verify),
    prepaid: entries.count(entry => entry.step is :prepaid),
    to_pay: entries.count(entry => entry.pay_by is not none),
    pay_by: entries.filter_map(entry => entry.pay_by).min(),
    last_chance: whole_plan.last_chance,
    claim_from: whole_plan.claim_from,
  }
}

// The nearest last chance comes first, and members with nothing to pay come last. Among equals,
// whoever has the most to pay is first, and the id settles the rest.
pub fn ranked(unranked: [Summary]) -> List<Summary> {
  claim is_permutation(result, unranked)
  claim every i in 0..result.size {
    every j in 0..i { not is_more_urgent(result[i], result[j]) }
  }

  unranked.sorted_by(summary => {
    (
      summary.last_chance is none,
      summary.last_chance else 0,
      -summary.to_pay,
      summary.assessed.id[..],
    )
  })
}

spec fn is_more_urgent(summary: Summary, other: Summary) -> Bool {
  if summary.last_chance == other.last_chance {
    return summary.to_pay > other.to_pay
      or (summary.to_pay == other.to_pay and summary.assessed.id < other.assessed.id)
  }

  last = summary.last_chance else return false
  other_last = other.last_chance else return true
  last < other_last
}

proof fn steps_add_up(entries: [plan.Entry]) {
  require every entry in entries { (entry.pay_by is none) == (entry.step is :verify | :prepaid) }

  claim entries.count(entry => entry.step is :verify)
      + entries.count(entry => entry.step is :prepaid)
      + entries.count(entry => entry.pay_by is not none)
    == entries.size

  if entries.size > 0 { steps_add_up(entries[..entries.size - 1]) }
}
