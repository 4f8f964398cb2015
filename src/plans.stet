// Sums up the members' plans, and puts the most urgent first.

import ./calendar { Month }
import ./plan
import ./records { Member }
import ./rules { Rules }
import ./standing { Outlook, Standing }

// A plan without its months, of which an office has millions.
pub data Summary {
  id: Text,
  name: Text,
  outlook: Outlook,
  lacking: Int,
  verify: Int,
  prepaid: Int,
  to_pay: Int,
  pay_by: Int?,
  last_chance: Int?,
  claim_from: Month,
}

// Each standing is that of the member at the same place.
pub fn summaries(
  members: [Member],
  standings: [Standing],
  now: Month,
  office_rules: Rules,
) -> List<Summary> {
  var found = List<Summary>()
  for at, member in members {
    if summary_of(member, standings[at], now, office_rules) is some(summary) { found.push(summary) }
  }

  found
}

fn summary_of(member: Member, assessed: Standing, now: Month, office_rules: Rules) -> Summary? {
  whole_plan = try plan.of(member, assessed, now, office_rules)
  entries = whole_plan.entries
  Summary {
    id: member.id,
    name: member.name,
    outlook: assessed.outlook,
    lacking: entries.size,
    verify: entries.count(entry => entry.step is :verify),
    prepaid: entries.count(entry => entry.step is :prepaid),
    to_pay: entries.count(entry => entry.pay_by is not none),
    pay_by: entries.filter_map(entry => entry.pay_by).min(),
    last_chance: whole_plan.last_chance,
    claim_from: whole_plan.claim_from,
  }
}

// The nearest last chance comes first, and members with nothing to pay come last. Among equals,
// whoever has the most to pay is first, and the id settles the rest.
pub fn ranked(unranked: [Summary]) -> List<Summary> {
  unranked.sorted_by(summary => {
    (summary.last_chance is none, summary.last_chance else 0, -summary.to_pay, summary.id[..])
  })
}
