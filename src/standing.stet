// Puts a member's requirement, totals and outlook together.

part standing_lemmas

import time
import ./calendar { Month }
import ./history { History, over_by }
import ./reach {
  Outlook, could_count, counts_by_back_paying, counts_by_paying_all, counts_by_paying_on,
  counts_under,
}
import ./records { Member }
import ./requirement { needed_in }
import ./rules { MonthCount, Rules }
import ./tally { Totals, add_up }
import ./verdict { Verdict }

pub data Standing {
  id: Text,
  name: Text,
  required: MonthCount,
  totals: Totals,
  outlook: Outlook,
  spare: Int,  // how many months the member can miss. If it's negative, they lack that many
}

// The table has no `required` rule that will apply to this member.
pub data NoRequirement { id: Text }

pub fn assess(member: Member, now: Month, office_rules: Rules) -> Standing {
  spec whole_life = history.of(member, now, office_rules)
  spec months = whole_life.verdicts

  // It judges only what it was given, which main's rules on `history.of` rely on.
  claim before history.of(judged, judged_in, judged_under) {
    identical(judged, member) and judged_in == now and identical(judged_under, office_rules)
  }

  // Nobody is given up on who could have enough to claim in some month to come.
  claim if succeeds and result.outlook is :out_of_reach {
    every claimed: Month {
      if claimed >= now and needed_in(claimed, member.born, office_rules) is some(needed) {
        over_by(whole_life, claimed).count(month => could_count(month)) < needed
      }
    }
  }

  // Nobody is left to rely on an unverified period who could have enough by paying.
  claim if succeeds and result.outlook is :needs_verification {
    every claimed: Month {
      if claimed >= now and needed_in(claimed, member.born, office_rules) is some(needed) {
        over_by(whole_life, claimed).count(month => counts_by_paying_all(month)) < needed
      }
    }
  }

  // Anyone not out of reach who does what their outlook asks has enough, while that's required.
  claim if succeeds and result.outlook is not :out_of_reach {
    any claimed: Month {
      claimed >= now
        and needed_in(claimed, member.born, office_rules) == result.required
        and over_by(whole_life, claimed).count(month => counts_under(result.outlook, month))
          >= result.required
    }
  }

  // Only a member to whom no requirement will ever apply is refused.
  claim fails == every month: Month {
    month < now or needed_in(month, member.born, office_rules) is none
  }

  claim if succeeds {
    requirement.required_of(member.born, whole_life, now, office_rules) == result.required
  }

  claim if succeeds { result.id == member.id and result.name == member.name }

  // This ties standing_lemmas to the totals that a member is given.
  claim if succeeds { result.totals == add_up(months) }

  // Nobody is called qualified on anything but confirmed months, each counted once.
  claim if succeeds {
    result.totals.confirmed == months.count(month => month.earned.confirmed.is_qualifying)
      and (result.outlook is :qualified) == (result.totals.confirmed >= result.required)
  }

  // A member is asked for the least that would be enough, of the months that come in time.
  spec in_time =
    over_by(whole_life, requirement.last_claim(result.required, member.born, office_rules))
  spec if_paying_on = in_time.count(month => counts_by_paying_on(month))
  spec if_back_paying = in_time.count(month => counts_by_back_paying(month))
  spec if_paying_all = in_time.count(month => counts_by_paying_all(month))
  spec if_all_verified = in_time.count(month => could_count(month))
  claim if succeeds {
    (result.outlook is :qualified | :on_track) == (result.required <= if_paying_on)
      and (result.outlook is :needs_back_payment)
        == (if_paying_on < result.required <= if_back_paying)
      and (result.outlook is :needs_voluntary)
        == (if_back_paying < result.required <= if_paying_all)
      and (result.outlook is :needs_verification)
        == (if_paying_all < result.required <= if_all_verified)
      and (result.outlook is :out_of_reach) == (if_all_verified < result.required)
  }

  claim if succeeds { result.spare == if_paying_all - result.required }

  // Nobody is asked for something that they can't do.
  claim if succeeds and result.outlook is :needs_back_payment {
    result.totals.next_deadline is not none
  }

  claim if succeeds and result.outlook is :needs_voluntary { result.totals.voluntary_ahead > 0 }
  claim if succeeds and result.outlook is :needs_verification { result.totals.unverified > 0 }

  claim if succeeds {
    result.totals.repairable == months.count(month => month.payment is :repairable(_))
      and result.totals.lapsed == months.count(month => month.payment is :lapsed(_))
      and result.totals.compulsory_ahead
        == months.count(month => month.payment is :compulsory_ahead(_))
      and result.totals.voluntary_ahead == months.count(month => month.payment is :voluntary_ahead)
      and result.totals.no_rule == months.count(month => month.earned.lacks_rule)
  }

  claim if succeeds {
    result.totals.amount == months.sum(month => Int(month.earned.confirmed.share))
  }

  // The deadline that's shown hasn't passed, and is the nearest of the member's repairable gaps.
  claim if succeeds and result.totals.next_deadline is some(deadline) {
    deadline >= now and any month in months { month.payment == :repairable(deadline) }
  }

  claim if succeeds {
    every month in months {
      if month.payment is :repairable(deadline) {
        result.totals.next_deadline is some(next) and next <= deadline
      }
    }
  }

  life = history.of(member, now, office_rules)
  required = requirement.required_of(member.born, life, now, office_rules)
    else fail NoRequirement { id: member.id }
  totals = add_up(life.verdicts)

  timely = requirement.in_time_for(required, member.born, life, office_rules)
  within_reach = reach.of(timely)
  outlook = within_reach.outlook(required)

  // The outlook is right for the months in time, and those include every confirmed one.
  spec last_claim = requirement.last_claim(required, member.born, office_rules)
  spec earlier = over_by(life, last_claim)
  prove last_claim >= now
  prove if timely.size == months.size { earlier == months }
  proof later_months_only_add(months, earlier.size)
  proof deadline_belongs_to_a_gap(months)

  // A member who can't meet this requirement can't meet any, with verifying or without.
  prove every claimed: Month {
    if claimed >= now and needed_in(claimed, member.born, office_rules) is some(needed) {
      (if outlook is :out_of_reach {
        over_by(life, claimed).count(month => could_count(month)) < needed
      })
        and (if outlook is :needs_verification {
          over_by(life, claimed).count(month => counts_by_paying_all(month)) < needed
        })
    }
  } by {
    requirement.no_chance_is_missed(member.born, life, now, office_rules, claimed)
  }

  Standing {
    id: member.id,
    name: member.name,
    required,
    totals,
    outlook,
    spare: within_reach.by_paying_all - required,
  }
}
