// Adds up a member's months, and says whether they can reach a pension.

part standing_lemmas

import ./calendar { Month }
import ./history { History }
import ./records { Member }
import ./rules { MonthCount, Rules }
import ./verdict { Verdict }

// These count months, apart from the two amounts, which add up shares.
pub data Totals {
  confirmed: Int,
  amount: Int,
  repairable: Int,
  lapsed: Int,
  compulsory_ahead: Int,
  voluntary_ahead: Int,
  unverified: Int,         // what verifying every record would add to `confirmed`
  unverified_amount: Int,  // and to `amount`
  only_by_verifying: Int,  // the unverified months that aren't counted as repairable too
  lacking_rule: Int,
  next_deadline: Int?,
}

// From best to worst. Each case may need what the ones above it need, too.
pub table Outlook    | is_contacted: Bool | meaning: Str {
  qualified          | false              | "has enough confirmed months"
  on_track           | false              | "will have, by paying the compulsory months ahead"
  needs_back_payment | true               | "must also pay for gaps"
  needs_voluntary    | true               | "must also contribute voluntarily"
  needs_verification | true               | "must also have unverified periods confirmed"
  out_of_reach       | false              | "falls short even with all of those"
}

pub data Standing { id: Text, name: Text, required: MonthCount, totals: Totals, outlook: Outlook }

// The table has no `required` rule that will apply to this member.
pub data NoRequirement { id: Text }

pub fn assess(member: Member, now: Month, office_rules: Rules) -> Standing {
  spec whole_life = history.of(member, now, office_rules)
  spec months = whole_life.verdicts

  // Nobody is given up on who could have enough to claim in some month to come.
  claim if succeeds and result.outlook is :out_of_reach {
    every claimed: Month {
      if claimed >= now and requirement_in(claimed, member, office_rules) is some(needed) {
        over_by(whole_life, claimed).count(month => could_count(month)) < needed
      }
    }
  }

  // Anyone else who does what their outlook asks has enough, in a month when that's required.
  claim if succeeds and result.outlook is not :out_of_reach {
    any claimed: Month {
      claimed >= now
        and requirement_in(claimed, member, office_rules) == result.required
        and over_by(whole_life, claimed).count(month => counts_under(result.outlook, month))
          >= result.required
    }
  }

  // The requirement is the first that will apply to the member, from this month on. Only a member
  // to whom none ever will is refused.
  claim fails == every month: Month {
    month < now or requirement_in(month, member, office_rules) is none
  }

  claim if succeeds {
    is_first_requirement(result.required, member, now, office_rules)
  }

  claim if succeeds { result.id == member.id and result.name == member.name }

  // This ties standing_lemmas to the totals that a member is given.
  claim if succeeds { result.totals == add_up(months) }

  // Nobody is called qualified on anything but confirmed months, each counted once.
  claim if succeeds {
    result.totals.confirmed == months.count(month => month.earned.confirmed.is_qualifying)
      and (result.outlook is :qualified) == (result.totals.confirmed >= result.required)
  }

  // Nobody is left to carry on as they are, unless that is enough.
  claim if succeeds {
    (result.outlook is :qualified | :on_track)
      == (result.totals.confirmed + months.count(month => month.payment is :compulsory_ahead)
        >= result.required)
  }

  // A member is asked for the least that would be enough.
  spec if_paying_on = months.count(month => counts_by_paying_on(month))
  spec if_back_paying = months.count(month => counts_by_back_paying(month))
  spec if_paying_all = months.count(month => counts_by_paying_all(month))
  spec if_all_verified = months.count(month => could_count(month))
  claim if succeeds {
    (result.outlook is :needs_back_payment) == (if_paying_on < result.required <= if_back_paying)
      and (result.outlook is :needs_voluntary)
        == (if_back_paying < result.required <= if_paying_all)
      and (result.outlook is :needs_verification)
        == (if_paying_all < result.required <= if_all_verified)
  }

  claim if succeeds { result.spare() == if_paying_all - result.required }

  // Nobody is asked for something that they can't do.
  claim if succeeds and result.outlook is :needs_back_payment {
    result.totals.next_deadline is not none
  }

  claim if succeeds and result.outlook is :needs_voluntary { result.totals.voluntary_ahead > 0 }
  claim if succeeds and result.outlook is :needs_verification { result.totals.unverified > 0 }

  // Nobody is given up on who has enough different months left, nor promised a month twice.
  claim if succeeds {
    (result.outlook is :out_of_reach) == (if_all_verified < result.required)
  }

  claim if succeeds {
    result.totals.repairable == months.count(month => month.payment is :repairable(_))
      and result.totals.lapsed == months.count(month => month.payment is :lapsed(_))
      and result.totals.compulsory_ahead
        == months.count(month => month.payment is :compulsory_ahead)
      and result.totals.voluntary_ahead == months.count(month => month.payment is :voluntary_ahead)
      and result.totals.lacking_rule == months.count(month => month.earned.lacks_rule)
  }

  claim if succeeds {
    result.totals.amount == months.sum(month => Int(month.earned.confirmed.share))
  }

  // The deadline that's shown hasn't passed, and is the nearest of the member's repairable gaps.
  claim if succeeds and result.totals.next_deadline is some(deadline) {
    deadline >= now and any month in months { month.payment == :repairable(deadline) }
  }

  claim if succeeds {
    every month in months {
      if month.payment is :repairable(deadline) {
        result.totals.next_deadline is some(next) and next <= deadline
      }
    }
  }

  required = required_of(member, now, office_rules) else fail NoRequirement { id: member.id }
  totals = add_up(history.of(member, now, office_rules).verdicts)
  Standing {
    id: member.id,
    name: member.name,
    required,
    totals,
    outlook: outlook_for(totals, required),
  }
}

// The requirement is the one in force when the member can first claim: in the first month from now
// on that a `required` rule covers them.
fn required_of(member: Member, now: Month, office_rules: Rules) -> MonthCount? {
  claim if result is some(required) {
    is_first_requirement(required, member, now, office_rules)
  } else {
    every month: Month {
      month < now or requirement_in(month, member, office_rules) is none
    }
  }

  claim_months = office_rules.required_months.rules.filter_map(rule => {
    (first, last) = rule.scope.months_for(member.born)
    if max(first, now) <= last { Month.of(max(first, now)) } else { none }
  })

  month = try claim_months.min()
  office_rules.required_months.in_force(month, calendar.age_in(month, member.born))
}

fn add_up(months: [Verdict]) -> Totals {
  // No month is in two of the totals that an outlook adds together.
  spec are_consistent = months.all(month => is_consistent(month))
  claim if are_consistent {
    result.confirmed + result.compulsory_ahead == months.count(month => counts_by_paying_on(month))
  }

  claim if are_consistent {
    result.confirmed + result.compulsory_ahead + result.repairable
      == months.count(month => counts_by_back_paying(month))
  }

  claim if are_consistent {
    result.within_reach() == months.count(month => counts_by_paying_all(month))
  }

  claim if are_consistent {
    result.within_reach() + result.only_by_verifying == months.count(month => could_count(month))
  }

  claim if months.all(month => is_kept_if_verified(month)) {
    result.confirmed + result.unverified
      == months.count(month => month.earned.if_verified.is_qualifying)
  }

  claim result.amount + result.unverified_amount
    == months.sum(month => Int(month.earned.if_verified.share))

  Totals {
    confirmed: months.count(month => month.earned.confirmed.is_qualifying),
    amount: months.sum(month => Int(month.earned.confirmed.share)),
    repairable: months.count(month => month.payment is :repairable(_)),
    lapsed: months.count(month => month.payment is :lapsed(_)),
    compulsory_ahead: months.count(month => month.payment is :compulsory_ahead),
    voluntary_ahead: months.count(month => month.payment is :voluntary_ahead),
    unverified: months.count(month => month.awaits_verification()),
    unverified_amount: months.sum(
      month => Int(month.earned.if_verified.share) - month.earned.confirmed.share
    ),
    only_by_verifying: months.count(
      month => month.awaits_verification() and month.payment is not :repairable(_)
    ),
    lacking_rule: months.count(month => month.earned.lacks_rule),
    next_deadline: months.filter_map(month => month.open_deadline()).min(),
  }
}

// The months that the member would have by paying all that can still be paid.
pub fn Totals.within_reach(self) -> Int {
  @confirmed + @compulsory_ahead + @repairable + @voluntary_ahead
}

fn outlook_for(totals: Totals, required: Int) -> Outlook {
  if totals.confirmed >= required {
    :qualified
  } else if totals.confirmed + totals.compulsory_ahead >= required {
    :on_track
  } else if totals.confirmed + totals.compulsory_ahead + totals.repairable >= required {
    :needs_back_payment
  } else if totals.within_reach() >= required {
    :needs_voluntary
  } else if totals.within_reach() + totals.only_by_verifying >= required {
    :needs_verification
  } else {
    :out_of_reach
  }
}

// How many of the months within reach the member can miss. If it's negative, they lack that many.
pub fn Standing.spare(self) -> Int { @totals.within_reach() - @required }

// What the member would need, if they claimed their pension in that month.
spec fn requirement_in(month: Month, member: Member, office_rules: Rules) -> MonthCount? {
  office_rules.required_months.in_force(month, calendar.age_in(month, member.born))
}

spec fn is_first_requirement(
  required: MonthCount,
  member: Member,
  now: Month,
  office_rules: Rules,
) -> Bool {
  any first: Month {
    first >= now
      and requirement_in(first, member, office_rules) == required
      and every month: Month {
        if now <= month < first { requirement_in(month, member, office_rules) is none }
      }
  }
}

// The months that can have been earned by the time that a pension is claimed.
spec fn over_by(life: History, claimed: Month) -> [Verdict] {
  life.verdicts[..(claimed - life.first).clamp(0, life.verdicts.size)]
}

// Whether the month counts for someone who does just what the outlook asks.
spec fn counts_under(outlook: Outlook, month: Verdict) -> Bool {
  match outlook {
    :qualified => month.earned.confirmed.is_qualifying
    :on_track => counts_by_paying_on(month)
    :needs_back_payment => counts_by_back_paying(month)
    :needs_voluntary => counts_by_paying_all(month)
    :needs_verification | :out_of_reach => could_count(month)
  }
}

spec fn is_consistent(month: Verdict) -> Bool {
  if month.earned.confirmed.is_qualifying {
    month.payment is :not_due
  } else {
    not (month.earned.if_verified.is_qualifying
      and month.payment is :compulsory_ahead | :voluntary_ahead)
  }
}

spec fn is_kept_if_verified(month: Verdict) -> Bool {
  month.earned.if_verified.is_qualifying or not month.earned.confirmed.is_qualifying
}

spec fn counts_by_paying_on(month: Verdict) -> Bool {
  month.earned.confirmed.is_qualifying or month.payment is :compulsory_ahead
}

spec fn counts_by_back_paying(month: Verdict) -> Bool {
  counts_by_paying_on(month) or month.payment is :repairable(_)
}

spec fn counts_by_paying_all(month: Verdict) -> Bool {
  counts_by_back_paying(month) or month.payment is :voluntary_ahead
}

spec fn could_count(month: Verdict) -> Bool {
  month.earned.confirmed.is_qualifying
    or month.earned.if_verified.is_qualifying
    or month.payment is :repairable(_) | :compulsory_ahead | :voluntary_ahead
}
