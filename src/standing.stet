// Adds up a member's months, and says whether they can reach a pension.

part standing_lemmas

import time
import ./calendar { Month }
import ./history { History }
import ./records { Member }
import ./requirement { needed_in }
import ./rules { MonthCount, Rules }
import ./verdict { Verdict }

// These count months, apart from the two amounts, which add up shares.
pub data Totals {
  confirmed: Int = 0,
  amount: Int = 0,
  repairable: Int = 0,
  lapsed: Int = 0,
  compulsory_ahead: Int = 0,
  voluntary_ahead: Int = 0,
  unverified: Int = 0,         // what verifying every record would add to `confirmed`
  unverified_amount: Int = 0,  // and to `amount`
  no_rule: Int = 0,
  next_deadline: Int? = none,
}

// From best to worst. Each case may need what the ones above it need, too.
pub table Outlook    | is_contacted: Bool | meaning: Str {
  qualified          | false              | "has enough confirmed months"
  on_track           | false              | "will have, by paying the compulsory months ahead"
  needs_back_payment | true               | "must also pay for gaps"
  needs_voluntary    | true               | "must also contribute voluntarily"
  needs_verification | true               | "must also have unverified periods confirmed"
  out_of_reach       | false              | "falls short even with all of those"
}

pub data Standing {
  id: Text,
  name: Text,
  required: MonthCount,
  totals: Totals,
  outlook: Outlook,
  spare: Int,  // how many months the member can miss. If it's negative, they lack that many
}

// The table has no `required` rule that will apply to this member.
pub data NoRequirement { id: Text }

pub fn assess(member: Member, now: Month, office_rules: Rules) -> Standing {
  spec whole_life = history.of(member, now, office_rules)
  spec months = whole_life.verdicts

  // It judges only what it was given, which main's rules on `history.of` rely on.
  claim before history.of(judged, judged_in, judged_under) {
    identical(judged, member) and judged_in == now and identical(judged_under, office_rules)
  }

  // Nobody is given up on who could have enough to claim in some month to come.
  claim if succeeds and result.outlook is :out_of_reach {
    every claimed: Month {
      if claimed >= now and needed_in(claimed, member.born, office_rules) is some(needed) {
        over_by(whole_life, claimed).count(month => could_count(month)) < needed
      }
    }
  }

  // Nobody is left to rely on an unverified period who could have enough by paying.
  claim if succeeds and result.outlook is :needs_verification {
    every claimed: Month {
      if claimed >= now and needed_in(claimed, member.born, office_rules) is some(needed) {
        over_by(whole_life, claimed).count(month => counts_by_paying_all(month)) < needed
      }
    }
  }

  // Anyone not out of reach who does what their outlook asks has enough, while that's required.
  claim if succeeds and result.outlook is not :out_of_reach {
    any claimed: Month {
      claimed >= now
        and needed_in(claimed, member.born, office_rules) == result.required
        and over_by(whole_life, claimed).count(month => counts_under(result.outlook, month))
          >= result.required
    }
  }

  // Only a member to whom no requirement will ever apply is refused.
  claim fails == every month: Month {
    month < now or needed_in(month, member.born, office_rules) is none
  }

  claim if succeeds {
    required_of(member.born, whole_life, now, office_rules) == result.required
  }

  claim if succeeds { result.id == member.id and result.name == member.name }

  // This ties standing_lemmas to the totals that a member is given.
  claim if succeeds { result.totals == add_up(months) }

  // Nobody is called qualified on anything but confirmed months, each counted once.
  claim if succeeds {
    result.totals.confirmed == months.count(month => month.earned.confirmed.is_qualifying)
      and (result.outlook is :qualified) == (result.totals.confirmed >= result.required)
  }

  // A member is asked for the least that would be enough, of the months that come in time.
  spec in_time =
    over_by(whole_life, requirement.last_claim(result.required, member.born, office_rules))
  spec if_paying_on = in_time.count(month => counts_by_paying_on(month))
  spec if_back_paying = in_time.count(month => counts_by_back_paying(month))
  spec if_paying_all = in_time.count(month => counts_by_paying_all(month))
  spec if_all_verified = in_time.count(month => could_count(month))
  claim if succeeds {
    (result.outlook is :qualified | :on_track) == (result.required <= if_paying_on)
      and (result.outlook is :needs_back_payment)
        == (if_paying_on < result.required <= if_back_paying)
      and (result.outlook is :needs_voluntary)
        == (if_back_paying < result.required <= if_paying_all)
      and (result.outlook is :needs_verification)
        == (if_paying_all < result.required <= if_all_verified)
      and (result.outlook is :out_of_reach) == (if_all_verified < result.required)
  }

  claim if succeeds { result.spare == if_paying_all - result.required }

  // Nobody is asked for something that they can't do.
  claim if succeeds and result.outlook is :needs_back_payment {
    result.totals.next_deadline is not none
  }

  claim if succeeds and result.outlook is :needs_voluntary { result.totals.voluntary_ahead > 0 }
  claim if succeeds and result.outlook is :needs_verification { result.totals.unverified > 0 }

  claim if succeeds {
    result.totals.repairable == months.count(month => month.payment is :repairable(_))
      and result.totals.lapsed == months.count(month => month.payment is :lapsed(_))
      and result.totals.compulsory_ahead
        == months.count(month => month.payment is :compulsory_ahead(_))
      and result.totals.voluntary_ahead == months.count(month => month.payment is :voluntary_ahead)
      and result.totals.no_rule == months.count(month => month.earned.lacks_rule)
  }

  claim if succeeds {
    result.totals.amount == months.sum(month => Int(month.earned.confirmed.share))
  }

  // The deadline that's shown hasn't passed, and is the nearest of the member's repairable gaps.
  claim if succeeds and result.totals.next_deadline is some(deadline) {
    deadline >= now and any month in months { month.payment == :repairable(deadline) }
  }

  claim if succeeds {
    every month in months {
      if month.payment is :repairable(deadline) {
        result.totals.next_deadline is some(next) and next <= deadline
      }
    }
  }

  life = history.of(member, now, office_rules)
  required = required_of(member.born, life, now, office_rules)
    else fail NoRequirement { id: member.id }
  totals = add_up(life.verdicts)

  timely = in_time_for(required, member.born, life, office_rules)
  reach = reach_of(timely)
  outlook = reach.outlook(required)

  // The outlook is right for the months in time, and those include every confirmed one.
  spec last_claim = requirement.last_claim(required, member.born, office_rules)
  spec earlier = over_by(life, last_claim)
  prove last_claim >= now
  prove if timely.size == months.size { earlier == months }
  proof later_months_only_add(months, earlier.size)
  proof deadline_belongs_to_a_gap(months)

  // A member who can't meet this requirement can't meet any, with verifying or without.
  prove every claimed: Month {
    if claimed >= now and needed_in(claimed, member.born, office_rules) is some(needed) {
      (if outlook is :out_of_reach {
        over_by(life, claimed).count(month => could_count(month)) < needed
      })
        and (if outlook is :needs_verification {
          over_by(life, claimed).count(month => counts_by_paying_all(month)) < needed
        })
    }
  } by {
    no_chance_is_missed(member.born, life, now, office_rules, claimed)
  }

  Standing {
    id: member.id,
    name: member.name,
    required,
    totals,
    outlook,
    spare: reach.by_paying_all - required,
  }
}

// A member is held to the first requirement that they can still meet by paying. Failing that, it's
// the first that verifying would let them meet, or else just the first.
fn required_of(born: time.Date, life: History, now: Month, office_rules: Rules) -> MonthCount? {
  claim (result is none)
    == every month: Month { month < now or needed_in(month, born, office_rules) is none }

  // One is passed over only for one that can be met with less.
  claim every month: Month {
    if result is some(required)
        and month >= now
        and needed_in(month, born, office_rules) is some(needed) {
      is_no_later = applies_between(required, now, month, born, office_rules)
      by_paying = can_meet(required, born, life, office_rules, may_verify: false)
      by_verifying = can_meet(required, born, life, office_rules, may_verify: true)
      if can_meet(needed, born, life, office_rules, may_verify: false) {
        by_paying and is_no_later
      } else if can_meet(needed, born, life, office_rules, may_verify: true) {
        by_paying or (by_verifying and is_no_later)
      } else {
        by_paying or by_verifying or is_no_later
      }
    }
  }

  claim if result is some(required) {
    applies_between(required, now, calendar.last_month, born, office_rules)
  }

  ahead = requirement.ahead(born, now, office_rules)
  payable =
    ahead.first_where(next => can_meet(next.months, born, life, office_rules, may_verify: false))
  if payable is some(found) { return found.months }

  verifiable =
    ahead.first_where(next => can_meet(next.months, born, life, office_rules, may_verify: true))
  (verifiable else ahead.first())?.months
}

fn can_meet(
  required: MonthCount,
  born: time.Date,
  life: History,
  office_rules: Rules,
  may_verify: Bool,
) -> Bool {
  spec in_time = over_by(life, requirement.last_claim(required, born, office_rules))
  claim if may_verify {
    result == (in_time.count(month => could_count(month)) >= required)
  } else {
    result == (in_time.count(month => counts_by_paying_all(month)) >= required)
  }

  reach = reach_of(in_time_for(required, born, life, office_rules))
  required <= if may_verify { reach.by_verifying } else { reach.by_paying_all }
}

// Returns the months that will be over while the member can still claim with that many.
pub fn in_time_for(
  required: MonthCount,
  born: time.Date,
  life: History,
  office_rules: Rules,
) -> [Verdict] {
  last_claim = requirement.last_claim(required, born, office_rules)
  life.verdicts.first_items(max(last_claim - life.first, 0))
}

fn add_up(months: [Verdict]) -> Totals {
  // Each total adds up just the months that were judged so, and each of them once.
  claim result.confirmed == months.count(month => month.earned.confirmed.is_qualifying)
  claim result.amount == months.sum(month => Int(month.earned.confirmed.share))
  claim result.repairable == months.count(month => month.payment is :repairable(_))
  claim result.lapsed == months.count(month => month.payment is :lapsed(_))
  claim result.compulsory_ahead == months.count(month => month.payment is :compulsory_ahead(_))
  claim result.voluntary_ahead == months.count(month => month.payment is :voluntary_ahead)
  claim result.no_rule == months.count(month => month.earned.lacks_rule)

  // The unverified totals make up the rest of what the months would earn if verified.
  claim result.unverified == months.count(month => month.awaits_verification())
  claim if months.all(month => is_kept_if_verified(month)) {
    result.confirmed + result.unverified
      == months.count(month => month.earned.if_verified.is_qualifying)
  }

  claim result.amount + result.unverified_amount
    == months.sum(month => Int(month.earned.if_verified.share))

  // The deadline is the nearest of the repairable gaps'.
  claim if result.next_deadline is some(deadline) {
    any month in months { month.payment == :repairable(deadline) }
  }

  claim every month in months {
    if month.payment is :repairable(deadline) {
      result.next_deadline is some(next) and next <= deadline
    }
  }

  var totals = Totals {}
  for month in months {
    earned = month.earned
    totals.confirmed += Int(earned.confirmed.is_qualifying)
    totals.amount += earned.confirmed.share
    totals.unverified += Int(month.awaits_verification())
    totals.unverified_amount += Int(earned.if_verified.share) - earned.confirmed.share
    totals.no_rule += Int(earned.lacks_rule)
    match month.payment {
      :not_due => {}
      :lapsed(_) => totals.lapsed += 1
      :compulsory_ahead(_) => totals.compulsory_ahead += 1
      :voluntary_ahead => totals.voluntary_ahead += 1
      :repairable(deadline) => {
        totals.repairable += 1
        totals.next_deadline = min(deadline, totals.next_deadline else deadline)
      }
    }
  }

  totals
}

// The months that a member would have by doing more and more. Each count includes those above it.
data Reach {
  confirmed: Int = 0,
  by_paying_on: Int = 0,
  by_back_paying: Int = 0,
  by_paying_all: Int = 0,
  by_verifying: Int = 0,
}

fn reach_of(months: [Verdict]) -> Reach {
  claim result.confirmed == months.count(month => month.earned.confirmed.is_qualifying)
  claim result.by_paying_on == months.count(month => counts_by_paying_on(month))
  claim result.by_back_paying == months.count(month => counts_by_back_paying(month))
  claim result.by_paying_all == months.count(month => counts_by_paying_all(month))
  claim result.by_verifying == months.count(month => could_count(month))

  var reach = Reach {}
  for month in months {
    is_confirmed = month.earned.confirmed.is_qualifying
    if_paying_on = is_confirmed or month.payment is :compulsory_ahead(_)
    if_back_paying = if_paying_on or month.payment is :repairable(_)
    if_paying_all = if_back_paying or month.payment is :voluntary_ahead
    reach.confirmed += Int(is_confirmed)
    reach.by_paying_on += Int(if_paying_on)
    reach.by_back_paying += Int(if_back_paying)
    reach.by_paying_all += Int(if_paying_all)
    reach.by_verifying += Int(if_paying_all or month.awaits_verification())
  }

  reach
}

fn Reach.outlook(self, required: Int) -> Outlook {
  if @confirmed >= required { return :qualified }
  if @by_paying_on >= required { return :on_track }
  if @by_back_paying >= required { return :needs_back_payment }
  if @by_paying_all >= required { return :needs_voluntary }
  if @by_verifying >= required { :needs_verification } else { :out_of_reach }
}

spec fn applies_between(
  required: MonthCount,
  first: Month,
  last: Month,
  born: time.Date,
  office_rules: Rules,
) -> Bool {
  any month: Month {
    first <= month <= last and needed_in(month, born, office_rules) == required
  }
}

// The months that can have been earned by the time that a pension is claimed.
pub spec fn over_by(life: History, claimed: Int) -> [Verdict] {
  life.verdicts[..(claimed - life.first).clamp(0, life.verdicts.size)]
}

// Whether the month counts for someone who does just what the outlook asks.
spec fn counts_under(outlook: Outlook, month: Verdict) -> Bool {
  match outlook {
    :qualified => month.earned.confirmed.is_qualifying
    :on_track => counts_by_paying_on(month)
    :needs_back_payment => counts_by_back_paying(month)
    :needs_voluntary => counts_by_paying_all(month)
    :needs_verification | :out_of_reach => could_count(month)
  }
}

spec fn is_kept_if_verified(month: Verdict) -> Bool {
  month.earned.if_verified.is_qualifying or not month.earned.confirmed.is_qualifying
}

spec fn counts_by_paying_on(month: Verdict) -> Bool {
  month.earned.confirmed.is_qualifying or month.payment is :compulsory_ahead(_)
}

spec fn counts_by_back_paying(month: Verdict) -> Bool {
  counts_by_paying_on(month) or month.payment is :repairable(_)
}

pub spec fn counts_by_paying_all(month: Verdict) -> Bool {
  counts_by_back_paying(month) or month.payment is :voluntary_ahead
}

pub spec fn could_count(month: Verdict) -> Bool {
  month.earned.confirmed.is_qualifying
    or month.earned.if_verified.is_qualifying
    or month.payment is :repairable(_) | :compulsory_ahead(_) | :voluntary_ahead
}
