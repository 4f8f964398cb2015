// Classifies one month of one member's history.

import ./calendar { Month }
import ./credit { Credit }
import ./records { Member, Period }
import ./rules { Contribution, Rules }

// Whether paying could still make the month count toward eligibility. A deadline is a month, and
// lasts until the end of it.
pub type Payment =
  | not_due
  | repairable(deadline: Int)
  | lapsed(deadline: Int)
  | compulsory_ahead(deadline: Int)
  | voluntary_ahead

// What a month's records earn. `lacks_rule` says that the table has no rule for one of them.
pub data Earned {
  confirmed: Credit = Credit {},
  if_verified: Credit = Credit {},
  lacks_rule: Bool = false,
}

pub data Verdict { earned: Earned, payment: Payment }

pub fn Verdict.awaits_verification(self) -> Bool {
  @earned.if_verified.is_qualifying and not @earned.confirmed.is_qualifying
}

pub fn Verdict.open_deadline(self) -> Int? {
  if @payment is :repairable(deadline) { deadline } else { none }
}

// `now` is the month of the report. It isn't over, so like the months after it, it earns nothing
// yet.
pub fn judge(member: Member, month: Month, now: Month, office_rules: Rules) -> Verdict {
  spec age_then = calendar.age_in(month, member.born)
  spec rule_then = office_rules.contributions.in_force(month, age_then)
  spec is_gap = month < now and not result.earned.confirmed.is_qualifying

  claim if month < now {
    is_best(result.earned.confirmed, member.periods, month, age_then, true)
      and is_best(result.earned.if_verified, member.periods, month, age_then, false)
      and result.earned.lacks_rule == has_record_without_rule(member.periods, month, age_then)
  } else {
    result.earned.confirmed == Credit {}
      and result.earned.if_verified == Credit {}
      and result.earned.lacks_rule
        == (rule_then is not none and any period in member.periods {
          period.first <= month <= period.last < calendar.last_month
            and period.kind.credits.in_force(month, age_then) is none
        })
  }

  // A gap is repairable just while the window of its own month's rule is open.
  claim if rule_then is some(:compulsory(window)) and is_gap and month + window >= now {
    result.payment is :repairable(deadline) and deadline == month + window
  } else {
    result.payment is not :repairable(_)
  }

  // Every other gap has lapsed.
  claim (result.payment is :lapsed(_))
    == (rule_then is some(:compulsory(window)) and is_gap and month + window < now)

  claim (result.payment is :compulsory_ahead(_))
    == (month >= now and rule_then is some(:compulsory(_)))
  claim if result.payment is :compulsory_ahead(deadline) {
    rule_then is some(:compulsory(window)) and deadline == month + window
  }

  claim (result.payment is :voluntary_ahead) == (month >= now and rule_then is some(:voluntary))

  // Verifying a record never takes anything away.
  claim if result.earned.confirmed.is_qualifying { result.earned.if_verified.is_qualifying }
  claim result.earned.confirmed.share <= result.earned.if_verified.share

  // Nobody owes for a month that ended before they were born.
  claim if month < calendar.month_of(member.born) { result.payment is :not_due }

  // No month is both earned and still to be paid for.
  claim if result.earned.confirmed.is_qualifying { result.payment is :not_due }

  age = calendar.age_in(month, member.born)
  contribution = office_rules.contributions.in_force(month, age)
  earned = if month < now {
    earned_in(member.periods, month, age)
  } else {
    Earned { lacks_rule: contribution is not none and lacks_rule_ahead(member.periods, month, age) }
  }

  // Only a confirmed record closes a gap, or its deadline could pass while a record is being
  // checked.
  payment: Payment = if earned.confirmed.is_qualifying {
    :not_due
  } else {
    payment_for(contribution, month, now)
  }

  Verdict { earned, payment }
}

fn earned_in(periods: [Period], month: Month, age: Int) -> Earned {
  claim is_best(result.confirmed, periods, month, age, true)
  claim is_best(result.if_verified, periods, month, age, false)
  claim result.lacks_rule == has_record_without_rule(periods, month, age)

  var earned = Earned {}
  for period in periods {
    if not period.covers(month) { continue }

    if period.kind.credits.in_force(month, age) is some(given) {
      earned.if_verified = earned.if_verified.best(given)
      if period.status.is_confirmed { earned.confirmed = earned.confirmed.best(given) }
    } else {
      earned.lacks_rule = true
    }
  }

  earned
}

// A plan would bill for such a month, though it may be prepaid. A period with no end is never taken
// as prepaid, so a rule for it would change nothing yet.
fn lacks_rule_ahead(periods: [Period], month: Month, age: Int) -> Bool {
  periods.any(period => {
    period.covers(month) and period.has_end() and period.kind.credits.in_force(month, age) is none
  })
}

fn payment_for(contribution: Contribution?, month: Month, now: Month) -> Payment {
  due = contribution else return :not_due
  match due {
    :voluntary => if month >= now { :voluntary_ahead } else { :not_due }
    :compulsory(back_pay_months) => {
      deadline = month + back_pay_months
      if month >= now {
        :compulsory_ahead(deadline)
      } else if deadline >= now {
        :repairable(deadline)
      } else {
        :lapsed(deadline)
      }
    }
  }
}

// What one period alone would give the month, under its kind's rule for that month and age.
spec fn given_by(period: Period, month: Int, age: Int, is_confirmed_only: Bool) -> Credit {
  if month < period.first or month > period.last { return Credit {} }
  if is_confirmed_only and period.status is :unverified { return Credit {} }

  period.kind.credits.in_force(month, age) else Credit {}
}

// The month qualifies if any period makes it, and its share is the largest single one, never a sum.
spec fn is_best(
  best: Credit,
  periods: [Period],
  month: Int,
  age: Int,
  is_confirmed_only: Bool,
) -> Bool {
  best.is_qualifying == (any period in periods {
    given_by(period, month, age, is_confirmed_only).is_qualifying
  })
    and (every period in periods {
      given_by(period, month, age, is_confirmed_only).share <= best.share
    })
    and (best.share == 0 or any period in periods {
      given_by(period, month, age, is_confirmed_only).share == best.share
    })
}

spec fn has_record_without_rule(periods: [Period], month: Int, age: Int) -> Bool {
  any period in periods {
    period.first <= month <= period.last and period.kind.credits.in_force(month, age) is none
  }
}

pub spec fn have_same_confirmed(a: Member, b: Member) -> Bool {
  a.born == b.born
    and (every period in a.periods { period.status is :unverified or b.periods.has(period) })
    and (every period in b.periods { period.status is :unverified or a.periods.has(period) })
}

// The two differ at most in what unverified periods can change.
pub spec fn agree(a: Verdict, b: Verdict) -> Bool {
  a.earned.confirmed == b.earned.confirmed and a.payment == b.payment
}

// Two histories with the same confirmed periods, in any order and however often repeated, give a
// month the same confirmed credit and the same deadline, whatever unverified periods they have.
pub proof fn only_confirmed_periods_matter(
  a: Member,
  b: Member,
  month: Month,
  now: Month,
  office_rules: Rules,
) {
  require have_same_confirmed(a, b)

  claim agree(judge(a, month, now, office_rules), judge(b, month, now, office_rules))
}

// `verified` is the member as they would be if each of their periods were confirmed.
pub spec fn is_verified_as(member: Member, verified: Member) -> Bool {
  verified.born == member.born
    and verified.periods.size == member.periods.size
    and every at, period in member.periods {
      verified.periods[at] == Period { ..period, status: :confirmed }
    }
}

// What a month is said to earn if verified is just what it does earn once that has happened.
pub proof fn verifying_gives_what_was_shown(
  member: Member,
  verified: Member,
  month: Month,
  now: Month,
  office_rules: Rules,
) {
  require is_verified_as(member, verified)

  claim judge(verified, month, now, office_rules).earned.confirmed
    == judge(member, month, now, office_rules).earned.if_verified
}
