// Adds up a member's months.

import ./verdict { Verdict }

// These count months, apart from the two amounts, which add up shares.
pub data Totals {
  confirmed: Int = 0,
  amount: Int = 0,
  repairable: Int = 0,
  lapsed: Int = 0,
  compulsory_ahead: Int = 0,
  voluntary_ahead: Int = 0,
  unverified: Int = 0,         // what verifying every record would add to `confirmed`
  unverified_amount: Int = 0,  // and to `amount`
  no_rule: Int = 0,
  next_deadline: Int? = none,
}

pub fn add_up(months: [Verdict]) -> Totals {
  // Each total adds up just the months that were judged so, and each of them once.
  claim result.confirmed == months.count(month => month.earned.confirmed.is_qualifying)
  claim result.amount == months.sum(month => Int(month.earned.confirmed.share))
  claim result.repairable == months.count(month => month.payment is :repairable(_))
  claim result.lapsed == months.count(month => month.payment is :lapsed(_))
  claim result.compulsory_ahead == months.count(month => month.payment is :compulsory_ahead(_))
  claim result.voluntary_ahead == months.count(month => month.payment is :voluntary_ahead)
  claim result.no_rule == months.count(month => month.earned.lacks_rule)

  // The unverified totals make up the rest of what the months would earn if verified.
  claim result.unverified == months.count(month => month.awaits_verification())
  claim if months.all(month => is_kept_if_verified(month)) {
    result.confirmed + result.unverified
      == months.count(month => month.earned.if_verified.is_qualifying)
  }

  claim result.amount + result.unverified_amount
    == months.sum(month => Int(month.earned.if_verified.share))

  // The deadline is the nearest of the repairable gaps'.
  claim if result.next_deadline is some(deadline) {
    any month in months { month.payment == :repairable(deadline) }
  }

  claim every month in months {
    if month.payment is :repairable(deadline) {
      result.next_deadline is some(next) and next <= deadline
    }
  }

  var totals = Totals {}
  for month in months {
    earned = month.earned
    totals.confirmed += Int(earned.confirmed.is_qualifying)
    totals.amount += earned.confirmed.share
    totals.unverified += Int(month.awaits_verification())
    totals.unverified_amount += Int(earned.if_verified.share) - earned.confirmed.share
    totals.no_rule += Int(earned.lacks_rule)
    match month.payment {
      :not_due => {}
      :lapsed(_) => totals.lapsed += 1
      :compulsory_ahead(_) => totals.compulsory_ahead += 1
      :voluntary_ahead => totals.voluntary_ahead += 1
      :repairable(deadline) => {
        totals.repairable += 1
        totals.next_deadline = min(deadline, totals.next_deadline else deadline)
      }
    }
  }

  totals
}

pub spec fn is_kept_if_verified(month: Verdict) -> Bool {
  month.earned.if_verified.is_qualifying or not month.earned.confirmed.is_qualifying
}
