// How many months a member needs, which depends on when they claim their pension.

part requirement_lemmas

import time
import ./calendar { Month }
import ./history { History, over_by }
import ./reach { could_count, counts_by_paying_all }
import ./rules { MonthCount, Rules }
import ./verdict { Verdict }

// A number of months, and the first month in which one rule lets the member claim with that many.
pub data Requirement { months: MonthCount, first: Month }

// Returns the requirements that will apply to a member from `now` on, with the earliest first.
pub fn ahead(born: time.Date, now: Month, office_rules: Rules) -> List<Requirement> {
  claim every found in result {
    found.first >= now and needed_in(found.first, born, office_rules) == found.months
  }

  claim every month: Month {
    if month >= now and needed_in(month, born, office_rules) is some(needed) {
      any found in result { found.months == needed and found.first <= month }
    }
  }

  claim every i in 0..result.size {
    every j in 0..i { result[j].first <= result[i].first }
  }

  office_rules.required_months.rules
    .filter_map(rule => {
      (start, last) = rule.scope.months_for(born)
      first = max(start, now)
      if first <= last { Requirement { months: rule.value, first } } else { none }
    })
    .sorted_by(found => found.first)
}

// Returns the first month, from `from` on, in which the member could claim with just that many.
pub fn first_claim(
  months: MonthCount,
  born: time.Date,
  from: Month,
  office_rules: Rules,
) -> Month? {
  claim if result is some(first) {
    first >= from and needed_in(first, born, office_rules) == months
  }

  claim every month: Month {
    if month >= from and needed_in(month, born, office_rules) == months {
      result is some(first) and first <= month
    }
  }

  ahead(born, from, office_rules).first_where(found => found.months == months)?.first
}

// Returns the last month in which the member could claim with just that many, or -1 if none.
// It looks at every rule, so that it makes no difference if the table splits one into several rows.
pub fn last_claim(months: MonthCount, born: time.Date, office_rules: Rules) -> Int {
  claim -1 <= result <= calendar.last_month
  claim if result >= 0 { needed_in(result, born, office_rules) == months }
  claim every month: Month {
    if needed_in(month, born, office_rules) == months { month <= result }
  }

  var latest = -1
  for rule in office_rules.required_months.rules {
    (first, last) = rule.scope.months_for(born)
    if rule.value == months and first <= last { latest = max(latest, last) }
  }

  latest
}

// A member is held to the first requirement that they can still meet by paying. Failing that, it's
// the first that verifying would let them meet, or else just the first.
pub fn required_of(born: time.Date, life: History, now: Month, office_rules: Rules) -> MonthCount? {
  claim (result is none)
    == every month: Month { month < now or needed_in(month, born, office_rules) is none }

  // One is passed over only for one that can be met with less.
  claim every month: Month {
    if result is some(required)
        and month >= now
        and needed_in(month, born, office_rules) is some(needed) {
      is_no_later = applies_between(required, now, month, born, office_rules)
      by_paying = can_meet(required, born, life, office_rules, may_verify: false)
      by_verifying = can_meet(required, born, life, office_rules, may_verify: true)
      if can_meet(needed, born, life, office_rules, may_verify: false) {
        by_paying and is_no_later
      } else if can_meet(needed, born, life, office_rules, may_verify: true) {
        by_paying or (by_verifying and is_no_later)
      } else {
        by_paying or by_verifying or is_no_later
      }
    }
  }

  claim if result is some(required) {
    applies_between(required, now, calendar.last_month, born, office_rules)
  }

  coming = ahead(born, now, office_rules)
  payable =
    coming.first_where(next => can_meet(next.months, born, life, office_rules, may_verify: false))
  if payable is some(found) { return found.months }

  verifiable =
    coming.first_where(next => can_meet(next.months, born, life, office_rules, may_verify: true))
  (verifiable else coming.first())?.months
}

pub fn can_meet(
  required: MonthCount,
  born: time.Date,
  life: History,
  office_rules: Rules,
  may_verify: Bool,
) -> Bool {
  spec in_time = over_by(life, last_claim(required, born, office_rules))
  claim if may_verify {
    result == (in_time.count(month => could_count(month)) >= required)
  } else {
    result == (in_time.count(month => counts_by_paying_all(month)) >= required)
  }

  within_reach = reach.of(in_time_for(required, born, life, office_rules))
  required <= if may_verify { within_reach.by_verifying } else { within_reach.by_paying_all }
}

// Returns the months that will be over while the member can still claim with that many.
pub fn in_time_for(
  required: MonthCount,
  born: time.Date,
  life: History,
  office_rules: Rules,
) -> [Verdict] {
  claim result == over_by(life, last_claim(required, born, office_rules))

  life.verdicts.first_items(max(last_claim(required, born, office_rules) - life.first, 0))
}

// What the member would need, if they claimed their pension in that month.
pub spec fn needed_in(month: Month, born: time.Date, office_rules: Rules) -> MonthCount? {
  office_rules.required_months.in_force(month, calendar.age_in(month, born))
}

spec fn applies_between(
  required: MonthCount,
  first: Month,
  last: Month,
  born: time.Date,
  office_rules: Rules,
) -> Bool {
  any month: Month {
    first <= month <= last and needed_in(month, born, office_rules) == required
  }
}
