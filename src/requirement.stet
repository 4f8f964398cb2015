// How many months a member needs, which depends on when they claim their pension.

import time
import ./calendar { Month }
import ./rules { MonthCount, Rules }

// A number of months, and the first month in which one rule lets the member claim with that many.
pub data Requirement { months: MonthCount, first: Month }

// Returns the requirements that will apply to a member from `now` on, with the earliest first.
pub fn ahead(born: time.Date, now: Month, office_rules: Rules) -> List<Requirement> {
  claim every found in result {
    found.first >= now and needed_in(found.first, born, office_rules) == found.months
  }

  claim every month: Month {
    if month >= now and needed_in(month, born, office_rules) is some(needed) {
      any found in result { found.months == needed and found.first <= month }
    }
  }

  claim every i in 0..result.size {
    every j in 0..i { result[j].first <= result[i].first }
  }

  office_rules.required_months.rules
    .filter_map(rule => {
      (start, last) = rule.scope.months_for(born)
      first = max(start, now)
      if first <= last { Requirement { months: rule.value, first } } else { none }
    })
    .sorted_by(found => found.first)
}

// Returns the first month, from `from` on, in which the member could claim with just that many.
pub fn first_claim(
  months: MonthCount,
  born: time.Date,
  from: Month,
  office_rules: Rules,
) -> Month? {
  claim if result is some(first) {
    first >= from and needed_in(first, born, office_rules) == months
  }

  claim every month: Month {
    if month >= from and needed_in(month, born, office_rules) == months {
      result is some(first) and first <= month
    }
  }

  ahead(born, from, office_rules).first_where(found => found.months == months)?.first
}

// Returns the last month in which the member could claim with just that many, or -1 if none.
// It looks at every rule, so that it makes no difference if the table splits one into several rows.
pub fn last_claim(months: MonthCount, born: time.Date, office_rules: Rules) -> Int {
  claim -1 <= result <= calendar.last_month
  claim if result >= 0 { needed_in(result, born, office_rules) == months }
  claim every month: Month {
    if needed_in(month, born, office_rules) == months { month <= result }
  }

  var latest = -1
  for rule in office_rules.required_months.rules {
    (first, last) = rule.scope.months_for(born)
    if rule.value == months and first <= last { latest = max(latest, last) }
  }

  latest
}

// What the member would need, if they claimed their pension in that month.
pub spec fn needed_in(month: Month, born: time.Date, office_rules: Rules) -> MonthCount? {
  office_rules.required_months.in_force(month, calendar.age_in(month, born))
}
