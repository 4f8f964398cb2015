// Classifies every month of a member's life that could count.

import time
import ./calendar { Month }
import ./records { Member }
import ./rules { Rules }
import ./verdict { Verdict }

// One verdict for each calendar month, from `first` on.
pub data History { first: Month, verdicts: List<Verdict> }

pub fn of(member: Member, now: Month, office_rules: Rules) -> History {
  spec months = span(member.born, now, office_rules)
  claim result.first == months.0 and result.verdicts.size == max(months.1 - months.0, 0)
  claim every at in 0..result.verdicts.size {
    result.verdicts[at] == verdict.judge(member, result.first + at, now, office_rules)
  }

  (first, end) = span(member.born, now, office_rules)
  var verdicts = List<Verdict>()
  for month in first..end {
    verdicts.push(verdict.judge(member, month, now, office_rules))
  }

  History { first, verdicts }
}

// Returns the first month of a history, and the one after its last. It runs from birth to the last
// month that is over or could be paid for, whichever is later.
fn span(born: time.Date, now: Month, office_rules: Rules) -> (Month, Int) {
  claim result.0 == calendar.month_of(born) and now <= result.1 <= calendar.last_month + 1
  claim every rule in office_rules.contributions.rules { rule.scope.months_for(born).1 < result.1 }

  var end: Int = now
  for rule in office_rules.contributions.rules { end = max(end, rule.scope.months_for(born).1 + 1) }

  (calendar.month_of(born), end)
}

// The months that can have been earned by the time that a pension is claimed.
pub spec fn over_by(life: History, claimed: Int) -> [Verdict] {
  life.verdicts[..(claimed - life.first).clamp(0, life.verdicts.size)]
}

// A month that a history leaves out earns nothing, and can't be paid for.
pub proof fn no_month_is_missed(member: Member, month: Month, now: Month, office_rules: Rules) {
  spec life = of(member, now, office_rules)
  spec judged = verdict.judge(member, month, now, office_rules)
  claim if month < life.first or month >= life.first + life.verdicts.size {
    not judged.earned.if_verified.is_qualifying
      and judged.earned.if_verified.share == 0
      and judged.payment is :not_due
  }
}

pub spec fn agree(a: [Verdict], b: [Verdict]) -> Bool {
  a.size == b.size and every at in 0..a.size { verdict.agree(a[at], b[at]) }
}

// Two lives with the same confirmed periods agree, whatever unverified periods they have.
pub proof fn lives_agree(a: Member, b: Member, now: Month, office_rules: Rules) {
  require verdict.have_same_confirmed(a, b)

  spec life_a = of(a, now, office_rules)
  spec life_b = of(b, now, office_rules)
  claim life_a.first == life_b.first and agree(life_a.verdicts, life_b.verdicts)

  prove every at in 0..life_a.verdicts.size {
    verdict.agree(life_a.verdicts[at], life_b.verdicts[at])
  } by {
    // The lives agree because each month does.
    verdict.only_confirmed_periods_matter(a, b, life_a.first + at, now, office_rules)
  }
}
