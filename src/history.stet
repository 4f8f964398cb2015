// Classifies every month of a member's life that could count.

import ./calendar { AgeStart, Month }
import ./records { Member }
import ./rules { Rules }
import ./verdict { Verdict }

// One verdict for each calendar month, from `first` on.
pub data History { first: Month, verdicts: List<Verdict> }

// It runs from birth to the last month that is over or could be paid for, whichever is later.
pub fn of(member: Member, now: Month, office_rules: Rules) -> History {
  claim result.first + result.verdicts.size <= calendar.last_month + 1
  claim every at in 0..result.verdicts.size {
    result.verdicts[at] == verdict.judge(member, result.first + at, now, office_rules)
  }

  start = calendar.age_start(member.born)
  first: Month = max(start, 0)
  end = max(now, end_of_contributions(start, office_rules))
  var verdicts = List<Verdict>()
  for month in first..end {
    verdicts.push(verdict.judge(member, month, now, office_rules))
  }

  History { first, verdicts }
}

// Returns a month from which on the member can't contribute under any rule.
fn end_of_contributions(start: AgeStart, office_rules: Rules) -> Int {
  var end = 0
  for rule in office_rules.contributions.rules {
    end = max(end, rule.scope.months_for(start).1 + 1)
  }

  end
}
