// The dated rules on one subject, of which at most one is in force for any month and age.

import time
import ./calendar { Month }

// A rule with no upper age has this one, which nobody can pass within the calendar.
pub const oldest = 10_000

pub type Age = Int where 0 <= it <= oldest

// The months and ages that a rule is for. Both ends of each are included.
pub data Scope { first: Month, last: Month, min_age: Age, max_age: Age }
  where first <= last and min_age <= max_age

pub fn Scope.covers(self, month: Int, age: Int) -> Bool {
  @first <= month <= @last and @min_age <= age <= @max_age
}

// Returns the first and last month in which the scope covers one member. If it never does, the
// first is after the last.
pub fn Scope.months_for(self, born: time.Date) -> (Int, Int) {
  claim every month: Month {
    @covers(month, calendar.age_in(month, born)) == (result.0 <= month <= result.1)
  }

  start = calendar.age_start(born)
  old_enough = max(calendar.month_of(born), start + @min_age * 12)
  (max(@first, old_enough), min(@last, start + @max_age * 12 + 11))
}

fn Scope.overlaps(self, other: Scope) -> Bool {
  // Two scopes overlap just when some month and age is in both.
  spec earliest = max(@first, other.first)
  spec youngest = max(@min_age, other.min_age)
  claim if result {
    @covers(earliest, youngest) and other.covers(earliest, youngest)
  } else {
    every month: Int {
      every age: Int { not (@covers(month, age) and other.covers(month, age)) }
    }
  }

  max(@first, other.first) <= min(@last, other.last)
    and max(@min_age, other.min_age) <= min(@max_age, other.max_age)
}

pub data Rule<T> { scope: Scope, value: T }

pub type Schedule<T> { pub readonly rules: List<Rule<T>> }
  claim every i in 0..@rules.size {
    every j in 0..i { not @rules[i].scope.overlaps(@rules[j].scope) }
  }

pub fn empty<T>() -> Schedule<T> { Schedule { rules: [] } }

// Returns false, and adds nothing, if some month and age would then have two rules.
pub fn Schedule.add(edit self, scope: Scope, take value: T) -> Bool {
  claim result == every rule in old @rules { not scope.overlaps(rule.scope) }
  claim identical(@rules, if result { old @rules + [Rule { scope, value }] } else { old @rules })

  if @rules.any(rule => scope.overlaps(rule.scope)) { return false }

  @rules.push(Rule { scope, value })
  true
}

pub fn Schedule.in_force<T: Copy + Equal>(self, month: Int, age: Int) -> T? {
  claim every rule in @rules {
    if rule.scope.covers(month, age) { result == rule.value }
  }

  claim if result is not none {
    any rule in @rules { rule.scope.covers(month, age) }
  }

  (try @rules.first_where(rule => rule.scope.covers(month, age))).value
}

// Returns the first month, from `from` on, that none of the rules covers at any age.
pub fn first_left_out<T>(rules: [Rule<T>], from: Month) -> Month? {
  claim if result is some(month) {
    month >= from and every rule in rules { month < rule.scope.first or rule.scope.last < month }
  }

  claim every month: Month {
    if from <= month < (result else calendar.last_month + 1) {
      any rule in rules { rule.scope.first <= month <= rule.scope.last }
    }
  }

  var next: Month = from
  while rules.first_where(rule => rule.scope.first <= next <= rule.scope.last) is some(covering) {
    next = try Month.of(covering.scope.last + 1)
  }

  next
}
