// The office's dated rule table. The program has no pension rules of its own.

import ./calendar { Month }
import ./credit { Credit, Share }
import ./schedule { Age, Schedule, Scope }
import ./sheet { Mistake, Row }

pub type MonthCount = Int where 0 <= it <= calendar.last_month

// How a member can earn a month by paying for it. A compulsory month can be paid until the end of
// the month that is `back_pay_months` later. A voluntary one can't be paid once it's over.
pub type Contribution = compulsory(back_pay_months: MonthCount) | voluntary

// A kind of period that the office names, such as employment, and what its months earn.
pub data Kind { name: Text, credits: Schedule<Credit> = schedule.empty() }

pub data Rules {
  required_months: Schedule<MonthCount> = schedule.empty(),
  contributions: Schedule<Contribution> = schedule.empty(),
  kinds: Map<Text, Frozen<Kind>> = Map(),
}

table CountsToward | is_qualifying: Bool | has_share: Bool {
  both             | true                | true
  eligibility      | true                | false
  amount           | false               | true
  neither          | false               | false
}

const columns: [Str] = [
  "rule", "from", "to", "min_age", "max_age", "counts_toward", "share", "months",
]

pub fn parse(text: Str) -> Rules {
  claim if succeeds { result.stays_compulsory() }

  var rules = Rules {}
  sheet.each_row(text, columns, row => rules.add_row(row))

  // This waits until every row is good, since a bad one would look like a break.
  rules.check_compulsory() catch mistake {
    fail sheet.Refused { problems: [sheet.Problem { line: none, message: mistake.message }] }
  }

  rules
}

fn Rules.check_compulsory(self) {
  claim succeeds == @stays_compulsory()

  compulsory = @contributions.rules.filter(rule => rule.value is :compulsory(_))
  earliest = compulsory.min_by(rule => rule.scope.first)
    else fail Mistake { message: "the table has no compulsory row" }
  if schedule.first_left_out(compulsory, earliest.scope.first) is some(month) {
    left_out = calendar.month_text(month)
    fail Mistake {
      message: "the compulsory rows leave out {left_out}, but must go on with no break and no end",
    }
  }
}

// Returns the first month, from `now` on, that isn't voluntary at any age.
pub fn Rules.first_without_voluntary(self, now: Month) -> Month? {
  claim if result is some(month) { month >= now and not @is_voluntary_in(month) }
  claim every month: Month {
    if now <= month < (result else calendar.last_month + 1) { @is_voluntary_in(month) }
  }

  schedule.first_left_out(@contributions.rules.filter(rule => rule.value is :voluntary), now)
}

fn Rules.add_row(edit self, row: Row) {
  name = row.filled("rule")
  scope = read_scope(row)
  is_added = match name {
    "required" => {
      check_empty(row, ["counts_toward", "share"])
      @required_months.add(scope, row.number("months", calendar.last_month))
    }
    "compulsory" => {
      check_empty(row, ["counts_toward", "share"])
      _ = row.filled("max_age")  // Without an end, everybody would be on track.
      @contributions.add(scope, :compulsory(row.number("months", calendar.last_month)))
    }
    "voluntary" => {
      check_empty(row, ["counts_toward", "share", "months"])
      _ = row.filled("max_age")
      @contributions.add(scope, :voluntary)
    }
    else => {
      earned = read_credit(row)
      check_empty(row, ["months"])
      edit shared_kind = @kinds.get_or_insert(name, Frozen.of(Kind { name }))
      shared_kind.edit_value(kind => kind.credits.add(scope, earned))
    }
  }

  if not is_added {
    fail Mistake { message: "this {name} rule overlaps an earlier rule, in both months and ages" }
  }
}

fn read_scope(row: Row) -> Scope {
  (first, last) = row.first_and_last()
  min_age = read_age(row, "min_age") else 0
  max_age = read_age(row, "max_age") else schedule.oldest
  if max_age < min_age { fail Mistake { message: "max_age is below min_age" } }

  Scope { first, last, min_age, max_age }
}

fn read_age(row: Row, column: Str) -> Age? {
  if row.cell(column).is_empty() { none } else { row.number(column, schedule.oldest) }
}

fn read_credit(row: Row) -> Credit {
  counts = CountsToward.from_name(row.cell("counts_toward"))
    else fail row.expected("counts_toward", "both, eligibility, amount or neither")
  if not counts.has_share {
    check_empty(row, ["share"])
    return Credit { is_qualifying: counts.is_qualifying }
  }

  share = credit.parse_share(row.cell("share")) else fail row.expected(
    "share",
    "1, or a fraction of 1 whose denominator is at most {credit.max_denominator}",
  )
  Credit { is_qualifying: counts.is_qualifying, share }
}

// A value that a rule has no use for is refused, since its author expected it to do something.
fn check_empty(row: Row, unused: [Str]) {
  for column in unused {
    if not row.cell(column).is_empty() { fail row.expected(column, "empty in this rule") }
  }
}

// Some month is compulsory, at one age or another, and so is every month after such a one.
pub spec fn Rules.stays_compulsory(self) -> Bool {
  @is_compulsory_in(calendar.last_month) and every earlier: Month {
    every later: Month {
      if earlier <= later and @is_compulsory_in(earlier) { @is_compulsory_in(later) }
    }
  }
}

spec fn Rules.is_compulsory_in(self, month: Int) -> Bool {
  any rule in @contributions.rules {
    rule.value is :compulsory(_) and rule.scope.first <= month <= rule.scope.last
  }
}

spec fn Rules.is_voluntary_in(self, month: Int) -> Bool {
  any rule in @contributions.rules {
    rule.value is :voluntary and rule.scope.first <= month <= rule.scope.last
  }
}
