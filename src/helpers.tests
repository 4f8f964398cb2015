import time
import ./calendar { Month }
import ./sheet

pub fn month(text: Str) -> Month {
  calendar.parse_month(text) else panic("a test's month is well formed")
}

pub fn date(text: Str) -> time.Date {
  time.Date.parse(text) else panic("a test's date is well formed")
}

pub const example_rules: Str = embed "../example/rules.csv"
pub const rules_header = "rule,from,to,min_age,max_age,counts_toward,share,months\n"

pub fn problem_lines(refused: sheet.Refused) -> List<Text> {
  refused.problems.map(problem => "{problem.line}: {problem.message}")
}
