import ./helpers { example_rules, member_with, month }

fn first_and_last(born: Str, now: Str) -> (Int, Int) {
  life = of(member_with(born, []), month(now), rules.parse(example_rules))
  (life.first, life.first + life.verdicts.size - 1)
}

test "a history runs to the last month that could be paid for, or that is over" {
  expect first_and_last("1970-04-02", "2027-01") == (month("1970-04"), month("2040-03"))
  expect first_and_last("1940-04-02", "2027-01") == (month("1940-04"), month("2026-12"))
}

test "someone who was born on the 1st has no gap in the month before" {
  office_rules = rules.parse("{helpers.rules_header}compulsory,2000-01,,,59,,,25")
  life = of(member_with("2026-04-01", []), month("2027-01"), office_rules)
  expect life.first == month("2026-04")
  expect life.verdicts.count(judged => judged.payment is :repairable(_)) == 9
}

test "a history stays inside the calendar" {
  expect first_and_last("0000-01-01", "2027-01") == (0, month("2026-12"))
  expect first_and_last("9999-12-31", "2027-01") == (calendar.last_month, calendar.last_month)
}
