import ./helpers { example_rules, least_rules, month, rules_header }

fn problems(rows: Str) -> List<Text> {
  _ = parse(rules_header + rows) catch refused { return helpers.problem_lines(refused) }
  []
}

test "each rule of the example table holds for its own months and ages" {
  rules = parse(example_rules)
  expect rules.required_months.in_force(month("2017-07"), 65) == 300
  expect rules.required_months.in_force(month("2017-08"), 90) == 120
  expect rules.contributions.in_force(month("2020-01"), 59) == :compulsory(25)
  expect rules.contributions.in_force(month("2020-01"), 60) == :voluntary
  expect rules.contributions.in_force(month("2020-01"), 70) is none

  exemption = rules.kinds.get("full_exemption") else panic("the table has it")
  expect exemption.credits.in_force(month("2009-03"), 30)?.share == credit.whole / 3
  expect exemption.credits.in_force(month("2009-04"), 30)?.share == credit.whole / 2
}

test "a month can count toward eligibility, the amount, both or neither" {
  (cells, earned) = each(
    ("both,1", Credit { is_qualifying: true, share: credit.whole }),
    ("eligibility,", Credit { is_qualifying: true }),
    ("amount,1/4", Credit { share: credit.whole / 4 }),
    ("neither,", Credit {}),
  )
  rules = parse("{least_rules}免除,2000-01,,,,{cells},")
  expect rules.kinds.get("免除")?.credits.in_force(month("2000-01"), 0) == earned
}

test "two rules for one month and age are refused" {
  expect problems("job,2000-01,2009-04,,,both,1,\njob,2009-04,,,,neither,,")
    == ["3: this job rule overlaps an earlier rule, in both months and ages"]
  expect problems("compulsory,2000-01,,20,60,,,25\nvoluntary,2000-01,,60,64,,,")
    == ["3: this voluntary rule overlaps an earlier rule, in both months and ages"]
  expect problems("required,2017-08,,65,,,,120\nrequired,1961-04,,65,,,,300")
    == ["3: this required rule overlaps an earlier rule, in both months and ages"]
}

table Bad      | row: Str                         | message: Str {
  no_name      | ",2000-01,,,,both,1,"            | "rule is empty"
  ages         | "job,2000-01,,60,20,both,1,"     | "max_age is below min_age"
  negative_age | "job,2000-01,,-1,,both,1,"       | `min_age must be a number from 0 to 10000, not "-1"`
  misspelled   | "compulsary,2000-01,,20,59,,,25" | `counts_toward must be both, eligibility, amount or neither, not ""`
  large_share  | "job,2000-01,,,,both,4/3,"       | `share must be 1, or a fraction of 1 whose denominator is at most 16, not "4/3"`
  stray_share  | "job,2000-01,,,,eligibility,1,"  | `share must be empty in this rule, not "1"`
  stray_months | "voluntary,2000-01,,60,64,,,25"  | `months must be empty in this rule, not "25"`
  no_months    | "required,2000-01,,,,,,"         | `months must be a number from 0 to 119999, not ""`
  endless      | "compulsory,2000-01,,20,,,,25"   | "max_age is empty"
  lifelong     | "voluntary,2000-01,,60,,,,"      | "max_age is empty"
}

test "a rule that can't be understood in full is refused" {
  bad = each(Bad.all)
  expect problems(bad.row) == ["2: {bad.message}"]
}

test "each sort of rule refuses a value in each column that it doesn't use" {
  (name, cells, column) = each(
    ("required", "1,,120", "counts_toward"),
    ("required", ",1,120", "share"),
    ("compulsory", "1,,25", "counts_toward"),
    ("compulsory", ",1,25", "share"),
    ("voluntary", "1,,", "counts_toward"),
    ("voluntary", ",1,", "share"),
    ("job", "neither,1,", "share"),
    ("job", "both,1,1", "months"),
  )
  expect problems("{name},2000-01,,20,59,{cells}")
    == ["2: {column} must be empty in this rule, not \"1\""]
}

test "an empty age is no limit, even at the ends of the calendar" {
  required = parse("{least_rules}required,0000-01,,,,,,120").required_months
  judged = each(0, calendar.last_month)
  expect required.in_force(judged, calendar.age_in(judged, helpers.date("0000-01-01"))) == 120
}

test "a table's bad rows are reported without the break that they leave" {
  expect problems("compulsory,1961-04,2027-03,20,59,,,25\ncompulsory,2027-04,,20,,,,25")
    == ["3: max_age is empty"]
}

test "compulsory rows have to reach the end of the calendar" {
  expect problems("compulsory,0000-01,9999-11,20,59,,,25") == [helpers.compulsory_break("9999-12")]
  expect problems("compulsory,0000-01,9999-12,20,59,,,25") == []
}

type MonthOfYear = Int where 1 <= it <= 6

data Drawn { is_voluntary: Bool, from: MonthOfYear, to: MonthOfYear? } where from <= (to else from)

test "a table is refused just when its compulsory months break off, naming the first" (
  drawn: List<Drawn>,
) {
  // Each row has an age of its own, so that their months may overlap.
  var rows = ""
  for age, row in drawn {
    to = if row.to is some(last) { "2000-0{last}" } else { "" }
    scope = "2000-0{row.from},{to},{age},{age}"
    rows.add(if row.is_voluntary { "voluntary,{scope},,,\n" } else { "compulsory,{scope},,,25\n" })
  }

  is_covered = List.filled_by(
    8,
    at => drawn.any(row => not row.is_voluntary and row.from <= at <= (row.to else at)),
  )
  if is_covered.find(true) is some(start) {
    if is_covered[start..].find(false) is some(length) {
      expect problems(rows) == [helpers.compulsory_break("2000-0{start + length}")]
    } else {
      expect problems(rows) == []
    }
  } else {
    expect problems(rows) == ["the table has no compulsory row"]
  }
}
