import ./helpers { date, example_rules, month }

fn members_with(people: Str, periods: Str) -> Map<Text, Member> {
  var members = parse_members("member,name,born\n{people}", date("2027-01-07"))
  office_rules = rules.parse(example_rules)
  add_periods(edit members, "member,kind,from,to,status\n{periods}", month("2027-01"), office_rules)
  members
}

fn problems(people: Str, periods: Str) -> List<Text> {
  _ = members_with(people, periods) catch refused { return helpers.problem_lines(refused) }
  []
}

test "each period goes to its member, and a member may have none" {
  members = members_with(
    "07,Ann,1970-04-02\n7,Ben,1980-01-01",
    "07,employment,1990-04,,confirmed\n07,self_paid,1970-04,1990-05,unverified",
  )
  ann = members.get("07") else panic("she's listed")
  expect ann.born == date("1970-04-02")
  expect ann.periods.map(period => (period.kind.name, period.first, period.last, period.status))
    == [
      ("employment", month("1990-04"), calendar.last_month, :confirmed),
      ("self_paid", month("1970-04"), month("1990-05"), :unverified),
    ]
  expect members.get("7")?.periods.size == 0
}

test "a member needs an id of their own and a real birthday" {
  expect problems("1,Ann,1970-04-02\n1,Ben,1971-01-01\n,Cy,1972-01-01\n2,Di,1973-02-29", "") == [
    `3: member "1" is listed twice`,
    "4: member is empty",
    `5: born must be a date such as 1970-04-02, not "1973-02-29"`,
  ]
}

test "a period that can't be placed is refused" {
  periods = """
    2,employment,1990-04,1990-04,confirmed
    1,compulsory,1990-04,1990-04,confirmed
    1,employment,1990-04,1990-04,
    1,employment,1970-03,1990-04,confirmed
    """
  expect problems("1,Ann,1970-04-02", periods) == [
    `2: member must be in the list of members, not "2"`,
    `3: kind must be a kind of period in the rule table, not "compulsory"`,
    `4: status must be confirmed or unverified, not ""`,
    "5: the period begins before the member was born",
  ]
}
