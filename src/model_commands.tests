// These tests run the real main on made-up offices, and check what it prints against the model.
import csv
import time
import server/scenarios { CommandResult }
import ./expected { Case, cases_of, outlooks, refusal, to_contact }
import ./harness { ask, every_command, with_office }
import ./helpers
import ./model { Facts, Person }
import ./offices { Office, cell }

// A printed row's cells, by column name.
type Row = Map<Text, Text>

fn ask_for_table(office: Office, command: Str, warning: Str = "") -> List<Row> {
  answer = ask("{command} --csv", on: "{office.today}")
  expect (answer.exit_code, answer.stderr) == (0, warning)

  rows = csv.rows(answer.stdout, ',')
  rows[1..].map(
    row => Map.of_pairs(List.filled_by(row.size, at => (rows[0][at], "{row[at].trim_prefix("'")}")))
  )
}

fn amount_cell(shares: Int) -> Text {
  hundredths = shares * 100 / model.full_share
  "{hundredths / 100}.{(hundredths % 100).zero_pad(2)}"
}

// A column means the same in every table that has it, except for the contact list's deadline.
fn Case.cell(self, column: Str) -> Text {
  match column {
    "member" => @person.id
    "name" => offices.name_of(@person)
    "outlook" => @outlook()
    "required" => "{@goal.required}"
    "confirmed" => "{@sums.confirmed}"
    "amount" => amount_cell(@sums.amount)
    "unverified" => "{@sums.unverified}"
    "unverified_amount" => amount_cell(@sums.unverified_amount)
    "lapsed" => "{@sums.lapsed}"
    "repairable" => "{@sums.deadlines.size}"
    "deadline" => cell(@sums.deadlines.min())
    "compulsory_ahead" => "{@sums.if_paying_on - @sums.confirmed}"
    "voluntary_ahead" => "{@sums.if_volunteering - @sums.if_back_paying}"
    "spare" => "{@spare()}"
    "no_rule" => "{@sums.no_rule}"
    else => panic("the model has no column {column}")
  }
}

fn voluntary_warning(office: Office) -> Text {
  month = model.first_without_voluntary(office.rules, office.today) else return ""
  helpers.voluntary_warning("{month}")
}

fn check_members(office: Office, cases: [Case]) {
  rows = ask_for_table(office, "members", voluntary_warning(office))
  expect rows.size == cases.size
  for at, row in rows {
    for column, shown in row { expect (column, shown) == (column, cases[at].cell(column)) }
  }
}

fn both_warnings(office: Office, cases: [Case]) -> Text {
  no_rule = cases.count(case => case.sums.no_rule > 0)
  warning = if no_rule > 0 { helpers.no_rule_warning(no_rule) } else { "" }
  warning + voluntary_warning(office)
}

fn check_contacts(office: Office, cases: [Case]) {
  rows = ask_for_table(office, "contacts", both_warnings(office, cases))
  listed = to_contact(office, cases)
  expect rows.size == listed.size
  for at, row in rows {
    for column, shown in row {
      wanted = match column {
        "rank" => "{at + 1}"
        "deadline" => cell(listed[at].deadline)
        else => listed[at].case.cell(column)
      }

      expect (column, shown) == (column, wanted)
    }
  }
}

// Returns the number that follows the label, if a line of the report begins with that.
fn number_after(report: Str, label: Str) -> Int? {
  line = try report.lines().first_where(line => line.starts_with(label))
  (try line.trim_prefix(label).words().first()).to_int()
}

fn check_report(office: Office, cases: [Case]) {
  report = ask("report", on: "{office.today}").stdout
  expect report.starts_with("Outlook on {office.today}\n")
  expect number_after(report, "total") == cases.size
  for outlook in outlooks {
    expect number_after(report, outlook) == cases.count(case => case.outlook() == outlook)
  }

  unverified =
    number_after(report, "Members with unverified months, which aren't counted as confirmed:")
  expect (unverified else 0)
    == cases.count(case => case.sums.unverified + case.sums.unverified_amount > 0)

  warned = number_after(report, "Warning: members with recorded months that no rule covers:")
  expect (warned else 0) == cases.count(case => case.sums.no_rule > 0)

  warning = voluntary_warning(office)
  expect report.contains(warning)
  expect report.count("Warning:") == Int(warned is not none) + Int(not warning.is_empty())

  expect report.ends_with(
    if to_contact(office, cases).is_empty() {
      "\nThere is nobody to contact.\n"
    } else {
      "\nContact list\n{ask("contacts", on: "{office.today}").stdout}"
    }
  )
}

test "members, contacts and report agree with the model, under any table" (seed: Int)
    with scenarios {
  office = offices.made_from(seed)
  with_office(office.files(), () => {
    if cases_of(office) is some(cases) {
      check_members(office, cases)
      check_contacts(office, cases)
      check_report(office, cases)
    } else {
      for command in ["members", "contacts", "report"] {
        answer = ask(command, on: "{office.today}")
        expect (answer.exit_code, answer.stdout) == (1, "")
        expect answer.stderr.starts_with("the rule table has no required rule")
      }
    }
  })
}

test "every command refuses an office with a slip" (seed: Int) with scenarios {
  office = offices.made_from(seed, allows_slips: true)
  stderr = refusal(office)
  if stderr.is_empty() { return }

  with_office(office.files(), () => {
    for command in every_command(office.people[0].id) {
      expect ask(command, on: "{office.today}") == CommandResult { exit_code: 1, stderr }
    }
  })
}

fn text_at(row: Row, column: Str) -> Text {
  row.get(column) else panic("there's no column {column}")
}

fn number_at(row: Row, column: Str) -> Int {
  text_at(row, column).to_int() else panic("{column} is a number")
}

fn month_at(row: Row, column: Str) -> time.YearMonth {
  time.YearMonth.parse(text_at(row, column)) else panic("{column} is a month")
}

// Returns the row that `months` prints for each month, which have to follow on from birth.
fn ask_for_months(office: Office, person: Person) -> List<Row> {
  var by_month = List<Row>()
  for row in ask_for_table(office, "months {person.id}") {
    expect month_at(row, "from") == model.later(person.born.year_month(), by_month.size)
    expect month_at(row, "from").through(month_at(row, "to")).size == number_at(row, "months")
    by_month.grow_by(number_at(row, "months"), row)
  }

  by_month
}

// Reads a text such as "both 5/8".
fn read_worth(text: Str) -> model.Worth {
  (toward, share) = text.trim().cut(' ')
  (above, below) = (share else "0").cut('/')
  (some(numerator), some(denominator)) =
    (above.to_int(), (below else "1").to_int()) else panic("a share is a fraction")
  model.Worth {
    qualifies: toward is "both" | "eligibility",
    share: model.full_share * numerator / denominator,
  }
}

// Adds up the printed months as a clerk would, and gives each total under its column in `members`.
fn added_by_hand(months: [Row]) -> List<(Text, Text)> {
  sure = months.map(row => read_worth("{text_at(row, "counts_toward")} {text_at(row, "share")}"))
  hoped = List.filled_by(months.size, at => {
    shown = text_at(months[at], "if_verified")
    if shown.is_empty() { sure[at] } else { read_worth(shown) }
  })

  confirmed = sure.count(worth => worth.qualifies)
  amount = sure.sum(worth => worth.share)
  deadlines = months.map(row => text_at(row, "deadline")).filter(day => not day.is_empty())
  var totals: List<(Text, Text)> = [
    ("confirmed", "{confirmed}"),
    ("amount", amount_cell(amount)),
    ("unverified", "{hoped.count(worth => worth.qualifies) - confirmed}"),
    ("unverified_amount", amount_cell(hoped.sum(worth => worth.share) - amount)),
    ("deadline", deadlines.min() else ""),
    ("no_rule", "{months.count(row => text_at(row, "warning") == "no_rule")}"),
  ]
  for payment in ["lapsed", "repairable", "compulsory_ahead", "voluntary_ahead"] {
    totals.push((payment, "{months.count(row => text_at(row, "payment") == payment)}"))
  }

  totals
}

test "what months prints adds up to what members prints" (seed: Int) with scenarios {
  var office = offices.made_from(seed)

  // One member with no requirement would stop `members`, which the test above checks.
  office.people = office.people.filter(
    person => not model.chances(person.born, office.rules, office.today).is_empty()
  )
  with_office(office.files(), () => {
    for at, totals in ask_for_table(office, "members", voluntary_warning(office)) {
      for (column, sum) in added_by_hand(ask_for_months(office, office.people[at])) {
        expect (column, text_at(totals, column)) == (column, sum)
      }
    }
  })
}

// Returns the cells under payment and deadline.
fn payment_cells(facts: Facts, today: time.Date) -> (Text, Text) {
  if facts.must_pay { return ("compulsory_ahead", "") }
  if facts.may_pay { return ("voluntary_ahead", "") }

  deadline = facts.deadline else return ("", "")
  if deadline < today { ("lapsed", "") } else { ("repairable", "{deadline}") }
}

fn records_cell(person: Person, month: time.YearMonth) -> Text {
  records = person.records
    .filter(record => record.from <= month <= (record.to else month))
    .map(record => "{record.kind}{if record.is_confirmed { "" } else { "?" }}")
  Set.of(records).keys().sorted().join(" ")
}

fn check_month(row: Row, facts: Facts, person: Person, today: time.Date) {
  expect text_at(row, "records") == records_cell(person, facts.month)

  hoped = offices.worth_cells(facts.hoped).join(" ")
  expect offices.worth_cells(facts.sure) == [text_at(row, "counts_toward"), text_at(row, "share")]
  expect text_at(row, "if_verified") == if facts.hoped == facts.sure { "" } else { hoped.trim() }
  expect (text_at(row, "payment"), text_at(row, "deadline")) == payment_cells(facts, today)
  expect text_at(row, "warning") == if facts.lacks_rule { "no_rule" } else { "" }
}

test "months agrees with the model on every month, under any table" (seed: Int) with scenarios {
  office = offices.made_from(seed)
  with_office(office.files(), () => {
    for person in office.people {
      rows = ask_for_months(office, person)
      life = model.life_of(person, office.rules, office.today)
      expect rows.size <= life.size
      for at, row in rows { check_month(row, life[at], person, office.today) }

      // It may leave out only months that aren't over, and can't be paid for.
      for facts in life[rows.size..] {
        expect office.today <= facts.month.last_day() and not facts.must_pay and not facts.may_pay
      }
    }
  })
}

fn check_plan(office: Office, case: Case) {
  person = case.person
  plan = case.plan(office)
  var warning = both_warnings(office, [case])
  if plan is none {
    warning.add("Member \"{person.id}\" is {case.outlook()}, and so has no plan.\n")
  }

  var shown = List<(time.YearMonth, Text)>()
  for row in ask_for_table(office, "plan {person.id}", warning) {
    cells = "{text_at(row, "step")},{text_at(row, "pay_by")},{text_at(row, "records")}"
    months = month_at(row, "from").through(month_at(row, "to"))
    expect months.size == number_at(row, "months")

    // This row couldn't have been joined to the one above.
    if shown.last() is some(above) {
      expect (model.later(above.0, 1), above.1) != (months[0], cells)
    }

    for month in months { shown.push((month, cells)) }
  }

  expect shown == (plan?.taken() else []).map(choice => {
    (choice.month, "{choice.step},{cell(choice.pay_by)},{records_cell(person, choice.month)}")
  })
}

test "plan agrees with the model, whoever else is in the office" (seed: Int) with scenarios {
  office = offices.made_from(seed)
  with_office(office.files(), () => {
    for person in office.people {
      if cases_of(Office { ..office, people: [person] }) is some([case]) {
        check_plan(office, case)
      } else {
        stderr = "the rule table has no required rule for member \"{person.id}\", now or later\n"
        expect ask("plan {person.id}", on: "{office.today}")
          == CommandResult { exit_code: 1, stderr }
      }
    }
  })
}

// Returns the rows that `plans` should print, without their ranks. The last sort decides first.
fn plan_rows(office: Office, cases: [Case]) -> List<Row> {
  rows = cases.filter_map(case => {
    plan = try case.plan(office)
    cells: List<(Text, Text)> = [
      ("last_chance", cell(plan.last_chance(office.today))),
      ("member", case.cell("member")),
      ("name", case.cell("name")),
      ("outlook", case.cell("outlook")),
      ("lacking", "{plan.lacking}"),
      ("verify", "{plan.taken_in(["verify"])}"),
      ("prepaid", "{plan.taken_in(["prepaid"])}"),
      ("to_pay", "{plan.to_pay()}"),
      ("pay_by", cell(plan.taken().filter_map(choice => choice.pay_by).min())),
      ("claim_from", cell(plan.claim_from())),
    ]
    Map.of_pairs(cells)
  })

  rows
    .sorted_by(row => text_at(row, "member"))
    .sorted_by(row => -number_at(row, "to_pay"))
    .sorted_by(row => text_at(row, "last_chance"))
    .sorted_by(row => text_at(row, "last_chance").is_empty())
}

test "plans agrees with the model, under any table" (seed: Int) with scenarios {
  office = offices.made_from(seed)
  with_office(office.files(), () => {
    if cases_of(office) is some(cases) {
      var rows = plan_rows(office, cases)
      for at in 0..rows.size { rows[at]["rank"] = "{at + 1}" }
      expect ask_for_table(office, "plans", both_warnings(office, cases)) == rows
    } else {
      expect ask("plans", on: "{office.today}") == ask("contacts", on: "{office.today}")
    }
  })
}

// Returns the dates under a column, with whose they are.
fn dates_in(rows: [Row], column: Str) -> List<(Text, time.Date)> {
  rows.filter_map(row => (text_at(row, "member"), try time.Date.parse(text_at(row, column))))
}

test "the contact list hides no date that another command gives a listed member" (seed: Int)
    with scenarios {
  office = offices.made_from(seed)
  cases = cases_of(office) else return
  with_office(office.files(), () => {
    warnings = both_warnings(office, cases)
    listed = ask_for_table(office, "contacts", warnings)
    shown = Map.of_pairs(dates_in(listed, "deadline"))
    last_chances = dates_in(ask_for_table(office, "plans", warnings), "last_chance")
    gaps = dates_in(ask_for_table(office, "members", voluntary_warning(office)), "deadline")
    for (id, day) in last_chances + gaps {
      if listed.any(row => text_at(row, "member") == id) {
        expect shown.get(id) is some(deadline) and deadline <= day
      }
    }
  })
}

// Returns each member's required, outlook and last_chance.
fn prospects(office: Office) -> List<(Text, Text, time.Date?)> {
  var found = List<(Text, Text, time.Date?)>()
  cases = cases_of(office) else return []
  with_office(office.files(), () => {
    plans = ask_for_table(office, "plans", both_warnings(office, cases))
    last_chances = Map.of_pairs(dates_in(plans, "last_chance"))
    found = ask_for_table(office, "members", voluntary_warning(office)).map(row => {
      (text_at(row, "required"), text_at(row, "outlook"), last_chances.get(text_at(row, "member")))
    })
  })

  found
}

test "unverified periods change nothing for a member who can qualify without them" (seed: Int)
    with scenarios {
  office = offices.made_from(seed)
  people = office.people.map(person => Person {
    ..person,
    records: person.records.filter(record => record.is_confirmed),
  })

  with_them = prospects(office)
  for at, without in prospects(Office { ..office, people }) {
    if without.1 != "out_of_reach" { expect with_them[at] == without }
  }
}
