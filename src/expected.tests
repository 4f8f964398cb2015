// What the model expects of a whole made-up office.
import csv
import time
import ./helpers
import ./model { Expected, Person }
import ./offices { Office, cell }

// What the model says of one member.
pub data Case { person: Person, goal: model.Goal, sums: Expected }

pub fn Case.outlook(self) -> Str { @goal.sums.outlook(@goal.required) }
pub fn Case.spare(self) -> Int { @goal.sums.if_volunteering - @goal.required }

pub fn Case.plan(self, office: Office) -> model.Plan? {
  model.plan_of(@person, @goal, office.rules, office.today)
}

// Returns none if some member will never have a requirement.
pub fn cases_of(office: Office) -> List<Case>? {
  var cases = List<Case>()
  for person in office.people {
    goal = try model.goal_of(person, office.rules, office.today)
    cases.push(Case { person, goal, sums: model.expected(person, office.rules, office.today) })
  }

  cases
}

// What the model says of one row of the contact list.
pub data Listed { case: Case, deadline: time.Date? }

// Sorts are stable, so the last one decides first.
pub fn to_contact(office: Office, cases: [Case]) -> List<Listed> {
  cases
    .filter(case => case.outlook().starts_with("needs_"))
    .map(case => {
      var dates = case.sums.deadlines
      if case.plan(office)?.last_chance(office.today) is some(day) { dates.push(day) }
      Listed { case, deadline: dates.min() }
    })
    .sorted_by(listed => listed.case.person.id)
    .sorted_by(listed => listed.case.spare())
    .sorted_by(listed => cell(listed.deadline))
    .sorted_by(listed => listed.deadline is none)
}

pub const outlooks: [Str] = [
  "qualified", "on_track", "needs_back_payment", "needs_voluntary", "needs_verification",
  "out_of_reach",
]

// Returns what every command should say of the office's slips, which is empty if it has none.
pub fn refusal(office: Office) -> Text {
  match model.compulsion(office.rules) {
    :absent => "rules.csv: the table has no compulsory row\n"
    :leaves_out(month) => "rules.csv: {helpers.compulsory_break("{month}")}\n"
    :unbroken => if unborn_rows(office).is_empty() {
      far_off_rows(office)
    } else {
      unborn_rows(office)
    }
  }
}

fn unborn_rows(office: Office) -> Text {
  var messages = ""
  for at, person in office.people {
    if person.born <= office.today { continue }
    message = helpers.unborn("{person.born}", on: "{office.today}")
    messages.add("members.csv: line {at + 2}: {message}\n")
  }

  messages
}

fn far_off_rows(office: Office) -> Text {
  latest = time.YearMonth { year: office.today.year + 10, month: office.today.month }
  var messages = ""
  for at, row in csv.rows(office.files().periods, ',') {
    if time.YearMonth.parse(row[2]) is some(to) and to > latest {
      messages.add("periods.csv: line {at + 1}: {helpers.far_off("{to}", latest: "{latest}")}\n")
    }
  }

  messages
}
