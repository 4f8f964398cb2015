// A slow, plain version of README.md and NOTES.md, for any rule table, which shares no code with
// the program. It reckons ages and deadlines in days, where the program counts months.

import time

pub type Kind = employment | self_paid | dependent | full_exemption | student_deferral | unpaid

// Shares and amounts are in 24ths of a month, which hold both thirds and eighths.
pub const full_share = 24

pub data Worth { qualifies: Bool, share: Int }

pub type Says = required(months: Int) | compulsory(window: Int) | voluntary | earns(Kind, Worth)

pub data Rule {
  says: Says,
  from: time.YearMonth,
  to: time.YearMonth?,
  min_age: Int?,
  max_age: Int?,
}

pub data Record { kind: Kind, from: time.YearMonth, to: time.YearMonth?, is_confirmed: Bool }

pub data Person { id: Text, born: time.Date, records: List<Record> }

// What is true of one month of one life. Only a gap has a `deadline`, which may have passed.
pub data Facts {
  month: time.YearMonth,
  sure: Worth,
  hoped: Worth,
  lacks_rule: Bool,
  deadline: time.Date?,
  must_pay: Bool,
  may_pay: Bool,
  compulsory_until: time.Date?,
  is_covered_to_an_end: Bool,
}

pub data Expected {
  confirmed: Int = 0,
  amount: Int = 0,
  unverified: Int = 0,
  unverified_amount: Int = 0,
  lapsed: Int = 0,
  no_rule: Int = 0,
  deadlines: List<time.Date> = [],
  if_paying_on: Int = 0,
  if_back_paying: Int = 0,
  if_volunteering: Int = 0,
  if_all_verified: Int = 0,
}

pub fn Expected.outlook(self, required: Int) -> Str {
  if @if_all_verified < required { return "out_of_reach" }
  if @if_volunteering < required { return "needs_verification" }
  if @if_back_paying < required { return "needs_voluntary" }
  if @if_paying_on < required { return "needs_back_payment" }
  if @confirmed < required { "on_track" } else { "qualified" }
}

pub fn later(month: time.YearMonth, count: Int) -> time.YearMonth {
  month.plus_months(count) else panic("the tests stay far from the year 9999")
}

// A birthday on the 1st of the next month is reached on this month's last day.
fn age_at_end(month: time.YearMonth, born: time.Date) -> Int {
  next = later(month, 1).first_day()
  next.year - born.year - if (next.month, next.day) < (born.month, born.day) { 1 } else { 0 }
}

fn said_of(month: time.YearMonth, born: time.Date, rules: [Rule]) -> List<Says> {
  age = age_at_end(month, born)
  rules
    .filter(rule => rule.from <= month <= (rule.to else month))
    .filter(rule => (rule.min_age else age) <= age <= (rule.max_age else age))
    .map(rule => rule.says)
}

// The months from birth until today, and every date and age that the table names, are past.
fn lifetime(born: time.Date, rules: [Rule], today: time.Date) -> List<time.YearMonth> {
  var last = today.year_month()
  for rule in rules {
    outgrown = later(born.year_month(), 12 * ((rule.max_age else rule.min_age else 0) + 1))
    for month in [later(rule.to else rule.from, 1), outgrown] {
      if month > last { last = month }
    }
  }

  born.year_month().through(last)
}

// Returns the first month, from `start` on, that has none of these rows at any age.
fn first_without(rules: [Rule], start: time.YearMonth) -> time.YearMonth? {
  var month = start
  loop {
    current = rules.filter(rule => rule.from <= month <= (rule.to else month))
    if current.is_empty() { return month }
    if current.any(rule => rule.to is none) { return none }
    month = later(month, 1)
  }
}

pub type Compulsion = unbroken | absent | leaves_out(time.YearMonth)

pub fn compulsion(rules: [Rule]) -> Compulsion {
  compulsory = rules.filter(rule => rule.says is :compulsory(_))
  start = compulsory.map(rule => rule.from).min() else return :absent
  if first_without(compulsory, start) is some(month) { :leaves_out(month) } else { :unbroken }
}

pub fn first_without_voluntary(rules: [Rule], today: time.Date) -> time.YearMonth? {
  first_without(rules.filter(rule => rule.says is :voluntary), today.year_month())
}

// A month that isn't over, in which a person could claim if they had that many months.
pub data Chance { month: time.YearMonth, required: Int }

pub fn chances(born: time.Date, rules: [Rule], today: time.Date) -> List<Chance> {
  var found = List<Chance>()
  for month in lifetime(born, rules, today) {
    for says in said_of(month, born, rules) {
      if says is :required(required) and today <= month.last_day() {
        found.push(Chance { month, required })
      }
    }
  }

  found
}

// What a person is held to, and the sums of the months that come in time for it.
pub data Goal { required: Int, sums: Expected }

// Tries claiming in each month in turn. Returns none if the person could never claim.
pub fn goal_of(person: Person, rules: [Rule], today: time.Date) -> Goal? {
  life = life_of(person, rules, today)
  goals = chances(person.born, rules, today).map(chance => Goal {
    required: chance.required,
    sums: added_up(life.filter(facts => facts.month < chance.month), today),
  })

  met = goals.filter(goal => goal.sums.if_all_verified >= goal.required).map(goal => goal.required)
  met_unaided =
    goals.filter(goal => goal.sums.if_volunteering >= goal.required).map(goal => goal.required)
  wanted = if met_unaided.is_empty() { met } else { met_unaided }
  first = try (goals.first_where(goal => wanted.has(goal.required)) else goals.first())
  try goals.last_where(goal => goal.required == first.required)
}

fn worth_of(record: Record, said: [Says]) -> Worth? {
  for says in said {
    if says is :earns(kind, worth) and kind == record.kind { return worth }
  }

  none
}

fn best_of(records: [Record], said: [Says]) -> Worth {
  worths = records.filter_map(record => worth_of(record, said))
  Worth {
    qualifies: worths.any(worth => worth.qualifies),
    share: worths.map(worth => worth.share).max() else 0,
  }
}

pub fn life_of(person: Person, rules: [Rule], today: time.Date) -> List<Facts> {
  lifetime(person.born, rules, today).map(month => {
    said = said_of(month, person.born, rules)
    is_over = month.last_day() < today
    covering =
      person.records.filter(record => is_over and record.from <= month <= (record.to else month))
    sure = best_of(covering.filter(record => record.is_confirmed), said)
    with_an_end =
      person.records.filter(record => record.to is some(to) and record.from <= month <= to)
    due = said
      .filter_map(says => if says is :compulsory(window) {
        later(month, window).last_day()
      } else {
        none
      })
      .first()
    must_pay = not is_over and due is not none
    may_pay = not is_over and said.has(:voluntary)
    needing_rules = if must_pay or may_pay { with_an_end } else { covering }
    Facts {
      month,
      sure,
      hoped: best_of(covering, said),
      lacks_rule: needing_rules.any(record => worth_of(record, said) is none),
      deadline: if is_over and not sure.qualifies { due } else { none },
      must_pay,
      may_pay,
      compulsory_until: due,
      is_covered_to_an_end: best_of(
        with_an_end.filter(record => record.is_confirmed),
        said,
      ).qualifies,
    }
  })
}

pub fn expected(person: Person, rules: [Rule], today: time.Date) -> Expected {
  added_up(life_of(person, rules, today), today)
}

fn added_up(life: [Facts], today: time.Date) -> Expected {
  var sums = Expected {}
  for facts in life {
    if facts.deadline is some(deadline) {
      if today <= deadline { sums.deadlines.push(deadline) } else { sums.lapsed += 1 }
    }

    paying_on = facts.sure.qualifies or facts.must_pay
    back_paying = paying_on or (facts.deadline is some(deadline) and today <= deadline)
    volunteering = back_paying or facts.may_pay
    sums.confirmed += Int(facts.sure.qualifies)
    sums.amount += facts.sure.share
    sums.unverified += Int(facts.hoped.qualifies and not facts.sure.qualifies)
    sums.unverified_amount += facts.hoped.share - facts.sure.share
    sums.no_rule += Int(facts.lacks_rule)
    sums.if_paying_on += Int(paying_on)
    sums.if_back_paying += Int(back_paying)
    sums.if_volunteering += Int(volunteering)
    sums.if_all_verified += Int(volunteering or facts.hoped.qualifies)
  }

  sums
}

// A month that a plan could take.
pub data Choice { month: time.YearMonth, step: Text, pay_by: time.Date? }

// The months are in the order that they're used up in, and the plan takes the first `lacking`.
// `claims` are the chances to claim with the person's requirement.
pub data Plan { choices: List<Choice>, lacking: Int, claims: List<Chance> }

pub fn Plan.taken(self) -> List<Choice> { @choices[..@lacking].sorted_by(choice => choice.month) }

pub fn Plan.taken_in(self, steps: [Str]) -> Int { @taken().count(choice => steps.has(choice.step)) }

pub fn Plan.to_pay(self) -> Int { @taken_in(["compulsory", "back_pay", "voluntary"]) }

pub fn Plan.claim_from(self) -> time.YearMonth? {
  taken = @taken()
  @claims.first_where(chance => taken.all(choice => choice.month < chance.month))?.month
}

// Puts off starting to pay, a day at a time, for as long as that would still give enough months.
pub fn Plan.last_chance(self, today: time.Date) -> time.Date? {
  if @to_pay() == 0 { return none }

  unpaid_for = @taken_in(["verify", "prepaid"])
  var start = today, last: time.Date? = none
  while unpaid_for + @choices.count(choice => choice.pay_by is some(day) and start <= day)
      >= @lacking {
    last = start
    start = start.plus_days(1) else panic("the tests stay far from the year 9999")
  }

  last
}

pub fn plan_of(person: Person, goal: Goal, rules: [Rule], today: time.Date) -> Plan? {
  outlook = goal.sums.outlook(goal.required)
  if outlook is "qualified" | "out_of_reach" { return none }

  // A lifetime ends before a requirement with no end does, and so may some deadlines.
  claims = chances(person.born, rules, today).filter(chance => chance.required == goal.required)
  last_claim = (claims.last() else panic("a goal is one of the chances")).month
  is_endless = said_of(later(last_claim, 1), person.born, rules).has(:required(goal.required))
  life = life_of(person, rules, today).filter(facts => facts.month < last_claim)

  gaps = life.filter(facts => facts.deadline is some(deadline) and today <= deadline)
  unverified = life.filter(facts => {
    outlook == "needs_verification" and facts.hoped.qualifies and not facts.sure.qualifies
  })

  ahead = life.filter(facts => facts.must_pay or facts.may_pay)
  unpaid = ahead.filter(facts => not facts.is_covered_to_an_end)
  steps: List<(Text, List<Facts>)> = [
    ("verify", unverified.filter(facts => not gaps.has(facts))),
    ("prepaid", ahead.filter(facts => facts.is_covered_to_an_end)),
    ("compulsory", unpaid.filter(facts => facts.must_pay)),
    ("back_pay", gaps.filter(facts => not facts.hoped.qualifies).sorted_by(facts => cutoff(facts))),
    ("voluntary", unpaid.filter(facts => facts.may_pay)),
    // These are passed over, unless the plan would be short.
    ("back_pay", gaps.filter(facts => facts.hoped.qualifies).sorted_by(facts => cutoff(facts))),
  ]

  var choices = List<Choice>()
  for (step, months) in steps {
    for facts in months {
      var pay_by: time.Date? = cutoff(facts)
      if not is_endless and cutoff(facts) > last_claim.last_day() { pay_by = last_claim.last_day() }
      if step is "verify" | "prepaid" { pay_by = none }
      choices.push(Choice { month: facts.month, step, pay_by })
    }
  }

  Plan { choices, lacking: goal.required - goal.sums.confirmed, claims }
}

fn cutoff(facts: Facts) -> time.Date { facts.compulsory_until else facts.month.last_day() }

fn row(says: Says, from: Str, to: Str, min_age: Int?, max_age: Int?) -> Rule {
  first = time.YearMonth.parse(from) else panic("that's a month")
  Rule { says, from: first, to: time.YearMonth.parse(to), min_age, max_age }
}

// The rows of example/rules.csv for payments, and for the kinds above.
pub fn example_rules() -> List<Rule> {
  full = Worth { qualifies: true, share: full_share }
  no_share = Worth { ..full, share: 0 }
  [
    row(:compulsory(25), "1961-04", "", 20, 59),
    row(:voluntary, "1986-04", "", 60, 64),
    row(:voluntary, "1995-04", "", 65, 69),
    row(:earns(:employment, no_share), "1961-04", "", none, 19),
    row(:earns(:employment, full), "1961-04", "", 20, 59),
    row(:earns(:employment, no_share), "1961-04", "", 60, 69),
    row(:earns(:self_paid, full), "1961-04", "", 20, 69),
    row(:earns(:dependent, no_share), "1961-04", "1986-03", 20, 59),
    row(:earns(:dependent, full), "1986-04", "", 20, 59),
    row(:earns(:full_exemption, Worth { ..full, share: 8 }), "1961-04", "2009-03", 20, 59),
    row(:earns(:full_exemption, Worth { ..full, share: 12 }), "2009-04", "", 20, 59),
    row(:earns(:student_deferral, no_share), "2000-04", "", 20, 59),
    row(:earns(:unpaid, Worth { qualifies: false, share: 0 }), "1961-04", "", none, none),
  ]
}
