import time
import ./credit { whole }
import ./helpers { example_rules, member_with, month }
import ./model

fn standing_of(born: Str, periods: [Str], now: Str = "2027-01") -> Standing {
  assess(member_with(born, periods), month(now), rules.parse(example_rules))
}

test "each month is added to its total once" {
  periods: [Str] = [
    "employment,1989-04,1991-03,confirmed",  // The first 12 months are before the age of 20.
    "self_paid,1991-01,1991-06,confirmed",
    "full_exemption,2009-03,2009-04,confirmed",
    "employment,2009-04,2009-06,unverified",
    "employment,2024-12,2024-12,unverified",
    "student_deferral,1995-01,1995-02,confirmed",
  ]
  expect standing_of("1970-04-02", periods).totals == Totals {
    confirmed: 29,
    amount: whole * 15 + whole / 3 + whole / 2,
    repairable: 25,
    lapsed: 441 - 17 - 25,
    compulsory_ahead: 39,
    voluntary_ahead: 120,
    unverified: 3,
    unverified_amount: whole * 3 + whole / 2,
    no_rule: 2,
    next_deadline: month("2027-01"),
  }

  // One of the three unverified months is a repairable gap too, so verifying adds only two.
  life =
    history.of(member_with("1970-04-02", periods), month("2027-01"), rules.parse(example_rules))
  expect reach.of(life.verdicts) == reach.Reach {
    confirmed: 29,
    by_paying_on: 29 + 39,
    by_back_paying: 29 + 39 + 25,
    by_paying_all: 29 + 39 + 25 + 120,
    by_verifying: 29 + 39 + 25 + 120 + 2,
  }
}

// This member has 3 compulsory months ahead, 25 gaps to pay for and 120 voluntary months, and an
// unverified year, half of which is among those gaps.
table Rung       | required: Int | outlook: Outlook {
  earned         | 12            | :qualified
  one_more       | 13            | :on_track
  all_ahead      | 15            | :on_track
  one_gap        | 16            | :needs_back_payment
  all_gaps       | 40            | :needs_back_payment
  one_voluntary  | 41            | :needs_voluntary
  all_voluntary  | 160           | :needs_voluntary
  one_unverified | 161           | :needs_verification
  all_unverified | 166           | :needs_verification
  too_many       | 167           | :out_of_reach
}

test "the outlook changes at the exact month" {
  rung = each(Rung.all)
  member = member_with("1967-04-02", [
    "employment,2000-01,2000-12,confirmed", "employment,2024-06,2025-05,unverified",
  ])
  office_rules = rules.parse(example_rules.replace(",120,", ",{rung.required},"))
  found = assess(member, month("2027-01"), office_rules)
  expect found.outlook == rung.outlook
  expect found.spare == 160 - rung.required
}

test "the requirement is the one in force at pension age, or now for someone older" {
  enough_for_either: [Str] = ["employment,1974-01,1998-12,confirmed"]
  expect standing_of("1952-07-31", enough_for_either, now: "2010-01").required == 300
  expect standing_of("1952-08-02", enough_for_either, now: "2010-01").required == 120
  expect standing_of("1952-08-02", [], now: "2010-01").required == 120
  expect standing_of("1940-01-02", [], now: "2017-07").required == 300
  expect standing_of("1940-01-02", [], now: "2017-08").required == 120
}

test "a member who can meet the first requirement isn't left to wait for a lower one" {
  found = standing_of("1946-01-10", ["employment,1974-01,1997-12,confirmed"], now: "2010-01")
  expect (found.outlook, found.required) == (:needs_voluntary, 300)
}

test "a member who can only meet a later, lower requirement isn't given up on" {
  nine_years: [Str] = ["self_paid,1990-01,1998-12,confirmed"]
  expect standing_of("1952-01-10", nine_years, now: "2017-07").outlook == :needs_voluntary
  expect standing_of("1952-01-10", nine_years, now: "2017-08").outlook == :needs_voluntary

  // This member turns 65 in the last month that requires 300.
  found = standing_of("1952-07-31", ["self_paid,1990-01,1995-12,confirmed"], now: "2010-01")
  expect (found.outlook, found.required) == (:needs_back_payment, 120)
}

// The member is 60, with 108 months, 25 gaps to pay for, and 54 compulsory months ahead.
fn standing_under(required_rows: Str) -> Standing {
  office_rules =
    rules.parse("{helpers.rules_header}compulsory,1961-04,,20,64,,,25\n{required_rows}")
  member = member_with("1966-07-10", ["self_paid,1990-01,1998-12,confirmed"])
  assess(member, month("2027-01"), office_rules)
}

test "a month that's earned after a requirement has risen doesn't count toward the old one" {
  // The 120th month is 2027-12, which isn't earned until it's over.
  late = standing_under("required,1961-04,2027-12,60,,,,120\nrequired,2028-01,,60,,,,180")
  expect (late.outlook, late.required) == (:needs_back_payment, 120)

  in_time = standing_under("required,1961-04,2028-01,60,,,,120\nrequired,2028-02,,60,,,,180")
  expect (in_time.outlook, in_time.required) == (:on_track, 120)
}

test "splitting a requirement into two rows changes nothing" {
  expect standing_under("required,1961-04,2027-03,60,,,,120\nrequired,2027-04,,60,,,,120")
    == standing_under("required,1961-04,,60,,,,120")
}

test "a member with no requirement isn't guessed at" {
  office_rules = rules.parse("{helpers.least_rules}required,1961-04,2026-12,65,,,,120")
  expect assess(member_with("1950-04-02", []), month("2027-01"), office_rules) fails NoRequirement {
    id: "1",
  }
}

type YearsOld = Int where 15 <= it <= 75
type Quarters = Int where 0 <= it <= 280
type Length = Int where 0 <= it <= 150
type Nudge = Int where -1 <= it <= 1

// A period starts some quarters after birth, or before today, so that some meet the open gaps.
data Drawn {
  kind: model.Kind,
  start: Quarters,
  is_recent: Bool,
  length: Length,
  is_confirmed: Bool,
}

fn Drawn.record(self, born: time.YearMonth, now: time.YearMonth) -> model.Record {
  from = if @is_recent { model.later(now, 3 - @start % 36) } else { model.later(born, @start * 3) }
  model.Record { kind: @kind, from, to: model.later(from, @length), is_confirmed: @is_confirmed }
}

test "a member's totals and outlook agree with the model" (
  age: YearsOld,
  birth_month: time.Month,
  birth_day: time.Day,
  days_on: u16,
  drawn: List<Drawn>,
  nudge: Nudge,
) {
  today = helpers.date("2018-01-01").plus_days(days_on % 4000) else panic("that's a date")
  born =
    time.YearMonth { year: today.year - age, month: birth_month }.first_day().with_day(birth_day)
  history_records = drawn.map(period => period.record(born.year_month(), today.year_month()))
  person = model.Person { id: "1", born, records: history_records }
  sums = model.expected(person, model.example_rules(), today)

  rows = history_records.map(record => {
    to = record.to else panic("a drawn period has an end")
    "{record.kind},{record.from},{to},{if record.is_confirmed { "confirmed" } else { "unverified" }}"
  })

  member = member_with("{born}", rows.map(row => row[..]))

  // The requirement is tried at each edge between two outlooks.
  for edge in [
    sums.confirmed,
    sums.if_paying_on,
    sums.if_back_paying,
    sums.if_volunteering,
    sums.if_all_verified,
  ] {
    required = max(edge + nudge, 0)
    office_rules = rules.parse(example_rules.replace(",120,", ",{required},"))
    found = assess(member, calendar.month_of(today), office_rules)
    totals = found.totals
    expect found.outlook.name == sums.outlook(required)
    expect found.spare == sums.if_volunteering - required
    expect (totals.confirmed, totals.unverified) == (sums.confirmed, sums.unverified)
    expect (totals.amount, totals.unverified_amount)
      == (sums.amount * whole / model.full_share, sums.unverified_amount * whole / model.full_share)
    expect (totals.repairable, totals.lapsed) == (sums.deadlines.size, sums.lapsed)
    expect totals.no_rule == sums.no_rule
    expect totals.next_deadline.map(last => calendar.last_day_text(last))
      == sums.deadlines.min().map(day => "{day}")
  }
}
