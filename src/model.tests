// A slow, plain version of the example table, which shares no code with the program. It reckons
// ages and deadlines in days, where the program counts months.

import time

pub type Kind = employment | self_paid | dependent | full_exemption | student_deferral | unpaid

pub data Record { kind: Kind, from: time.YearMonth, to: time.YearMonth, is_confirmed: Bool }

// The amounts are in sixths of a month.
pub data Expected {
  confirmed: Int = 0,
  amount: Int = 0,
  unverified: Int = 0,
  unverified_amount: Int = 0,
  lapsed: Int = 0,
  deadlines: List<time.Date> = [],
  if_paying_on: Int = 0,
  if_back_paying: Int = 0,
  if_volunteering: Int = 0,
  if_all_verified: Int = 0,
}

pub fn Expected.outlook(self, required: Int) -> Str {
  if @if_all_verified < required { return "out_of_reach" }
  if @if_volunteering < required { return "needs_verification" }
  if @if_back_paying < required { return "needs_voluntary" }
  if @if_paying_on < required { return "needs_back_payment" }
  if @confirmed < required { "on_track" } else { "qualified" }
}

pub fn later(month: time.YearMonth, count: Int) -> time.YearMonth {
  month.plus_months(count) else panic("the tests stay far from the year 9999")
}

// A birthday on the 1st of the next month is reached on this month's last day.
fn age_at_end(month: time.YearMonth, born: time.Date) -> Int {
  next = later(month, 1).first_day()
  next.year - born.year - if (next.month, next.day) < (born.month, born.day) { 1 } else { 0 }
}

// Returns the month's share, or none if it doesn't count toward eligibility.
fn sixths(kind: Kind, month: time.YearMonth, age: Int) -> Int? {
  when = month.year * 100 + month.month
  if when < 1961_04 or age >= 70 { return none }
  if kind is :employment {
    return if 20 <= age < 60 { 6 } else { 0 }
  }

  if age < 20 or (age >= 60 and kind is not :self_paid) { return none }

  match kind {
    :employment | :self_paid => 6
    :dependent => if when >= 1986_04 { 6 } else { 0 }
    :full_exemption => if when >= 2009_04 { 3 } else { 2 }
    :student_deferral => if when >= 2000_04 { 0 } else { none }
    :unpaid => none
  }
}

pub fn expected(born: time.Date, records: [Record], today: time.Date) -> Expected {
  var sums = Expected {}
  for month in born.year_month().through(later(born.year_month(), 71 * 12)) {
    age = age_at_end(month, born)
    is_over = month.last_day() < today
    covering = records.filter(record => is_over and record.from <= month <= record.to)
    hoped = covering.filter_map(record => sixths(record.kind, month, age)).max()
    sure = covering
      .filter(record => record.is_confirmed)
      .filter_map(record => sixths(record.kind, month, age))
      .max()

    when = month.year * 100 + month.month
    is_owed = sure is none and 20 <= age < 60 and when >= 1961_04
    is_optional = (60 <= age < 65 and when >= 1986_04) or (65 <= age < 70 and when >= 1995_04)
    deadline = later(month, 25).last_day()
    if is_owed and is_over {
      if today <= deadline { sums.deadlines.push(deadline) } else { sums.lapsed += 1 }
    }

    paying_on = sure is not none or (is_owed and not is_over)
    back_paying = paying_on or (is_owed and today <= deadline)
    volunteering = back_paying or (is_optional and not is_over)
    sums.confirmed += Int(sure is not none)
    sums.amount += sure else 0
    sums.unverified += Int(sure is none and hoped is not none)
    sums.unverified_amount += (hoped else 0) - (sure else 0)
    sums.if_paying_on += Int(paying_on)
    sums.if_back_paying += Int(back_paying)
    sums.if_volunteering += Int(volunteering)
    sums.if_all_verified += Int(volunteering or hoped is not none)
  }

  sums
}
