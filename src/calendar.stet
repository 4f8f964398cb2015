// Calendar months, and how old a member is in each.

import time

pub const last_month = 9999 * 12 + 11

// A month, counted from January of the year 0, so that ranges of months are ranges of numbers.
pub type Month = Int where 0 <= it <= last_month

pub fn month_of(date: time.Date) -> Month { date.year * 12 + date.month - 1 }

// Reads a month that's written as 2027-01.
pub fn parse_month(text: Str) -> Month? { month_of((try time.YearMonth.parse(text)).first_day()) }

// This takes any number of months, since a deadline can lie beyond `last_month`.
pub fn month_text(month: Int) -> Text {
  "{(month / 12).zero_pad(4)}-{(month % 12 + 1).zero_pad(2)}"
}

pub fn last_day_text(month: Int) -> Text {
  "{month_text(month)}-{time.days_in_month(month / 12, month % 12 + 1)}"
}

// Returns the month that ages are counted from. In Japanese law an age is reached on the day before
// the birthday, so someone who was born on the 1st reaches it in the month before.
pub fn age_start(born: time.Date) -> Int {
  if born.day == 1 { month_of(born) - 1 } else { month_of(born) }
}

// Returns the age that has been reached by the end of the month, which is negative before birth.
pub fn age_in(month: Month, born: time.Date) -> Int {
  claim if month < month_of(born) {
    result < 0
  } else {
    age_start(born) + result * 12 <= month < age_start(born) + (result + 1) * 12
  }

  if month < month_of(born) { -1 } else { (month - age_start(born)) / 12 }
}

// Japan is nine hours ahead of UTC all year.
pub fn date_in_japan(now: Moment) -> time.Date { time.date(now + 9h) }

// Counting in months agrees with counting birthdays: a month's age is the number of them that have
// come by the day after it ends.
pub proof fn age_counts_birthdays(born: time.Date, month: Month, day_after: time.Date) {
  require day_after.day == 1 and month_of(day_after) == month + 1
  require born < day_after

  spec has_had_birthday =
    born.month < day_after.month or (born.month == day_after.month and born.day <= day_after.day)
  claim age_in(month, born) == day_after.year - born.year - if has_had_birthday { 0 } else { 1 }
}
