import time
import ./calendar { Month }

pub fn month(text: Str) -> Month {
  calendar.parse_month(text) else panic("a test's month is well formed")
}

pub fn date(text: Str) -> time.Date {
  time.Date.parse(text) else panic("a test's date is well formed")
}
