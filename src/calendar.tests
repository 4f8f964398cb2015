import ./helpers { date, month }

test "a month reads back as it's written" (any_month: Month) {
  expect parse_month(month_text(any_month)) == any_month
}

test "only YYYY-MM is a month" {
  expect parse_month(each("", "2027-13", "2027-00", "2027-1", "2027-01-07", "Jan-27")) is none
}

test "a month's last day follows leap years" {
  expect last_day_text(month("2027-02")) == "2027-02-28"
  expect last_day_text(month("2028-02")) == "2028-02-29"
  expect last_day_text(last_month + 2) == "10000-02-29"
}

test "an age is reached on the day before the birthday" {
  expect age_in(month("2020-03"), date("2000-04-01")) == 20
  expect age_in(month("2020-03"), date("2000-04-02")) == 19
  expect age_in(month("2020-04"), date("2000-04-30")) == 20
  expect age_in(month("2021-02"), date("2000-02-29")) == 21
  expect age_in(month("2000-03"), date("2000-04-02")) == -1
  expect age_in(month("2000-03"), date("2000-04-01")) == -1
}

test "a day in Japan ends at 15:00 UTC" {
  midnight = date("2027-01-31").start_of_day() + 15h
  expect date_in_japan(midnight - 1s) == date("2027-01-31")
  expect date_in_japan(midnight) == date("2027-02-01")
}
