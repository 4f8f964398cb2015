import ./credit { whole }
import ./helpers { example_rules, member_with, month }

const full = Credit { is_qualifying: true, share: whole }

// The member turns 20 in 1990-04, 60 in 2030-04 and 70 in 2040-04.
fn verdict_for(judged: Str, periods: [Str], now: Str = "2027-01") -> Verdict {
  judge(member_with("1970-04-02", periods), month(judged), month(now), rules.parse(example_rules))
}

test "overlapping records give the month its best share, once" {
  periods: [Str] = [
    "half_exemption,2010-01,2010-12,confirmed",
    "employment,2010-06,2010-06,confirmed",
    "full_exemption,2010-01,2010-12,confirmed",
    "employment,2010-06,2010-06,confirmed",
  ]
  expect verdict_for("2010-06", periods).earned.confirmed == full
  expect verdict_for("2010-07", periods).earned.confirmed.share == whole / 4 * 3
}

test "a period that spans a change of rule is judged month by month" {
  exempt: [Str] = ["full_exemption,2009-01,2009-12,confirmed"]
  expect verdict_for("2009-03", exempt).earned.confirmed.share == whole / 3
  expect verdict_for("2009-04", exempt).earned.confirmed.share == whole / 2

  employed: [Str] = ["employment,1989-04,,confirmed"]
  expect verdict_for("1990-03", employed).earned.confirmed == Credit { is_qualifying: true }
  expect verdict_for("1990-04", employed).earned.confirmed == full
}

test "a gap is repairable up to its deadline, and then lapses" {
  expect verdict_for("2024-12", []).payment == :repairable(month("2027-01"))
  expect verdict_for("2024-11", []).payment == :lapsed(month("2026-12"))
  expect verdict_for("2026-12", ["unpaid,2026-12,2026-12,confirmed"]).payment
    == :repairable(month("2029-01"))
}

test "a gap keeps the window of its own month" {
  office_rules = rules.parse(
    "{helpers.rules_header}compulsory,2000-01,2019-12,20,59,,,120\ncompulsory,2020-01,,20,59,,,25"
  )
  member = member_with("1970-04-02", [])
  expect judge(member, month("2019-12"), month("2027-01"), office_rules).payment
    == :repairable(month("2029-12"))
  expect judge(member, month("2020-01"), month("2027-01"), office_rules).payment
    == :lapsed(month("2022-02"))
}

test "a month outside the compulsory ages is no gap" {
  expect verdict_for("1990-03", [], now: "1990-06").payment == :not_due
  expect verdict_for("2030-04", [], now: "2030-06").payment == :not_due
  expect verdict_for("2030-03", [], now: "2030-06").payment == :repairable(month("2032-04"))
}

test "an unverified record earns nothing confirmed, and leaves the deadline in view" {
  expect verdict_for("2025-01", ["employment,2025-01,2025-01,unverified"])
    == Verdict { earned: Earned { if_verified: full }, payment: :repairable(month("2027-02")) }
}

test "a month that isn't over earns nothing yet" {
  employed: [Str] = ["employment,2020-01,9999-12,confirmed"]
  expect verdict_for("2027-01", employed)
    == Verdict { earned: Earned {}, payment: :compulsory_ahead(month("2029-02")) }
  expect verdict_for("2030-04", employed).payment == :voluntary_ahead
  expect verdict_for("2040-04", employed).payment == :not_due
}

test "a record that no rule covers earns nothing, and is flagged" {
  expect verdict_for("2000-03", ["student_deferral,1999-04,2001-03,confirmed"]).earned
    == Earned { lacks_rule: true }
}
