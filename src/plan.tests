import ./helpers { example_rules, member_with, month }

fn plan_for(born: Str, periods: [Str], table_text: Str = example_rules) -> Plan? {
  office_rules = rules.parse(table_text)
  member = member_with(born, periods)
  now = month("2027-01")
  of(member, standing.assess(member, now, office_rules), now, office_rules)
}

// Each month of the plan, as its step and then its `pay_by`, if it has one.
fn entries_for(born: Str, periods: [Str], table_text: Str = example_rules) -> List<Text> {
  found = plan_for(born, periods, table_text) else panic("this member has a plan")
  found.entries.map(entry => {
    pay_by = entry.pay_by.map(last => " {calendar.month_text(last)}") else ""
    "{calendar.month_text(entry.month)} {entry.step}{pay_by}"
  })
}

test "the qualified and those out of reach have no plan" {
  expect plan_for("1960-04-20", ["employment,1990-01,1999-12,confirmed"]) is none
  expect plan_for("1958-02-25", ["self_paid,1990-01,1992-12,confirmed"]) is none
}

// This member has two compulsory months ahead, two gaps to pay for and a prepaid voluntary month.
test "each step is used up before the next" {
  periods: [Str] = [
    "self_paid,2024-12,2026-10,confirmed",
    "self_paid,2027-04,2027-04,confirmed",
    "employment,2001-01,2001-12,unverified",
  ]
  in_turn: List<Text> = [
    "2027-04 prepaid",
    "2027-01 compulsory 2029-02",
    "2027-02 compulsory 2029-03",
    "2026-11 back_pay 2028-12",
    "2026-12 back_pay 2029-01",
    "2027-03 voluntary 2027-03",
    "2027-05 voluntary 2027-05",
  ]
  lacking = each(1..=7)
  expect entries_for("1967-03-10", periods, example_rules.replace(",120,", ",{23 + lacking},"))
    == in_turn[..lacking].sorted()
}

test "a month is prepaid only by a confirmed period with an end, that counts" {
  (period, entry) = each(
    ("self_paid,2027-01,2027-01,confirmed", "2027-01 prepaid"),
    ("student_deferral,2026-12,9999-11,confirmed", "2027-01 prepaid"),
    ("self_paid,2027-01,2027-01,unverified", "2027-01 compulsory 2029-02"),
    ("self_paid,2027-01,,confirmed", "2027-01 compulsory 2029-02"),
    ("self_paid,2027-01,9999-12,confirmed", "2027-01 compulsory 2029-02"),
    ("unpaid,2027-01,2027-01,confirmed", "2027-01 compulsory 2029-02"),
  )
  expect entries_for("1997-06-02", [period])[0] == entry
}

test "an unverified month that can still be paid is a payment, with its deadline" {
  // This member has no months ahead, since they turned 60 in 2025-02 and nothing is voluntary.
  table_text = "{helpers.least_rules}required,1961-04,,65,,,,3"
  expect entries_for("1965-02-10", ["self_paid,2024-11,2024-12,unverified"], table_text)
    == ["2024-11 verify", "2024-12 back_pay 2027-01", "2025-01 back_pay 2027-02"]
}

// This member's only voluntary month is 2027-03, and their gaps are 2026-09 to 2026-12.
test "a plan that would be short takes just enough of the gaps that are being checked" {
  periods: [Str] = ["self_paid,2024-12,2026-08,confirmed", "self_paid,2026-09,2026-11,unverified"]
  in_turn: List<Text> = [
    "2027-01 compulsory 2029-02",
    "2027-02 compulsory 2029-03",
    "2026-12 back_pay 2029-01",
    "2027-03 voluntary 2027-03",
    "2026-09 back_pay 2028-10",
    "2026-10 back_pay 2028-11",
    "2026-11 back_pay 2028-12",
  ]
  lacking = each(1..=7)
  table_text = """
    {helpers.least_rules}required,1961-04,,65,,,,{21 + lacking}
    voluntary,1986-04,2027-03,60,69,,,
    """
  expect entries_for("1967-03-10", periods, table_text) == in_turn[..lacking].sorted()
}

test "a gap is passed over by the rule for the member's age in that month" {
  // This member turned 60 in 2026-12, and `dependent` has no rule from that age on.
  table_text =
    "{helpers.rules_header}required,1961-04,2027-01,60,,,,1\ncompulsory,1961-04,,20,60,,,25"
  expect entries_for("1966-12-10", ["dependent,2024-12,2026-12,unverified"], table_text)
    == ["2026-12 back_pay 2027-01"]
}

test "a gap that's passed over is still a chance to pay" {
  // This member has no months ahead, and their gaps are 2024-12 and 2025-01.
  table_text = "{helpers.least_rules}required,1961-04,,65,,,,1"
  periods: [Str] = ["self_paid,2025-01,2025-01,unverified"]
  expect entries_for("1965-02-10", periods, table_text) == ["2024-12 back_pay 2027-01"]
  expect plan_for("1965-02-10", periods, table_text)?.last_chance == month("2027-02")
}

test "gaps are taken by their own deadlines, even when their pay_by is the same" {
  table_text = """
    {helpers.rules_header}required,1961-04,2027-01,60,,,,1
    compulsory,2026-01,2026-11,20,59,,,25
    compulsory,2026-12,,20,59,,,2
    """
  expect entries_for("1967-01-10", [], table_text) == ["2026-12 back_pay 2027-01"]
}

// This member's last voluntary month is 2027-07.
test "each month more that's lacking brings the last chance forward" {
  (last_paid, last_chance) =
    each(("1999-11", "2027-07"), ("1999-10", "2027-06"), ("1999-05", "2027-01"))
  expect plan_for("1957-08-10", ["employment,1990-01,{last_paid},confirmed"])?.last_chance
    == month(last_chance)
}

test "a prepaid month is no chance to pay" {
  periods: [Str] = ["employment,1990-01,1999-09,confirmed", "self_paid,2027-06,2027-07,confirmed"]
  found = plan_for("1957-08-10", periods)
  expect (found?.last_chance, found?.claim_from) == (month("2027-05"), month("2027-08"))
}

test "a plan with nothing to pay has no last chance" {
  expect plan_for("1958-02-25", ["employment,1990-01,1999-12,unverified"])
      is some(Plan { last_chance: none, claim_from, .. })
    and claim_from == month("2027-01")
}

test "a claim waits until its requirement is in force again" {
  table_text = """
    {helpers.least_rules}required,1961-04,2027-02,50,,,,2
    required,2027-03,2027-12,50,,,,1
    required,2028-01,,50,,,,2
    """
  expect plan_for("1970-04-02", [], table_text)?.claim_from == month("2028-01")
}
