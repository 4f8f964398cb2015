// Tests of the commands `plan` and `plans`.
import csv
import server/scenarios { CommandResult, write_file }
import ./harness { ask, keep_only, printed, small_office, with_office }
import ./helpers

test "a plan that can do without unverified periods does" with scenarios {
  with_office(small_office, () => {
    expect ask("plan 1") == printed("""
      from     to       months  step        pay_by      records
      2024-12  2024-12       1  back_pay    2027-01-31
      2025-02  2025-02       1  back_pay    2027-03-31
      2025-03  2025-03       1  back_pay    2027-04-30
      2027-01  2027-01       1  compulsory  2029-02-28
      2027-02  2027-02       1  compulsory  2029-03-31
      """)
  })
}

// Tanaka lacks five months, and has two compulsory ones ahead and gaps from 2024-12 on. Each of the
// unverified periods is `kind,from,to`.
fn keep_tanaka_with(unverified: [Str]) {
  var rows = unverified.map(period => "1,{period},unverified")
  rows.push("1,self_paid,1988-03,1997-09,confirmed")
  keep_only("1,Tanaka,1967-03-10", rows)
}

test "gaps that are being checked give way to the other gaps" with scenarios {
  with_office(small_office, () => {
    keep_tanaka_with(["self_paid,2024-12,2025-06"])
    expect ask("plan 1") == printed("""
      from     to       months  step        pay_by      records
      2025-07  2025-07       1  back_pay    2027-08-31
      2025-08  2025-08       1  back_pay    2027-09-30
      2025-09  2025-09       1  back_pay    2027-10-31
      2027-01  2027-01       1  compulsory  2029-02-28
      2027-02  2027-02       1  compulsory  2029-03-31
      """)
  })
}

test "gaps that are being checked give way to voluntary months" with scenarios {
  with_office(small_office, () => {
    keep_tanaka_with(["employment,2024-12,2026-11"])
    expect ask("plan 1") == printed("""
      from     to       months  step        pay_by      records
      2026-12  2026-12       1  back_pay    2029-01-31
      2027-01  2027-01       1  compulsory  2029-02-28
      2027-02  2027-02       1  compulsory  2029-03-31
      2027-03  2027-03       1  voluntary   2027-03-31
      2027-04  2027-04       1  voluntary   2027-04-30
      """)
  })
}

test "a gap is passed over only if its record would count toward eligibility" with scenarios {
  with_office(small_office, () => {
    table_text = """
      {small_office.rules}
      unpaid,1961-04,,,,neither,,
      abroad,1961-04,2025-02,20,59,eligibility,,
      abroad,2025-03,,20,59,amount,1/2,
      deferral,2005-04,2025-04,20,59,eligibility,,
      """
    write_file("rules.csv", table_text)
    keep_tanaka_with([
      "unpaid,2024-12,2024-12", "abroad,2025-01,2025-03", "deferral,2025-04,2025-05",
    ])
    rows = """
      from     to       months  step        pay_by      records
      2024-12  2024-12       1  back_pay    2027-01-31  unpaid?
      2025-03  2025-03       1  back_pay    2027-04-30  abroad?
      2025-05  2025-05       1  back_pay    2027-06-30  deferral?
      2027-01  2027-01       1  compulsory  2029-02-28
      2027-02  2027-02       1  compulsory  2029-03-31
      """
    expect ask("plan 1") == printed(rows, stderr: helpers.no_rule_warning(1))
  })
}

test "months ahead are taken even inside an unverified period" with scenarios {
  with_office(small_office, () => {
    keep_tanaka_with(["employment,2024-12,"])
    expect ask("plan 1") == printed("""
      from     to       months  step        pay_by      records
      2027-01  2027-01       1  compulsory  2029-02-28  employment?
      2027-02  2027-02       1  compulsory  2029-03-31  employment?
      2027-03  2027-03       1  voluntary   2027-03-31  employment?
      2027-04  2027-04       1  voluntary   2027-04-30  employment?
      2027-05  2027-05       1  voluntary   2027-05-31  employment?
      """)
  })
}

test "passing over gaps moves pay_by and claim_from, and not the outlook" with scenarios {
  with_office(small_office, () => {
    write_file(
      "rules.csv",
      small_office.rules.replace("required,1961-04,,65", "required,1961-04,,60"),
    )
    write_file(
      "members.csv",
      "member,name,born\n1,Tanaka,1967-03-10\n2,Ito,1967-03-10\n3,Kato,1967-03-10",
    )
    write_file(
      "periods.csv",
      """
        member,kind,from,to,status
        1,self_paid,1988-03,1997-09,confirmed
        1,self_paid,2024-12,2025-06,unverified
        2,self_paid,1988-03,1997-09,confirmed
        2,employment,2024-12,2026-11,unverified
        3,self_paid,1988-03,1997-09,confirmed
        """,
    )
    expect ask("plans") == printed("""
      rank  last_chance  member  name    outlook             lacking  verify  prepaid  to_pay  pay_by      claim_from
         1  2036-10-31   1       Tanaka  needs_back_payment        5       0        0       5  2027-08-31  2027-03
         2  2036-10-31   2       Ito     needs_back_payment        5       0        0       5  2027-03-31  2027-05
         3  2036-10-31   3       Kato    needs_back_payment        5       0        0       5  2027-01-31  2027-03
      """)
  })
}

test "a plan that needs verification uses it before any payment" with scenarios {
  with_office(small_office, () => {
    expect ask("plan 3") == printed("""
      from     to       months  step       pay_by      records
      1985-01  1989-10      58  verify                 employment?
      2027-01  2027-01       1  voluntary  2027-01-31
      2027-02  2027-02       1  voluntary  2027-02-28
      """)
  })
}

test "a plan relies on prepaid months, and not on a job with no end" with scenarios {
  with_office(small_office, () => {
    expect ask("plan 4") == printed("""
      from     to       months  step       pay_by      records
      2027-01  2027-03       3  prepaid                self_paid
      2027-04  2027-04       1  voluntary  2027-04-30
      2027-05  2027-05       1  voluntary  2027-05-31  employment
      2027-06  2027-06       1  voluntary  2027-06-30  employment
      """)
    expect csv.rows(ask("plan 4 --csv").stdout, ',')[2]
      == ["'2027-04", "'2027-04", "1", "voluntary", "2027-04-30", ""]
  })
}

test "months that read the same share a row only if they're consecutive" with scenarios {
  with_office(small_office, () => {
    keep_only("4,Kato,1964-11-03", [
      "4,employment,1990-01,1999-08,confirmed",
      "4,self_paid,2027-01,2027-02,confirmed",
      "4,self_paid,2027-04,2027-06,confirmed",
    ])
    expect ask("plan 4") == printed("""
      from     to       months  step     pay_by  records
      2027-01  2027-02       2  prepaid          self_paid
      2027-04  2027-05       2  prepaid          self_paid
      """)
  })
}

test "nothing is paid after the requirement has risen" with scenarios {
  with_office(small_office, () => {
    rising = "required,1961-04,2027-04,60,,,,120\nrequired,2027-05,,60,,,,300"
    write_file("rules.csv", small_office.rules.replace("required,1961-04,,65,,,,120", rising))
    keep_only("9,Abe,1967-03-10", ["9,self_paid,1988-03,1997-07,confirmed"])
    expect ask("plan 9") == printed("""
      from     to       months  step        pay_by      records
      2024-12  2024-12       1  back_pay    2027-01-31
      2025-01  2025-01       1  back_pay    2027-02-28
      2025-02  2025-02       1  back_pay    2027-03-31
      2025-03  2025-04       2  back_pay    2027-04-30
      2027-01  2027-02       2  compulsory  2027-04-30
      """)
    expect ask("plans") == printed("""
      rank  last_chance  member  name  outlook             lacking  verify  prepaid  to_pay  pay_by      claim_from
         1  2027-04-30   9       Abe   needs_back_payment        7       0        0       7  2027-01-31  2027-03
      """)
  })
}

test "a newer gap that lapses first is taken first" with scenarios {
  with_office(small_office, () => {
    shortened = "compulsory,1961-04,2026-09,20,59,,,25\ncompulsory,2026-10,,20,59,,,2"
    write_file(
      "rules.csv",
      small_office.rules
        .replace("compulsory,1961-04,,20,59,,,25", shortened)
        .replace("voluntary,1986-04,,", "voluntary,1986-04,2030-03,"),
    )
    keep_only("10,Ono,1967-01-10", [
      "10,self_paid,1990-01,1998-08,confirmed", "10,self_paid,2024-12,2025-12,confirmed",
    ])
    rows = """
      from     to       months  step      pay_by      records
      2026-01  2026-01       1  back_pay  2028-02-29
      2026-11  2026-11       1  back_pay  2027-01-31
      2026-12  2026-12       1  back_pay  2027-02-28
      """
    expect ask("plan 10") == printed(rows, stderr: helpers.voluntary_warning("2030-04"))
  })
}

test "a member with no plan gets the header, and their outlook is named" with scenarios {
  (id, outlook) = each(("6", "qualified"), ("7", "out_of_reach"))
  with_office(small_office, () => {
    expect ask("plan {id}") == printed(
      "from  to  months  step  pay_by  records",
      stderr: "Member \"{id}\" is {outlook}, and so has no plan.\n",
    )
  })
}

test "an unknown member exits with 2" with scenarios {
  with_office(small_office, () => {
    expect ask("plan 9") == CommandResult { exit_code: 2, stderr: "there is no member \"9\"\n" }
  })
}

test "07 is not member 7" with scenarios {
  with_office(small_office, () => {
    keep_only("7,Abe,1968-03-10", [])
    expect ask("plan 07") == CommandResult { exit_code: 2, stderr: "there is no member \"07\"\n" }
  })
}

test "a table with no requirement gives no plans" with scenarios {
  with_office(small_office, () => {
    ended = small_office.rules.replace("required,1961-04,,", "required,1961-04,2026-12,")
    write_file("rules.csv", ended)
    keep_only("1,Abe,1968-03-10", [])
    expect ask("plans") == CommandResult {
      exit_code: 1,
      stderr: "the rule table has no required rule for member \"1\", now or later\n",
    }
  })
}

test "plans ranks everyone who has a plan by their last chance" with scenarios {
  with_office(small_office, () => {
    expect ask("plans") == printed("""
      rank  last_chance  member  name      outlook             lacking  verify  prepaid  to_pay  pay_by      claim_from
         1  2027-01-31   2       Ito       needs_voluntary           7       0        0       7  2027-01-31  2027-08
         2  2028-07-31   3       Watanabe  needs_verification       60      58        0       2  2027-01-31  2027-03
         3  2034-08-31   4       Kato      needs_voluntary           6       0        3       3  2027-04-30  2029-11
         4  2036-10-31   1       Tanaka    needs_back_payment        5       0        0       5  2027-01-31  2032-03
         5  2038-04-30   5       Suzuki    on_track                120       0        0     120  2029-02-28  2042-04
         6               8       Mori      needs_verification       60      60        0       0              2027-01
      """)
    expect csv.rows(ask("plans --csv").stdout, ',')[1].join(",")
      == "1,2027-01-31,2,Ito,needs_voluntary,7,0,0,7,2027-01-31,'2027-08"
  })
}

test "a tie goes to the one with more to pay, and then to the id" with scenarios {
  with_office(small_office, () => {
    write_file("members.csv", "member,name,born\n7,A,1957-08-10\n10,B,1957-08-10\n9,C,1957-09-10")
    write_file(
      "periods.csv",
      """
        member,kind,from,to,status
        7,employment,1990-01,1999-05,confirmed
        10,employment,1990-01,1999-05,confirmed
        9,employment,1990-01,1999-04,confirmed
        """,
    )
    expect csv.rows(ask("plans --csv").stdout, ',')[1..].map(row => "{row[1]} {row[2]}")
      == ["2027-01-31 9", "2027-01-31 10", "2027-01-31 7"]
  })
}

test "no date is past the end of the calendar" with scenarios {
  with_office(small_office, () => {
    write_file(
      "rules.csv",
      "{helpers.rules_header}required,1961-04,,,,,,1\ncompulsory,1961-04,,0,99,,,119999",
    )
    keep_only("1,Ann,9999-11-02", [])
    answer = ask("plans --csv", on: "9999-11-30")
    expect csv.rows(answer.stdout, ',')[1].join(",")
      == "1,9999-12-31,1,Ann,on_track,1,0,0,1,9999-12-31,'9999-12"
  })
}

// The requirement is about to fall. Abe and Ito can just reach 120 by paying, and Kato can't.
test "an unverified period doesn't hide a last chance" with scenarios {
  with_office(small_office, () => {
    falling = "required,1961-04,2017-07,65,,,,300\nrequired,2017-08,,65,,,,120"
    write_file("rules.csv", small_office.rules.replace("required,1961-04,,65,,,,120", falling))
    keep_only("1,Abe,1950-06-10\n2,Ito,1950-06-10\n3,Kato,1950-06-10", [
      "1,self_paid,1980-01,1986-07,confirmed",
      "2,self_paid,1980-01,1986-07,confirmed",
      "2,employment,1990-01,2009-12,unverified",
      "3,self_paid,1980-01,1986-06,confirmed",
      "3,employment,1990-01,2009-12,unverified",
    ])
    expect ask("plans", on: "2017-01-07") == printed("""
      rank  last_chance  member  name  outlook             lacking  verify  prepaid  to_pay  pay_by      claim_from
         1  2017-01-31   1       Abe   needs_voluntary          41       0        0      41  2017-01-31  2020-06
         2  2017-01-31   2       Ito   needs_voluntary          41       0        0      41  2017-01-31  2020-06
         3               3       Kato  needs_verification      222     222        0       0              2017-01
      """)
  })
}

test "a period may be prepaid for 120 months ahead, and 9999-12 is no end" with scenarios {
  with_office(small_office, () => {
    keep_only("1,Abe,1990-06-10\n2,Ito,1990-06-10", [
      "1,employment,2026-04,2037-01,confirmed", "2,employment,2026-04,9999-12,confirmed",
    ])
    expect ask("plans") == printed("""
      rank  last_chance  member  name  outlook   lacking  verify  prepaid  to_pay  pay_by      claim_from
         1  2051-11-30   2       Ito   on_track      111       0        0     111  2029-02-28  2055-06
         2               1       Abe   on_track      111       0      111       0              2055-06
      """)
  })
}
