// Tests of the warnings about rules that the table lacks, and of the column `no_rule`.
import csv
import server/scenarios { CommandResult, write_file }
import ./harness { ask, example, keep_only, printed, small_office, with_office }
import ./helpers

test "report warns of months that no rule covers" with scenarios {
  with_office(example, () => {
    write_file(
      "periods.csv",
      "member,kind,from,to,status\n1007,self_paid,1978-01,1978-02,confirmed",
    )
    expect ask("report").stdout
      .contains("Warning: members with recorded months that no rule covers: 1\n")
  })
}

test "contacts warns when a missing rule may have left someone off the list" with scenarios {
  with_office(example, () => {
    write_file("rules.csv", example.rules.replace("self_paid,1961-04", "self_paid,1985-01"))
    answer = ask("contacts")
    expect answer.exit_code == 0 and not answer.stdout.contains("1006")
    expect answer.stderr == helpers.no_rule_warning(1)
  })
}

fn end_self_paid_rule() {
  write_file(
    "rules.csv",
    small_office.rules.replace("self_paid,1961-04,,", "self_paid,1961-04,2027-03,"),
  )
}

test "a prepaid member who's billed for want of a rule is warned of" with scenarios {
  with_office(small_office, () => {
    end_self_paid_rule()
    keep_only("1,Kato,1964-11-03", [
      "1,employment,1985-04,1994-03,confirmed", "1,self_paid,2027-01,2027-12,confirmed",
    ])
    warning = helpers.no_rule_warning(1)
    rows = """
      rank  last_chance  member  name  outlook          lacking  verify  prepaid  to_pay  pay_by      claim_from
         1  2034-02-28   1       Kato  needs_voluntary       12       0        3       9  2027-04-30  2029-11
      """
    expect ask("plans") == printed(rows, stderr: warning)
    expect ask("plan 1").stderr == warning and ask("contacts").stderr == warning
    expect ask("report").stdout.contains(warning)
    months = csv.rows(ask("months 1 --csv").stdout, ',').map(row => row.join(","))
    expect months.filter(row => row.ends_with("no_rule"))
      == ["'2027-04,'2027-12,9,self_paid,neither,,,voluntary_ahead,,no_rule"]
  })
}

// Ito's period has no end, and Abe can't pay for any month after 2027-05.
test "no_rule counts months ahead that can be paid for, in a period with an end" with scenarios {
  with_office(small_office, () => {
    end_self_paid_rule()
    keep_only("1,Kato,1964-11-03\n2,Ito,1964-11-03\n3,Mori,1964-11-03\n4,Abe,1957-06-10", [
      "1,employment,1985-04,1994-03,confirmed",
      "1,self_paid,2027-01,2027-12,confirmed",
      "2,self_paid,2027-01,,confirmed",
      "3,self_paid,2027-03,2027-05,unverified",
      "4,self_paid,2027-01,2027-12,confirmed",
    ])
    expect ask("members") == printed("""
      member  name  outlook          required  confirmed  amount  unverified  unverified_amount  lapsed  repairable  deadline  compulsory_ahead  voluntary_ahead  no_rule
      1       Kato  needs_voluntary       120        108  108.00           0               0.00     372           0                           0               94        9
      2       Ito   out_of_reach          120          0    0.00           0               0.00     480           0                           0               94        0
      3       Mori  out_of_reach          120          0    0.00           0               0.00     480           0                           0               94        2
      4       Abe   out_of_reach          120          0    0.00           0               0.00     480           0                           0                5        2
      """)
  })
}

test "a voluntary scheme that ends is warned of, and taken at its word" with scenarios {
  with_office(example, () => {
    ended = example.rules
      .replace("voluntary,1986-04,,", "voluntary,1986-04,2027-03,")
      .replace("voluntary,1995-04,,", "voluntary,1995-04,2026-03,")
    write_file("rules.csv", ended)
    warning = helpers.voluntary_warning("2027-04")
    list = """
      rank  deadline    member  name       outlook             required  confirmed  repairable  spare  unverified
         1  2027-01-31  1004    田中 美咲  needs_back_payment       120         90          25      9          12
         2  2027-05-31  1003    高橋 健    needs_back_payment       120         78          21      8           0
         3              1006    渡辺 和子  needs_verification       120         60           0    -60          60
      """
    expect ask("contacts") == CommandResult { stdout: "{list}\n", stderr: warning }
    expect ask("members") is CommandResult { exit_code: 0, stderr, .. } and stderr == warning
    expect ask("report") is CommandResult { exit_code: 0, stdout, stderr: "" }
      and stdout.ends_with("\n{warning}\nContact list\n{list}\n")
    expect ask("months 1005") is CommandResult { exit_code: 0, stderr: "", .. }
  })
}

test "report has both warnings, above the contact list" with scenarios {
  with_office(small_office, () => {
    ended = small_office.rules.replace("voluntary,1986-04,,", "voluntary,1986-04,2030-03,")
    write_file("rules.csv", ended)
    keep_only("1,Tanaka,1968-03-10\n2,Sato,1960-04-20\n3,Yamamoto,1958-02-25", [
      "1,self_paid,1988-03,1995-08,confirmed",
      "1,employment,2001-01,2001-12,unverified",
      "2,employment,1990-01,1999-12,confirmed",
      "3,self_paid,1978-01,1978-03,confirmed",
    ])
    expect ask("report") == printed("""
      Outlook on 2027-01-07
      outlook             members  meaning
      qualified                 1  has enough confirmed months
      on_track                  0  will have, by paying the compulsory months ahead
      needs_back_payment        1  must also pay for gaps
      needs_voluntary           0  must also contribute voluntarily
      needs_verification        0  must also have unverified periods confirmed
      out_of_reach              1  falls short even with all of those
      total                     3

      Members with unverified months, which aren't counted as confirmed: 1

      Warning: members with recorded months that no rule covers: 1
      Those records earned nothing. The members command shows whose they are, under no_rule.

      Warning: the first month ahead that no voluntary row covers is 2030-04.
      Members who need such months may be out_of_reach, and off the contact list.

      Contact list
      rank  deadline    member  name    outlook             required  confirmed  repairable  spare  unverified
         1  2027-01-31  1       Tanaka  needs_back_payment       120         90          25     34          12
      """)
  })
}
