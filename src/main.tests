// These tests run the real main on a simulated machine that has the files in example/.
import csv
import server/scenarios { CommandResult, run_command, write_file }
import ./harness { ask, every_command, example, inputs, printed, with_office }
import ./helpers

test "months shows each run of like months" with scenarios {
  with_office(example, () => {
    write_file(
      "periods.csv",
      """
        member,kind,from,to,status
        1002,student_deferral,2015-07,2018-03,confirmed
        1002,employment,2018-01,2024-10,confirmed
        1002,half_exemption,2025-01,,confirmed
        1002,employment,2024-12,2025-01,unverified
        """,
    )
    expect ask("months 1002") == printed("""
      from     to       months  records                      counts_toward  share  if_verified  payment           deadline    warning
      1995-08  2015-06     239                               neither
      2015-07  2015-07       1  student_deferral             neither                                                          no_rule
      2015-08  2017-12      29  student_deferral             eligibility
      2018-01  2018-03       3  employment student_deferral  both           1
      2018-04  2024-10      79  employment                   both           1
      2024-11  2024-11       1                               neither                            lapsed
      2024-12  2024-12       1  employment?                  neither               both 1       repairable        2027-01-31
      2025-01  2025-01       1  employment? half_exemption   both           3/4    both 1
      2025-02  2026-12      23  half_exemption               both           3/4
      2027-01  2055-07     343  half_exemption               neither                            compulsory_ahead
      2055-08  2065-07     120  half_exemption               neither                            voluntary_ahead
      """)
  })
}

const example_contacts = """
  rank  deadline    member  name       outlook             required  confirmed  repairable  spare  unverified
     1  2027-01-31  1004    田中 美咲  needs_back_payment       120         90          25    129          12
     2  2027-05-31  1003    高橋 健    needs_back_payment       120         78          21    128           0
     3  2030-11-30  1005    伊藤 誠    needs_voluntary          120         72           0     46           0
     4              1006    渡辺 和子  needs_verification       120         60           0    -40          60
  """

test "contacts ranks the members who can still avoid falling short" with scenarios {
  with_office(example, () => { expect ask("contacts") == printed(example_contacts) })
}

test "report totals the members by outlook, above the contact list" with scenarios {
  with_office(example, () => {
    expect ask("report") == printed("""
      Outlook on 2027-01-07
      outlook             members  meaning
      qualified                 1  has enough confirmed months
      on_track                  1  will have, by paying the compulsory months ahead
      needs_back_payment        2  must also pay for gaps
      needs_voluntary           1  must also contribute voluntarily
      needs_verification        1  must also have unverified periods confirmed
      out_of_reach              1  falls short even with all of those
      total                     7

      Members with unverified months, which aren't counted as confirmed: 2

      Contact list
      {example_contacts}
      """)
  })
}

test "without --on, the report is for today in Japan" with scenarios {
  with_office(example, () => {
    today = calendar.date_in_japan(Clock.now())
    expect run_command("report {inputs}") == ask("report", on: "{today}")
  })
}

test "without --on, a gap lapses at midnight in Japan" with scenarios {
  with_office(example, () => {
    midnight = helpers.date("2027-03-31").start_of_day() + 15h
    scenarios.wait(midnight - 1m - Clock.now())
    expect run_command("contacts {inputs}").stdout.contains("2027-03-31")
    scenarios.wait(2m)
    expect not run_command("contacts {inputs}").stdout.contains("2027-03-31")
    expect run_command("report {inputs}") == ask("report", on: "2027-04-01")
  })
}

test "without --on, a member is accepted from the day of their birth in Japan" with scenarios {
  with_office(example, () => {
    write_file("members.csv", "member,name,born\n1,Ann,2027-04-02")
    write_file("periods.csv", "member,kind,from,to,status")
    midnight = helpers.date("2027-04-01").start_of_day() + 15h
    scenarios.wait(midnight - 1m - Clock.now())
    expect run_command("members {inputs}").exit_code == 1
    scenarios.wait(2m)
    expect run_command("members {inputs}").exit_code == 0
  })
}

test "report warns of months that no rule covers" with scenarios {
  with_office(example, () => {
    write_file(
      "periods.csv",
      "member,kind,from,to,status\n1007,self_paid,1978-01,1978-02,confirmed",
    )
    expect ask("report").stdout
      .contains("Warning: members with recorded months that no rule covers: 1\n")
  })
}

test "contacts warns when a missing rule may have left someone off the list" with scenarios {
  with_office(example, () => {
    write_file("rules.csv", example.rules.replace("self_paid,1961-04", "self_paid,1985-01"))
    answer = ask("contacts")
    expect answer.exit_code == 0 and not answer.stdout.contains("1006")
    expect answer.stderr == helpers.no_rule_warning(1)
  })
}

test "an office with no members has nobody to contact" with scenarios {
  with_office(example, () => {
    write_file("members.csv", "member,name,born")
    write_file("periods.csv", "member,kind,from,to,status")
    expect ask("report").stdout.ends_with(" 0\n\nThere is nobody to contact.\n")
  })
}

test "members gives everybody's totals, with the unverified ones apart" with scenarios {
  with_office(example, () => {
    expect ask("members") == printed("""
      member  name       outlook             required  confirmed  amount  unverified  unverified_amount  lapsed  repairable  deadline    compulsory_ahead  voluntary_ahead  no_rule
      1001    佐藤 花子  qualified                120        309  279.50           0               0.00     179          15  2027-01-31                 0              110        0
      1002    鈴木 一郎  on_track                 120         77   45.00           0               0.00      44          16  2027-01-31               343              120        0
      1003    高橋 健    needs_back_payment       120         78   78.00           0               0.00     352          21  2027-05-31                29              120        0
      1004    田中 美咲  needs_back_payment       120         90   90.00          12              12.00     351          25  2027-01-31                14              120        0
      1005    伊藤 誠    needs_voluntary          120         72   72.00           0               0.00     408           0                             0               94        0
      1006    渡辺 和子  needs_verification       120         60   60.00          60              60.00     420           0                             0               20        0
      1007    山本 進    out_of_reach             120         36   36.00           0               0.00     444           0                             0               13        0
      """)
  })
}

test "--csv gives the same cells, and a spreadsheet can't run or change them" with scenarios {
  with_office(example, () => {
    write_file("members.csv", "member,name,born\n007,\"=1+1, 花子\",1967-04-02")
    write_file(
      "periods.csv",
      "member,kind,from,to,status\n007,full_exemption,2000-01,2000-03,confirmed",
    )
    list = ask("contacts --csv").stdout
    expect list.starts_with("\u{feff}rank,deadline,member,")
    expect csv.rows(list, ',')[1]
      == ["1", "2027-01-31", "'007", "'=1+1, 花子", "needs_voluntary", "120", "3", "25", "31", "0"]
    expect csv.rows(ask("members --csv").stdout, ',')[1][4..6] == ["3", "1.00"]
    expect csv.rows(ask("months 007 --csv").stdout, ',')[3][..6]
      == ["'2000-01", "'2000-03", "3", "full_exemption", "both", "'1/3"]
  })
}

test "a table with no requirement gives no list" with scenarios {
  with_office(example, () => {
    write_file(
      "rules.csv",
      example.rules.replace("required,2017-08,,", "required,2017-08,2026-12,"),
    )
    expect ask("contacts") == CommandResult {
      exit_code: 1,
      stderr: "the rule table has no required rule for member \"1001\", now or later\n",
    }
  })
}

fn expect_every_command_refuses(messages: Str) {
  for command in every_command("1004") {
    expect ask(command) == CommandResult { exit_code: 1, stderr: "{messages}\n" }
  }
}

test "a table whose compulsory months break off is refused" with scenarios {
  (rows, left_out) = each(
    ("compulsory,1961-04,2027-03,", "2027-04"),
    ("compulsory,2025-04,,20,59,,,25,\ncompulsory,1961-04,2024-03,", "2024-04"),
  )
  with_office(example, () => {
    write_file("rules.csv", example.rules.replace("compulsory,1961-04,,", rows))
    expect_every_command_refuses("rules.csv: {helpers.compulsory_break(left_out)}")
  })
}

test "a table with no compulsory row is refused" with scenarios {
  with_office(example, () => {
    others = example.rules.lines().filter(line => not line.starts_with("compulsory"))
    write_file("rules.csv", others.join("\n"))
    expect_every_command_refuses("rules.csv: the table has no compulsory row")
  })
}

test "compulsory rows may come in any order" with scenarios {
  with_office(example, () => {
    rows = "compulsory,2025-04,,20,59,,,25,\ncompulsory,1961-04,2025-03,"
    write_file("rules.csv", example.rules.replace("compulsory,1961-04,,", rows))
    expect ask("contacts") == printed(example_contacts)
  })
}

test "a voluntary scheme that ends is warned of, and taken at its word" with scenarios {
  with_office(example, () => {
    ended = example.rules
      .replace("voluntary,1986-04,,", "voluntary,1986-04,2027-03,")
      .replace("voluntary,1995-04,,", "voluntary,1995-04,2026-03,")
    write_file("rules.csv", ended)
    warning = helpers.voluntary_warning("2027-04")
    list = """
      rank  deadline    member  name       outlook             required  confirmed  repairable  spare  unverified
         1  2027-01-31  1004    田中 美咲  needs_back_payment       120         90          25      9          12
         2  2027-05-31  1003    高橋 健    needs_back_payment       120         78          21      8           0
         3              1006    渡辺 和子  needs_verification       120         60           0    -60          60
      """
    expect ask("contacts") == CommandResult { stdout: "{list}\n", stderr: warning }
    expect ask("members") is CommandResult { exit_code: 0, stderr, .. } and stderr == warning
    expect ask("report") is CommandResult { exit_code: 0, stdout, stderr: "" }
      and stdout.ends_with("\n{warning}\nContact list\n{list}\n")
    expect ask("months 1005") is CommandResult { exit_code: 0, stderr: "", .. }
  })
}

test "a member born after the report's date is a bad row, like any other" with scenarios {
  with_office(example, () => {
    write_file(
      "members.csv",
      """
        member,name,born
        1004,Ann,2068-03-10
        ,Ben,1970-01-01
        2,Cy,2027-01-07
        3,Di,2027-01-08
        """,
    )
    expect_every_command_refuses("""
      members.csv: line 2: {helpers.unborn("2068-03-10", on: "2027-01-07")}
      members.csv: line 3: member is empty
      members.csv: line 5: {helpers.unborn("2027-01-08", on: "2027-01-07")}
      """)
  })
}

test "ditto marks can't swallow a row of any file" with scenarios {
  (file, header, first, second) = each(
    (
      "periods.csv",
      "member,kind,from,to,status",
      "1007,self_paid,1990-01,1994-12,confirmed",
      "1007,self_paid,1995-01,1999-12,confirmed",
    ),
    ("members.csv", "member,name,born", "1,Ann,1958-02-25", "2,Ben,1958-02-25"),
    (
      "rules.csv",
      helpers.rules_header.trim(),
      "compulsory,1961-04,,20,59,,,25",
      "voluntary,1986-04,,60,69,,,",
    ),
  )
  with_office(example, () => {
    write_file(file, "{header},note\n{first},\"\n{second},\"\n")
    expect_every_command_refuses("{file}: line 2: {helpers.line_break}")
  })
}

test "quoted commas, doubled quotes and CRLF are accepted, and so is a newborn" with scenarios {
  with_office(example, () => {
    write_file(
      "members.csv",
      "member,name,born\r\n1,\"Yamamoto, S\",1958-02-25\r\n2,Sato,2027-01-07\r\n",
    )
    write_file(
      "periods.csv",
      "member,kind,from,to,status,note\r\n"
        + "1,self_paid,1990-01,1994-12,confirmed,\"paid, in cash\"\r\n"
        + "1,self_paid,1995-01,1999-12,confirmed,\"\"\"\"\r\n",
    )
    expect ask("members") == printed("""
      member  name         outlook    required  confirmed  amount  unverified  unverified_amount  lapsed  repairable  deadline  compulsory_ahead  voluntary_ahead  no_rule
      1       Yamamoto, S  qualified       120        120  120.00           0               0.00     360           0                           0               13        0
      2       Sato         on_track        120          0    0.00           0               0.00       0           0                         480              120        0
      """)
  })
}

test "a gap is shown as repairable on its last day, and not on the next" with scenarios {
  with_office(example, () => {
    expect ask("months 1004", on: "2027-01-31").stdout.contains("2027-01-31")
    expect not ask("months 1004", on: "2027-02-01").stdout.contains("2027-01-31")
  })
}

test "bad data is named by file and line, and nothing is printed" with scenarios {
  with_office(example, () => {
    write_file("members.csv", "member,name,born\n1,Ann,1970\n,Ben,1970-01-01")
    expect ask("months 1") == CommandResult {
      exit_code: 1,
      stderr: "members.csv: line 2: born must be a date such as 1970-04-02, not \"1970\"\nmembers.csv: line 3: member is empty\n",
    }

    write_file("rules.csv", [0x8d, 0xb2])  // This is 佐 in Shift JIS.
    expect ask("months 1") == CommandResult {
      exit_code: 1,
      stderr: "rules.csv: this isn't UTF-8, so save it as \"CSV UTF-8\"\n",
    }
  })
}

test "a request that can't be met exits with 2" with scenarios {
  with_office(example, () => {
    expect ask("months 9") == CommandResult { exit_code: 2, stderr: "there is no member \"9\"\n" }
    expect ask("months 1001", on: "2027-02-30").exit_code == 2
    expect run_command("months 1001 {inputs.replace("rules.csv", "gone.csv")}")
      == CommandResult { exit_code: 2, stderr: "gone.csv: no such file or folder\n" }
  })
}

test "a period that ends over 120 months ahead is a bad row, in every command" with scenarios {
  with_office(example, () => {
    write_file(
      "periods.csv",
      """
        member,kind,from,to,status
        1004,self_paid,1988-03,2095-08,confirmed
        1002,employment,2026-04,2037-01,confirmed
        1002,employment,2026-04,2037-02,unverified
        1002,employment,2026-04,2099-12,confirmed
        1002,employment,2026-04,9999-11,confirmed
        1002,employment,2026-04,9999-12,confirmed
        1002,employment,2026-04,,confirmed
        """,
    )
    expect_every_command_refuses("""
      periods.csv: line 2: {helpers.far_off("2095-08", latest: "2037-01")}
      periods.csv: line 4: {helpers.far_off("2037-02", latest: "2037-01")}
      periods.csv: line 5: {helpers.far_off("2099-12", latest: "2037-01")}
      periods.csv: line 6: {helpers.far_off("9999-11", latest: "2037-01")}
      """)
  })
}

test "a rule may end any number of months ahead" with scenarios {
  with_office(example, () => {
    rules_text = example.rules.replace("self_paid,1961-04,,", "self_paid,1961-04,2099-12,")
    write_file("rules.csv", rules_text)
    expect ask("contacts") == printed(example_contacts)
  })
}

test "an option with a value can't be given twice" with scenarios {
  (option, value) = each(
    ("--periods", "more.csv"),
    ("--periods", "periods.csv"),
    ("--members", "members.csv"),
    ("--rules", "rules.csv"),
    ("--on", "2027-01-07"),
    ("--on", "2027-02-01"),
  )
  with_office(example, () => {
    write_file("more.csv", "member,kind,from,to,status\n1005,self_paid,2001-01,2001-12,confirmed")
    for command in every_command("1004") {
      for words in ["{command} {option} {value}", "{option}={value} {command}"] {
        answer = ask(words)
        expect (answer.exit_code, answer.stdout) == (2, "")
        expect answer.stderr.contains("{option} was given twice")
      }
    }
  })
}

test "a second file after one option is refused too" with scenarios {
  with_office(example, () => {
    for command in every_command("1004") {
      answer = run_command("{command} --on 2027-01-07 {inputs} periods.csv")
      expect (answer.exit_code, answer.stdout) == (2, "")
    }
  })
}

test "--csv may be repeated, since that loses nothing" with scenarios {
  with_office(example, () => { expect ask("contacts --csv --csv") == ask("contacts --csv") })
}
