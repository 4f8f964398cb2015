// Tests of what all the commands share: the command line, the date, and which files are refused.
import server/scenarios { CommandResult, run_command, write_file }
import ./harness { ask, every_command, example, example_contacts, inputs, printed, with_office }
import ./helpers

test "a request that can't be met exits with 2" with scenarios {
  with_office(example, () => {
    expect ask("months 9") == CommandResult { exit_code: 2, stderr: "there is no member \"9\"\n" }
    expect ask("months 1001", on: "2027-02-30").exit_code == 2
    expect run_command("months 1001 {inputs.replace("rules.csv", "gone.csv")}")
      == CommandResult { exit_code: 2, stderr: "gone.csv: no such file or folder\n" }
  })
}

test "an option with a value can't be given twice" with scenarios {
  (option, value) = each(
    ("--periods", "more.csv"),
    ("--periods", "periods.csv"),
    ("--members", "members.csv"),
    ("--rules", "rules.csv"),
    ("--on", "2027-01-07"),
    ("--on", "2027-02-01"),
  )
  with_office(example, () => {
    write_file("more.csv", "member,kind,from,to,status\n1005,self_paid,2001-01,2001-12,confirmed")
    for command in every_command("1004") {
      for words in ["{command} {option} {value}", "{option}={value} {command}"] {
        answer = ask(words)
        expect (answer.exit_code, answer.stdout) == (2, "")
        expect answer.stderr.contains("{option} was given twice")
      }
    }
  })
}

test "a second file after one option is refused too" with scenarios {
  with_office(example, () => {
    for command in every_command("1004") {
      answer = run_command("{command} --on 2027-01-07 {inputs} periods.csv")
      expect (answer.exit_code, answer.stdout) == (2, "")
    }
  })
}

test "--csv may be repeated, since that loses nothing" with scenarios {
  with_office(example, () => { expect ask("contacts --csv --csv") == ask("contacts --csv") })
}

test "without --on, the report is for today in Japan" with scenarios {
  with_office(example, () => {
    today = calendar.date_in_japan(Clock.now())
    expect run_command("report {inputs}") == ask("report", on: "{today}")
  })
}

test "without --on, a gap lapses at midnight in Japan" with scenarios {
  with_office(example, () => {
    midnight = helpers.date("2027-03-31").start_of_day() + 15h
    scenarios.wait(midnight - 1m - Clock.now())
    expect run_command("contacts {inputs}").stdout.contains("2027-03-31")
    scenarios.wait(2m)
    expect not run_command("contacts {inputs}").stdout.contains("2027-03-31")
    expect run_command("report {inputs}") == ask("report", on: "2027-04-01")
  })
}

test "without --on, a member is accepted from the day of their birth in Japan" with scenarios {
  with_office(example, () => {
    write_file("members.csv", "member,name,born\n1,Ann,2027-04-02")
    write_file("periods.csv", "member,kind,from,to,status")
    midnight = helpers.date("2027-04-01").start_of_day() + 15h
    scenarios.wait(midnight - 1m - Clock.now())
    expect run_command("members {inputs}").exit_code == 1
    scenarios.wait(2m)
    expect run_command("members {inputs}").exit_code == 0
  })
}

test "bad data is named by file and line, and nothing is printed" with scenarios {
  with_office(example, () => {
    write_file("members.csv", "member,name,born\n1,Ann,1970\n,Ben,1970-01-01")
    expect ask("months 1") == CommandResult {
      exit_code: 1,
      stderr: "members.csv: line 2: born must be a date such as 1970-04-02, not \"1970\"\nmembers.csv: line 3: member is empty\n",
    }

    write_file("rules.csv", [0x8d, 0xb2])  // This is 佐 in Shift JIS.
    expect ask("months 1") == CommandResult {
      exit_code: 1,
      stderr: "rules.csv: this isn't UTF-8, so save it as \"CSV UTF-8\"\n",
    }
  })
}

fn expect_every_command_refuses(messages: Str) {
  for command in every_command("1004") {
    expect ask(command) == CommandResult { exit_code: 1, stderr: "{messages}\n" }
  }
}

test "ditto marks can't swallow a row of any file" with scenarios {
  (file, header, first, second) = each(
    (
      "periods.csv",
      "member,kind,from,to,status",
      "1007,self_paid,1990-01,1994-12,confirmed",
      "1007,self_paid,1995-01,1999-12,confirmed",
    ),
    ("members.csv", "member,name,born", "1,Ann,1958-02-25", "2,Ben,1958-02-25"),
    (
      "rules.csv",
      helpers.rules_header.trim(),
      "compulsory,1961-04,,20,59,,,25",
      "voluntary,1986-04,,60,69,,,",
    ),
  )
  with_office(example, () => {
    write_file(file, "{header},note\n{first},\"\n{second},\"\n")
    expect_every_command_refuses("{file}: line 2: {helpers.line_break}")
  })
}

test "quoted commas, doubled quotes and CRLF are accepted, and so is a newborn" with scenarios {
  with_office(example, () => {
    write_file(
      "members.csv",
      "member,name,born\r\n1,\"Yamamoto, S\",1958-02-25\r\n2,Sato,2027-01-07\r\n",
    )
    write_file(
      "periods.csv",
      "member,kind,from,to,status,note\r\n"
        + "1,self_paid,1990-01,1994-12,confirmed,\"paid, in cash\"\r\n"
        + "1,self_paid,1995-01,1999-12,confirmed,\"\"\"\"\r\n",
    )
    expect ask("members") == printed("""
      member  name         outlook    required  confirmed  amount  unverified  unverified_amount  lapsed  repairable  deadline  compulsory_ahead  voluntary_ahead  no_rule
      1       Yamamoto, S  qualified       120        120  120.00           0               0.00     360           0                           0               13        0
      2       Sato         on_track        120          0    0.00           0               0.00       0           0                         480              120        0
      """)
  })
}

test "a table with no requirement gives no list" with scenarios {
  with_office(example, () => {
    write_file(
      "rules.csv",
      example.rules.replace("required,2017-08,,", "required,2017-08,2026-12,"),
    )
    expect ask("contacts") == CommandResult {
      exit_code: 1,
      stderr: "the rule table has no required rule for member \"1001\", now or later\n",
    }
  })
}

test "a table whose compulsory months break off is refused" with scenarios {
  (rows, left_out) = each(
    ("compulsory,1961-04,2027-03,", "2027-04"),
    ("compulsory,2025-04,,20,59,,,25,\ncompulsory,1961-04,2024-03,", "2024-04"),
  )
  with_office(example, () => {
    write_file("rules.csv", example.rules.replace("compulsory,1961-04,,", rows))
    expect_every_command_refuses("rules.csv: {helpers.compulsory_break(left_out)}")
  })
}

test "a table with no compulsory row is refused" with scenarios {
  with_office(example, () => {
    others = example.rules.lines().filter(line => not line.starts_with("compulsory"))
    write_file("rules.csv", others.join("\n"))
    expect_every_command_refuses("rules.csv: the table has no compulsory row")
  })
}

test "compulsory rows may come in any order" with scenarios {
  with_office(example, () => {
    rows = "compulsory,2025-04,,20,59,,,25,\ncompulsory,1961-04,2025-03,"
    write_file("rules.csv", example.rules.replace("compulsory,1961-04,,", rows))
    expect ask("contacts") == printed(example_contacts)
  })
}

test "a rule may end any number of months ahead" with scenarios {
  with_office(example, () => {
    rules_text = example.rules.replace("self_paid,1961-04,,", "self_paid,1961-04,2099-12,")
    write_file("rules.csv", rules_text)
    expect ask("contacts") == printed(example_contacts)
  })
}

test "a member born after the report's date is a bad row, like any other" with scenarios {
  with_office(example, () => {
    write_file(
      "members.csv",
      """
        member,name,born
        1004,Ann,2068-03-10
        ,Ben,1970-01-01
        2,Cy,2027-01-07
        3,Di,2027-01-08
        """,
    )
    expect_every_command_refuses("""
      members.csv: line 2: {helpers.unborn("2068-03-10", on: "2027-01-07")}
      members.csv: line 3: member is empty
      members.csv: line 5: {helpers.unborn("2027-01-08", on: "2027-01-07")}
      """)
  })
}

test "a period that ends over 120 months ahead is a bad row, in every command" with scenarios {
  with_office(example, () => {
    write_file(
      "periods.csv",
      """
        member,kind,from,to,status
        1004,self_paid,1988-03,2095-08,confirmed
        1002,employment,2026-04,2037-01,confirmed
        1002,employment,2026-04,2037-02,unverified
        1002,employment,2026-04,2099-12,confirmed
        1002,employment,2026-04,9999-11,confirmed
        1002,employment,2026-04,9999-12,confirmed
        1002,employment,2026-04,,confirmed
        """,
    )
    expect_every_command_refuses("""
      periods.csv: line 2: {helpers.far_off("2095-08", latest: "2037-01")}
      periods.csv: line 4: {helpers.far_off("2037-02", latest: "2037-01")}
      periods.csv: line 5: {helpers.far_off("2099-12", latest: "2037-01")}
      periods.csv: line 6: {helpers.far_off("9999-11", latest: "2037-01")}
      """)
  })
}
