// These tests run the real main on a simulated machine that has the files in example/.
import server/scenarios { CommandResult, run_command, write_file }
import ./helpers

const example_members: [u8] = embed "../example/members.csv"
const example_periods: [u8] = embed "../example/periods.csv"
const inputs = "--rules rules.csv --members members.csv --periods periods.csv"

fn with_example(scene: fn()) {
  files: [(Str, [u8])] = [
    ("rules.csv", helpers.example_rules),
    ("members.csv", example_members),
    ("periods.csv", example_periods),
  ]
  scenarios.run(main, autostart: false, files: files, scene)
}

fn ask(command: Str, on: Str = "2027-01-07") -> CommandResult {
  run_command("{command} {inputs} --on {on}")
}

fn printed(lines: Str) -> CommandResult { CommandResult { stdout: "{lines}\n" } }

test "months shows each run of like months" with scenarios {
  with_example(() => {
    write_file(
      "periods.csv",
      """
        member,kind,from,to,status
        1002,student_deferral,2015-07,2018-03,confirmed
        1002,employment,2018-01,2024-10,confirmed
        1002,half_exemption,2025-01,,confirmed
        1002,employment,2024-12,2025-01,unverified
        """,
    )
    expect ask("months 1002") == printed("""
      from     to       months  records                      counts_toward  share  if_verified  payment           deadline    warning
      1995-08  2015-06     239                               neither
      2015-07  2015-07       1  student_deferral             neither                                                          no_rule
      2015-08  2017-12      29  student_deferral             eligibility
      2018-01  2018-03       3  employment student_deferral  both           1
      2018-04  2024-10      79  employment                   both           1
      2024-11  2024-11       1                               neither                            lapsed
      2024-12  2024-12       1  employment?                  neither               both 1       repairable        2027-01-31
      2025-01  2025-01       1  employment? half_exemption   both           3/4    both 1
      2025-02  2026-12      23  half_exemption               both           3/4
      2027-01  2055-07     343  half_exemption               neither                            compulsory_ahead
      2055-08  2065-07     120  half_exemption               neither                            voluntary_ahead
      """)
  })
}

const example_contacts = """
  rank  deadline    member  name       outlook             required  confirmed  repairable  spare  unverified
     1  2027-01-31  1004    田中 美咲  needs_back_payment       120         90          25    129          12
     2  2027-05-31  1003    高橋 健    needs_back_payment       120         78          21    128           0
     3              1006    渡辺 和子  needs_verification       120         60           0    -40          60
     4              1005    伊藤 誠    needs_voluntary          120         72           0     46           0
  """

test "contacts ranks the members who can still avoid falling short" with scenarios {
  with_example(() => { expect ask("contacts") == printed(example_contacts) })
}

test "a table with no requirement gives no list" with scenarios {
  with_example(() => {
    write_file(
      "rules.csv",
      helpers.example_rules.replace("required,2017-08,,", "required,2017-08,2026-12,"),
    )
    expect ask("contacts") == CommandResult {
      exit_code: 1,
      stderr: "the rule table has no required rule for member \"1001\", now or later\n",
    }
  })
}

test "a gap is shown as repairable on its last day, and not on the next" with scenarios {
  with_example(() => {
    expect ask("months 1004", on: "2027-01-31").stdout.contains("2027-01-31")
    expect not ask("months 1004", on: "2027-02-01").stdout.contains("2027-01-31")
  })
}

test "bad data is named by file and line, and nothing is printed" with scenarios {
  with_example(() => {
    write_file("members.csv", "member,name,born\n1,Ann,1970\n,Ben,1970-01-01")
    expect ask("months 1") == CommandResult {
      exit_code: 1,
      stderr: "members.csv: line 2: born must be a date such as 1970-04-02, not \"1970\"\nmembers.csv: line 3: member is empty\n",
    }

    write_file("rules.csv", [0x8d, 0xb2])  // This is 佐 in Shift JIS.
    expect ask("months 1") == CommandResult {
      exit_code: 1,
      stderr: "rules.csv: this isn't UTF-8, so save it as \"CSV UTF-8\"\n",
    }
  })
}

test "a request that can't be met exits with 2" with scenarios {
  with_example(() => {
    expect ask("months 9") == CommandResult { exit_code: 2, stderr: "there is no member \"9\"\n" }
    expect ask("months 1001", on: "2027-02-30").exit_code == 2
    expect run_command("months 1001 {inputs.replace("rules.csv", "gone.csv")}")
      == CommandResult { exit_code: 2, stderr: "gone.csv: no such file or folder\n" }
  })
}
