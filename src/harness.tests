// Runs the real main on a simulated machine. Every test of a command goes through this.
import server/scenarios { CommandResult, run_command, write_file }
import ./helpers
import ./main

// The text of an office's three files.
pub data Files { rules: Text, members: Text, periods: Text }

pub fn with_office(office: Files, scene: fn()) {
  files: [(Str, [u8])] = [
    ("rules.csv", office.rules),
    ("members.csv", office.members),
    ("periods.csv", office.periods),
  ]
  scenarios.run(main.main, autostart: false, files: files, scene)
}

// Replaces the office's members and periods, and leaves its rules.
pub fn keep_only(member_rows: Str, period_rows: [Text]) {
  write_file("members.csv", "member,name,born\n{member_rows}")
  write_file("periods.csv", "member,kind,from,to,status\n{period_rows.join("\n")}")
}

pub const inputs = "--rules rules.csv --members members.csv --periods periods.csv"

pub fn ask(command: Str, on: Str = "2027-01-07") -> CommandResult {
  run_command("{command} {inputs} --on {on}")
}

// A run that succeeds with just this output.
pub fn printed(lines: Str, stderr: Str = "") -> CommandResult {
  CommandResult { stdout: "{lines}\n", stderr }
}

// The id is for the commands that are about one member.
pub fn every_command(id: Str) -> List<Text> {
  ["report", "contacts", "members", "months {id}", "plan {id}", "plans"]
}

const example_members: Str = embed "../example/members.csv"
const example_periods: Str = embed "../example/periods.csv"

// The office in example/.
pub const example = Files {
  rules: helpers.example_rules,
  members: example_members,
  periods: example_periods,
}

pub const example_contacts = """
  rank  deadline    member  name       outlook             required  confirmed  repairable  spare  unverified
     1  2027-01-31  1004    田中 美咲  needs_back_payment       120         90          25    129          12
     2  2027-05-31  1003    高橋 健    needs_back_payment       120         78          21    128           0
     3  2030-11-30  1005    伊藤 誠    needs_voluntary          120         72           0     46           0
     4              1006    渡辺 和子  needs_verification       120         60           0    -40          60
  """

// An office under a plainer table, whose answers were worked out by hand.
pub const small_office = Files {
  rules: small_rules,
  members: small_members,
  periods: small_periods,
}

const small_rules = """
  rule,from,to,min_age,max_age,counts_toward,share,months
  required,1961-04,,65,,,,120
  compulsory,1961-04,,20,59,,,25
  voluntary,1986-04,,60,69,,,
  self_paid,1961-04,,20,69,both,1,
  employment,1961-04,,20,69,both,1,
  """

const small_members = """
  member,name,born
  1,Tanaka,1967-03-10
  2,Ito,1957-08-10
  3,Watanabe,1958-09-12
  4,Kato,1964-11-03
  5,Suzuki,1977-04-15
  6,Sato,1960-04-20
  7,Yamamoto,1958-02-25
  8,Mori,1958-09-12
  """

const small_periods = """
  member,kind,from,to,status
  1,self_paid,1988-03,1997-09,confirmed
  1,self_paid,2025-01,2025-01,unverified
  1,employment,2001-01,2001-12,unverified
  2,employment,1990-01,1999-05,confirmed
  3,self_paid,1980-01,1984-12,confirmed
  3,employment,1984-01,1989-10,unverified
  4,employment,1990-01,1999-06,confirmed
  4,self_paid,2027-01,2027-03,confirmed
  4,employment,2027-05,,confirmed
  6,employment,1990-01,1999-12,confirmed
  7,self_paid,1990-01,1992-12,confirmed
  8,self_paid,1980-01,1984-12,confirmed
  8,employment,1985-01,1990-12,unverified
  """
