import time
import ./calendar { Month }
import ./records { Member }
import ./rules
import ./sheet

pub fn month(text: Str) -> Month {
  calendar.parse_month(text) else panic("a test's month is well formed")
}

pub fn date(text: Str) -> time.Date {
  time.Date.parse(text) else panic("a test's date is well formed")
}

pub const example_rules: Str = embed "../example/rules.csv"
pub const rules_header = "rule,from,to,min_age,max_age,counts_toward,share,months\n"

// The least that a table needs, for a test to add rows to.
pub const least_rules = "{rules_header}compulsory,1961-04,,20,59,,,25\n"

pub fn problem_lines(refused: sheet.Refused) -> List<Text> {
  refused.problems.map(problem => "{problem.describe().trim_prefix("line ")}")
}

// Each period is `kind,from,to,status`, with a kind from the example table. It may end at any time.
pub fn member_with(born: Str, periods: [Str], id: Str = "1") -> Member {
  var members = records.parse_members("member,name,born\n{id},Ann,{born}", date(born))
  rows = periods.map(period => "{id},{period}\n").join("")
  records.add_periods(
    edit members,
    "member,kind,from,to,status\n{rows}",
    calendar.last_month,
    rules.parse(example_rules),
  )
  members.get(id) else panic("the member was just read")
}

pub fn no_rule_warning(members: Int) -> Text {
  "Warning: members with recorded months that no rule covers: {members}\n"
    + "Those records earned nothing. The members command shows whose they are, under no_rule.\n"
}

pub fn compulsory_break(left_out: Str) -> Text {
  "the compulsory rows leave out {left_out}, but must go on with no break and no end"
}

pub fn voluntary_warning(left_out: Str) -> Text {
  "Warning: the first month ahead that no voluntary row covers is {left_out}.\n"
    + "Members who need such months may be out_of_reach, and off the contact list.\n"
}

pub fn unborn(born: Str, on: Str) -> Text {
  "born must be on or before the report's date, {on}, not \"{born}\""
}

pub fn far_off(to: Str, latest: Str) -> Text {
  "to must be {latest} or earlier, not \"{to}\". For no end, leave `to` empty"
}

pub const line_break = "a cell has a line break in it, perhaps after a lone quote mark"
