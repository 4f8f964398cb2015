// The command line. This is the only module that reads files or the clock, or prints.

import cli
import io
import system
import time
import ./calendar { Month }
import ./contacts
import ./history
import ./plan
import ./plans { Summary }
import ./records { Member }
import ./report
import ./rules { Rules }
import ./sheet
import ./standing { Standing }
import ./tables

// Classifies the months of members' pension records, and lists whom to contact first.
data Options {
  rules: cli.File,    // the dated rule table, as CSV
  members: cli.File,  // the members, as CSV
  periods: cli.File,  // the members' periods, as CSV
  on: time.Date?,     // the date of the report, such as 2027-01-07, if it isn't today in Japan
  command: Command,
}

type Command =
  | report  // total the members by outlook, and give the contact list
  | contacts(Layout)  // list the members who could still avoid falling short, by deadline
  | members(Layout)  // give every member's totals
  | months(member: Text, Layout)  // show how each month of one member's history counts
  | plan(member: Text, Layout)  // show which months one member must pay for, and by when
  | plans(Layout)  // sum up every member's plan, by their last chance to start paying

data Layout {
  csv: Bool,  // write CSV for a spreadsheet
}

Options is cli.Cli { on as "--on DATE", command as "COMMAND" }

fn Layout.show(self, cells: tables.Table) -> Text {
  if @csv { cells.spreadsheet() } else { cells.aligned() }
}

// Why a run ended without its output, as the lines to print.
data Stopped { exit_code: u8, messages: List<Text> }

const bad_data: u8 = 1
const bad_request: u8 = 2
const lost_output: u8 = 3

// Nothing is printed until all three files have been accepted.
claim before io.with_stdout(_) {
  rules.parse returned _ and records.parse_members returned _ and records.add_periods returned _
}

claim before io.with_stdout(_) { sheet.each_row never failed }
claim never uses Stdout except [io.with_stdout, cli.read, cli.report]

// No month is judged under a table whose compulsory months break off.
claim before history.of(_, _, office_rules) { office_rules.stays_compulsory() }

// Nor is one judged for a member who was born after the report's month.
claim before history.of(member, now, _) { calendar.month_of(member.born) <= now }

// Nor for one with a period that's said to end more than ten years after it.
claim before history.of(member, now, _) { records.ends_are_believable(member, now) }

spec fn can_be_judged(member: Member, now: Month) -> Bool {
  calendar.month_of(member.born) <= now and records.ends_are_believable(member, now)
}

fn load<T: Owned>(name: Str, path: Path, parse: fn(Str) -> T fails sheet.Refused) -> T {
  contents = io.read(path) catch e {
    fail Stopped { exit_code: bad_request, messages: ["{name}: {e.reason}"] }
  }

  text = contents.utf8() else fail Stopped {
    exit_code: bad_data,
    messages: ["{name}: this isn't UTF-8, so save it as \"CSV UTF-8\""],
  }

  parse(text) catch refused {
    messages = refused.problems.map(problem => "{name}: {problem.describe()}")
    fail Stopped { exit_code: bad_data, messages }
  }
}

fn assess_all(members: Map<Text, Member>, now: Month, office_rules: Rules) -> List<Standing> {
  proved require office_rules.stays_compulsory()
  proved require every member in members.values() { can_be_judged(member, now) }

  // Each member has one standing, and it's their own.
  claim if succeeds {
    result.size == members.size and every at, member in members.values() {
      result[at] == standing.assess(member, now, office_rules)
    }
  }

  members.map((_, member) => assess_one(member, now, office_rules))
}

fn assess_one(member: Member, now: Month, office_rules: Rules) -> Standing {
  proved require office_rules.stays_compulsory() and can_be_judged(member, now)

  standing.assess(member, now, office_rules) catch e {
    message = "the rule table has no required rule for member \"{e.id}\", now or later"
    fail Stopped { exit_code: bad_data, messages: [message] }
  }
}

// Returns everybody's standing, and a summary of each plan.
fn plan_all(
  members: Map<Text, Member>,
  now: Month,
  office_rules: Rules,
) -> (List<Standing>, List<Summary>) {
  proved require office_rules.stays_compulsory()
  proved require every member in members.values() { can_be_judged(member, now) }

  // Each member has one standing, and it's their own.
  claim if succeeds {
    result.0.size == members.size and every at, member in members.values() {
      result.0[at] == standing.assess(member, now, office_rules)
    }
  }

  // Each member who has a plan has one summary.
  claim if succeeds {
    result.1.map(summary => summary.assessed)
      == result.0.filter(assessed => assessed.outlook is not :qualified | :out_of_reach)
  }

  var standings = List<Standing>(), summaries = List<Summary>()
  for _, member in members {
    assessed = assess_one(member, now, office_rules)
    if plans.summary_of(member, assessed, now, office_rules) is some(summary) {
      summaries.push(summary)
    }

    standings.push(assessed)
  }

  (standings, summaries)
}

fn find_member(members: Map<Text, Member>, id: Str) -> read Member {
  members.get(id)
    else fail Stopped { exit_code: bad_request, messages: ["there is no member \"{id}\""] }
}

fn warn(warning: Text?) {
  if warning is some(text) { io.print_error(text) }
}

// A column wouldn't do, since a missing rule can be why a member has no row.
fn warn_of_missing_rules(standings: [Standing], now: Month, office_rules: Rules) {
  warn(report.no_rule_warning(standings))
  warn(report.voluntary_warning(office_rules, now))
}

fn run(options: Options) {
  today = options.on else calendar.date_in_japan(Clock.now())
  now = calendar.month_of(today)
  office_rules = load(options.rules.text(), options.rules.path(), text => rules.parse(text))
  var members =
    load(options.members.text(), options.members.path(), text => records.parse_members(text, today))
  load(
    options.periods.text(),
    options.periods.path(),
    text => records.add_periods(edit members, text, now, office_rules),
  )

  output = match options.command {
    :report => {
      (standings, summaries) = plan_all(members, now, office_rules)
      report.text(standings, summaries, today, office_rules)
    }
    :members(layout) => {
      standings = assess_all(members, now, office_rules)
      warn(report.voluntary_warning(office_rules, now))
      layout.show(tables.members(standings))
    }
    :contacts(layout) => {
      (standings, summaries) = plan_all(members, now, office_rules)
      warn_of_missing_rules(standings, now, office_rules)
      layout.show(tables.contact_list(contacts.ranked(summaries)))
    }
    :months(id, layout) => {
      member = find_member(members, id)
      layout.show(tables.months(member, history.of(member, now, office_rules)))
    }
    :plan(id, layout) => {
      member = find_member(members, id)
      assessed = assess_one(member, now, office_rules)
      warn_of_missing_rules([assessed], now, office_rules)
      found = plan.of(member, assessed, now, office_rules)
      if found is none {
        warn("Member \"{id}\" is {assessed.outlook}, and so has no plan.")
      }

      layout.show(tables.plan_months(member, found?.entries else []))
    }
    :plans(layout) => {
      (standings, summaries) = plan_all(members, now, office_rules)
      warn_of_missing_rules(standings, now, office_rules)
      layout.show(tables.plan_list(plans.ranked(summaries)))
    }
  }

  io.with_stdout(add => add(output)) catch e {
    fail Stopped { exit_code: lost_output, messages: ["the output is incomplete: {e}"] }
  }
}

fn main() -> u8 {
  options = cli.read<Options>("pension-months", reject_repeats: true) catch e {
    return cli.report(e)
  }

  run(options) catch stopped {
    for message in stopped.messages { Log.line(system.unquoted_line(message)) }
    return stopped.exit_code
  }

  0
}
