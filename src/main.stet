// The command line. This is the only module that reads files or the clock, or prints.

import cli
import io
import system
import time
import ./calendar { Month }
import ./contacts
import ./history
import ./plan
import ./plans { Summary }
import ./records { Member }
import ./report
import ./rules { Rules }
import ./sheet
import ./standing { Standing }
import ./tables
import ./warnings

// Classifies the months of members' pension records, and lists whom to contact first.
data Options {
  rules: cli.File,    // the dated rule table, as CSV
  members: cli.File,  // the members, as CSV
  periods: cli.File,  // the members' periods, as CSV
  on: time.Date?,     // the date of the report, such as 2027-01-07, if it isn't today in Japan
  command: Command,
}

type Command =
  | report  // total the members by outlook, and give the contact list
  | contacts(Layout)  // list the members who could still avoid falling short, by deadline
  | members(Layout)  // give every member's totals
  | months(member: Text, Layout)  // show how each month of one member's history counts
  | plan(member: Text, Layout)  // show which months one member must pay for, and by when
  | plans(Layout)  // sum up every member's plan, by their last chance to start paying

data Layout {
  csv: Bool,  // write CSV for a spreadsheet
}

Options is cli.Cli { on as "--on DATE", command as "COMMAND" }

fn Layout.show(self, cells: tables.Table) -> Text {
  if @csv { cells.spreadsheet() } else { cells.aligned() }
}

// Why a run ended without its output, as the lines to print.
data Stopped { exit_code: u8, messages: List<Text> }

const bad_data: u8 = 1
const bad_request: u8 = 2
const lost_output: u8 = 3

// Nothing is printed until all three files have been accepted.
claim before io.with_stdout(_) {
  rules.parse returned _ and records.parse_members returned _ and records.add_periods returned _
}

claim before io.with_stdout(_) { sheet.each_row never failed }
claim never uses Stdout except [io.with_stdout, cli.read, cli.report]

// No month is judged under a table whose compulsory months break off.
claim before history.of(_, _, office_rules) { office_rules.stays_compulsory() }

// Nor is one judged for a member who was born after the report's month.
claim before history.of(member, now, _) { calendar.month_of(member.born) <= now }

// Nor for one with a period that's said to end more than ten years after it.
claim before history.of(member, now, _) { records.ends_are_believable(member, now) }

// The three files, once they've been accepted for a report on `today`.
type Input { today: time.Date, office_rules: Rules, members: Map<Text, Member> }
  claim @office_rules.stays_compulsory()
  claim every member in @members.values() { can_be_judged(member, calendar.month_of(@today)) }

spec fn can_be_judged(member: Member, now: Month) -> Bool {
  calendar.month_of(member.born) <= now and records.ends_are_believable(member, now)
}

fn Input.now(self) -> Month { calendar.month_of(@today) }

fn read_input(options: Options) -> Input {
  today = options.on else calendar.date_in_japan(Clock.now())
  office_rules = load(options.rules.text(), options.rules.path(), text => rules.parse(text))
  var members =
    load(options.members.text(), options.members.path(), text => records.parse_members(text, today))
  load(
    options.periods.text(),
    options.periods.path(),
    text => records.add_periods(edit members, text, calendar.month_of(today), office_rules),
  )

  Input { today, office_rules, members }
}

fn load<T: Owned>(name: Str, path: Path, parse: fn(Str) -> T fails sheet.Refused) -> T {
  contents = io.read(path) catch e {
    fail Stopped { exit_code: bad_request, messages: ["{name}: {e.reason}"] }
  }

  text = contents.utf8() else fail Stopped {
    exit_code: bad_data,
    messages: ["{name}: this isn't UTF-8, so save it as \"CSV UTF-8\""],
  }

  parse(text) catch refused {
    messages = refused.problems.map(problem => "{name}: {problem.describe()}")
    fail Stopped { exit_code: bad_data, messages }
  }
}

fn Input.member(self, id: Str) -> read Member {
  @members.get(id)
    else fail Stopped { exit_code: bad_request, messages: ["there is no member \"{id}\""] }
}

fn Input.assess(self, member: Member) -> Standing {
  proved require can_be_judged(member, @now())

  standing.assess(member, @now(), @office_rules) catch e {
    message = "the rule table has no required rule for member \"{e.id}\", now or later"
    fail Stopped { exit_code: bad_data, messages: [message] }
  }
}

// Returns everybody's standing and, if they're wanted, the summaries of their plans. Those take as
// long again.
fn Input.assess_all(self, with_plans: Bool) -> (List<Standing>, List<Summary>) {
  // Each member has one standing, and it's their own.
  claim if succeeds {
    result.0.size == @members.size and every at, member in @members.values() {
      result.0[at] == standing.assess(member, @now(), @office_rules)
    }
  }

  // Each member who has a plan has one summary.
  claim if succeeds and with_plans {
    result.1.map(summary => summary.assessed)
      == result.0.filter(assessed => assessed.outlook is not :qualified | :out_of_reach)
  }

  var standings = List<Standing>(), summaries = List<Summary>()
  for _, member in @members {
    assessed = @assess(member)
    if with_plans and plans.summary_of(member, assessed, @now(), @office_rules) is some(summary) {
      summaries.push(summary)
    }

    standings.push(assessed)
  }

  (standings, summaries)
}

// Returns the warnings that a command gives, about the members that it assessed.
fn warnings_for(command: Command, standings: [Standing], input: Input) -> List<Text> {
  no_rule = warnings.no_rule(standings)
  voluntary = warnings.voluntary(input.office_rules, input.now())

  // `members` and `months` have a column for no_rule. In the other tables, a missing rule can be
  // why someone has no row.
  given: List<Text?> = match command {
    :report | :contacts(_) | :plan(_, _) | :plans(_) => [no_rule, voluntary]
    :members(_) => [voluntary]
    :months(_, _) => []
  }

  given.filter_map(warning => warning)
}

// What a command prints. The notes go to standard error.
data Answer { output: Text, notes: List<Text> }

fn answer_to(command: Command, input: Input) -> Answer {
  match command {
    :report => {
      // The report has its warnings in its own text.
      (standings, summaries) = input.assess_all(with_plans: true)
      warned = warnings_for(command, standings, input)
      Answer { output: report.text(standings, summaries, input.today, warned), notes: [] }
    }
    :members(layout) => {
      (standings, _) = input.assess_all(with_plans: false)
      cells = tables.members(standings)
      Answer { output: layout.show(cells), notes: warnings_for(command, standings, input) }
    }
    :contacts(layout) => {
      (standings, summaries) = input.assess_all(with_plans: true)
      cells = tables.contact_list(contacts.ranked(summaries))
      Answer { output: layout.show(cells), notes: warnings_for(command, standings, input) }
    }
    :months(id, layout) => {
      member = input.member(id)
      cells = tables.months(member, history.of(member, input.now(), input.office_rules))
      Answer { output: layout.show(cells), notes: warnings_for(command, [], input) }
    }
    :plan(id, layout) => {
      member = input.member(id)
      assessed = input.assess(member)
      found = plan.of(member, assessed, input.now(), input.office_rules)
      var notes = warnings_for(command, [assessed], input)
      if found is none {
        notes.push("Member \"{id}\" is {assessed.outlook}, and so has no plan.")
      }

      Answer { output: layout.show(tables.plan_months(member, found?.entries else [])), notes }
    }
    :plans(layout) => {
      (standings, summaries) = input.assess_all(with_plans: true)
      cells = tables.plan_list(plans.ranked(summaries))
      Answer { output: layout.show(cells), notes: warnings_for(command, standings, input) }
    }
  }
}

fn Answer.print(self) {
  for note in @notes { io.print_error(note) }

  io.with_stdout(add => add(@output)) catch e {
    fail Stopped { exit_code: lost_output, messages: ["the output is incomplete: {e}"] }
  }
}

fn main() -> u8 {
  options = cli.read<Options>("pension-months", reject_repeats: true) catch e {
    return cli.report(e)
  }

  answer_to(options.command, read_input(options)).print() catch stopped {
    for message in stopped.messages { Log.line(system.unquoted_line(message)) }
    return stopped.exit_code
  }

  0
}
