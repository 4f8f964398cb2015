// Lays the results out as columns of cells, for a terminal or a spreadsheet.

import csv
import unicode
import ./calendar
import ./contacts
import ./credit { Credit }
import ./history { History }
import ./plan { Entry }
import ./plans { Summary }
import ./reach { Outlook }
import ./records { Member }
import ./standing { Standing }
import ./verdict { Earned, Payment }

type Column { title: Text, align: unicode.Align, format: csv.ColumnFormat, cells: List<Text> }

fn words(title: Str, take cells: List<Text>) -> Column {
  Column { title, align: :left, format: :words, cells }
}

fn numbers(title: Str, take cells: List<Text>) -> Column {
  Column { title, align: :right, format: :general, cells }
}

fn counts(title: Str, values: [Int]) -> Column { numbers(title, values.map(value => "{value}")) }

// Each deadline is a month, and is shown as its last day.
fn deadlines(title: Str, values: [Int?]) -> Column {
  cells = values.map(deadline => deadline.map(month => calendar.last_day_text(month)) else "")
  Column { title, align: :left, format: :general, cells }
}

// Every column has one cell for each row.
pub type Table { columns: List<Column> }

fn Table.height(self) -> Int { @columns[0].cells.size }
fn Table.titles(self) -> List<Text> { @columns.map(column => column.title) }
fn Table.row(self, at: Int) -> List<Text> { @columns.map(column => column.cells[at]) }

pub fn Table.aligned(self) -> Text {
  var rows: List<List<Text>> = [@titles()]
  for at in 0..@height() { rows.push(@row(at)) }

  unicode.format_table(rows, @columns.map(column => column.align))
}

// Without the byte-order mark, Excel garbles Japanese names.
pub fn Table.spreadsheet(self) -> Text {
  var writer = csv.Writer.for_people(',', @columns.map(column => column.format))
  writer.write_row(@titles())
  for at in 0..@height() { writer.write_row(@row(at)) }

  "\u{feff}{writer.take_text()}"
}

pub fn outlooks(standings: [Standing]) -> Table {
  spec names = result.columns[0].cells
  spec totals = result.columns[1].cells

  // Each outlook has one row, with the number of members who have it.
  claim result.columns.size == 3
    and every column in result.columns { column.cells.size == Outlook.all.size + 1 }
  claim every outlook: Outlook {
    names[Int(outlook)] == outlook.name
      and totals[Int(outlook)] == "{standings.count(assessed => assessed.outlook == outlook)}"
  }

  // Those rows add up to the total below them, so nobody is left out or counted twice.
  claim totals[..Outlook.all.size].sum(cell => cell.to_int() else 0) == standings.size
  claim totals[Outlook.all.size] == "{standings.size}"

  by_outlook = Outlook.all.map(outlook => standings.count(assessed => assessed.outlook == outlook))
  prove by_outlook.sum() == standings.size

  Table {
    columns: [
      words("outlook", Outlook.all.map(outlook => "{outlook.name}") + ["total"]),
      counts("members", by_outlook + [standings.size]),
      words("meaning", Outlook.all.map(outlook => "{outlook.meaning}") + [""]),
    ],
  }
}

pub fn members(standings: [Standing]) -> Table {
  totals = standings.map(assessed => assessed.totals)
  Table {
    columns: [
      words("member", standings.map(assessed => assessed.id)),
      words("name", standings.map(assessed => assessed.name)),
      words("outlook", standings.map(assessed => assessed.outlook.name)),
      counts("required", standings.map(assessed => assessed.required)),
      counts("confirmed", totals.map(total => total.confirmed)),
      numbers("amount", totals.map(total => credit.amount_text(total.amount))),
      counts("unverified", totals.map(total => total.unverified)),
      numbers(
        "unverified_amount",
        totals.map(total => credit.amount_text(total.unverified_amount)),
      ),
      counts("lapsed", totals.map(total => total.lapsed)),
      counts("repairable", totals.map(total => total.repairable)),
      deadlines("deadline", totals.map(total => total.next_deadline)),
      counts("compulsory_ahead", totals.map(total => total.compulsory_ahead)),
      counts("voluntary_ahead", totals.map(total => total.voluntary_ahead)),
      counts("no_rule", totals.map(total => total.no_rule)),
    ],
  }
}

pub fn contact_list(ranked: [Summary]) -> Table {
  Table {
    columns: [
      counts("rank", List.filled_by(ranked.size, at => at + 1)),
      deadlines("deadline", ranked.map(summary => contacts.deadline_of(summary))),
      words("member", ranked.map(summary => summary.assessed.id)),
      words("name", ranked.map(summary => summary.assessed.name)),
      words("outlook", ranked.map(summary => summary.assessed.outlook.name)),
      counts("required", ranked.map(summary => summary.assessed.required)),
      counts("confirmed", ranked.map(summary => summary.assessed.totals.confirmed)),
      counts("repairable", ranked.map(summary => summary.assessed.totals.repairable)),
      counts("spare", ranked.map(summary => summary.assessed.spare)),
      counts("unverified", ranked.map(summary => summary.assessed.totals.unverified)),
    ],
  }
}

pub fn plan_list(ranked: [Summary]) -> Table {
  Table {
    columns: [
      counts("rank", List.filled_by(ranked.size, at => at + 1)),
      deadlines("last_chance", ranked.map(summary => summary.last_chance)),
      words("member", ranked.map(summary => summary.assessed.id)),
      words("name", ranked.map(summary => summary.assessed.name)),
      words("outlook", ranked.map(summary => summary.assessed.outlook.name)),
      counts("lacking", ranked.map(summary => summary.lacking)),
      counts("verify", ranked.map(summary => summary.verify)),
      counts("prepaid", ranked.map(summary => summary.prepaid)),
      counts("to_pay", ranked.map(summary => summary.to_pay)),
      deadlines("pay_by", ranked.map(summary => summary.pay_by)),
      words("claim_from", ranked.map(summary => calendar.month_text(summary.claim_from))),
    ],
  }
}

pub fn months(member: Member, life: History) -> Table {
  shown = List.filled_by(life.verdicts.size, at => life.first + at)
  verdicts = life.verdicts
  with_like_months_joined(shown, [
    words("records", shown.map(month => records_cell(member, month))),
    words("counts_toward", verdicts.map(judged => counts_toward(judged.earned.confirmed))),
    words("share", verdicts.map(judged => share_cell(judged.earned.confirmed))),
    words("if_verified", verdicts.map(judged => if_verified_cell(judged.earned))),
    words("payment", verdicts.map(judged => payment_name(judged.payment))),
    deadlines("deadline", verdicts.map(judged => judged.open_deadline())),
    words("warning", verdicts.map(judged => if judged.earned.lacks_rule { "no_rule" } else { "" })),
  ])
}

pub fn plan_months(member: Member, entries: [Entry]) -> Table {
  with_like_months_joined(entries.map(entry => entry.month), [
    words("step", entries.map(entry => entry.step.name)),
    deadlines("pay_by", entries.map(entry => entry.pay_by)),
    words("records", entries.map(entry => records_cell(member, entry.month))),
  ])
}

// Neighboring months that share a row. `at` is the place of the first among all that are shown.
data Run { at: Int, first: Int, last: Int }

// Each column has a cell for each month. Consecutive months that read the same share a row.
fn with_like_months_joined(shown: [Int], by_month: [Column]) -> Table {
  var runs = List<Run>()
  for at, month in shown {
    if edit runs.last() is some(run)
        and month == run.last + 1
        and by_month.all(column => column.cells[at] == column.cells[run.at]) {
      run.last = month
    } else {
      runs.push(Run { at, first: month, last: month })
    }
  }

  spans: List<Column> = [
    words("from", runs.map(run => calendar.month_text(run.first))),
    words("to", runs.map(run => calendar.month_text(run.last))),
    counts("months", runs.map(run => run.last - run.first + 1)),
  ]
  by_run = by_month.map(column => Column { ..column, cells: runs.map(run => column.cells[run.at]) })
  Table { columns: spans + by_run }
}

fn records_cell(member: Member, month: Int) -> Text {
  var kinds = List<Text>()
  for period in member.periods {
    if not period.covers(month) { continue }
    kinds.push_unique(
      if period.status.is_confirmed { period.kind.name } else { "{period.kind.name}?" }
    )
  }

  kinds.sorted().join(" ")
}

fn counts_toward(earned: Credit) -> Str {
  match (earned.is_qualifying, earned.share > 0) {
    (true, true) => "both"
    (true, false) => "eligibility"
    (false, true) => "amount"
    (false, false) => "neither"
  }
}

fn share_cell(earned: Credit) -> Text {
  if earned.share == 0 { "" } else { credit.share_text(earned.share) }
}

fn if_verified_cell(earned: Earned) -> Text {
  hoped = earned.if_verified
  if hoped == earned.confirmed { "" } else { "{counts_toward(hoped)} {share_cell(hoped)}".trim() }
}

table payment_name(payment: Payment) -> Str {
  :not_due             => ""
  :repairable(_)       => "repairable"
  :lapsed(_)           => "lapsed"
  :compulsory_ahead(_) => "compulsory_ahead"
  :voluntary_ahead     => "voluntary_ahead"
}
