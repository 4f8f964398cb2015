// Lays the results out as rows of cells, for a terminal or a spreadsheet.

import csv
import unicode
import ./calendar
import ./contacts
import ./credit { Credit }
import ./history { History }
import ./plan { Entry }
import ./plans { Summary }
import ./reach { Outlook }
import ./records { Member }
import ./standing { Standing }
import ./verdict { Payment, Verdict }

type Column { title: Text, align: unicode.Align, format: csv.ColumnFormat }

fn words(title: Str) -> Column { Column { title, align: :left, format: :words } }
fn numbers(title: Str) -> Column { Column { title, align: :right, format: :general } }
fn dates(title: Str) -> Column { Column { title, align: :left, format: :general } }

pub type Table { columns: List<Column>, rows: List<List<Text>> }

pub fn Table.aligned(self) -> Text {
  titles: List<List<Text>> = [@columns.map(column => column.title)]
  unicode.format_table(titles + @rows, @columns.map(column => column.align))
}

// Without the byte-order mark, Excel garbles Japanese names.
pub fn Table.spreadsheet(self) -> Text {
  var writer = csv.Writer.for_people(',', @columns.map(column => column.format))
  writer.write_row(@columns.map(column => column.title))
  for row in @rows { writer.write_row(row) }

  "\u{feff}{writer.take_text()}"
}

pub fn outlooks(standings: [Standing]) -> Table {
  // Each outlook has one row, with the number of members who have it.
  claim result.rows.size == Outlook.all.size + 1
  claim every outlook: Outlook {
    result.rows[Int(outlook)][0] == outlook.name
      and result.rows[Int(outlook)][1]
        == "{standings.count(assessed => assessed.outlook == outlook)}"
  }

  // Those rows add up to the total below them, so nobody is left out or counted twice.
  claim result.rows[..Outlook.all.size].sum(row => row[1].to_int() else 0) == standings.size
  claim result.rows[Outlook.all.size][1] == "{standings.size}"

  var rows = List<List<Text>>()
  for outlook in Outlook.all {
    count = standings.count(assessed => assessed.outlook == outlook)
    rows.push([outlook.name, "{count}", outlook.meaning])
  }

  rows.push(["total", "{standings.size}", ""])
  Table { columns: [words("outlook"), numbers("members"), words("meaning")], rows }
}

pub fn members(standings: [Standing]) -> Table {
  columns: List<Column> = [
    words("member"),
    words("name"),
    words("outlook"),
    numbers("required"),
    numbers("confirmed"),
    numbers("amount"),
    numbers("unverified"),
    numbers("unverified_amount"),
    numbers("lapsed"),
    numbers("repairable"),
    dates("deadline"),
    numbers("compulsory_ahead"),
    numbers("voluntary_ahead"),
    numbers("no_rule"),
  ]
  var rows = List<List<Text>>()
  for member in standings {
    totals = member.totals
    rows.push([
      member.id,
      member.name,
      member.outlook.name,
      "{member.required}",
      "{totals.confirmed}",
      credit.amount_text(totals.amount),
      "{totals.unverified}",
      credit.amount_text(totals.unverified_amount),
      "{totals.lapsed}",
      "{totals.repairable}",
      deadline_cell(totals.next_deadline),
      "{totals.compulsory_ahead}",
      "{totals.voluntary_ahead}",
      "{totals.no_rule}",
    ])
  }

  Table { columns, rows }
}

pub fn contact_list(ranked: [Summary]) -> Table {
  columns: List<Column> = [
    numbers("rank"),
    dates("deadline"),
    words("member"),
    words("name"),
    words("outlook"),
    numbers("required"),
    numbers("confirmed"),
    numbers("repairable"),
    numbers("spare"),
    numbers("unverified"),
  ]
  var rows = List<List<Text>>()
  for at, summary in ranked {
    member = summary.assessed
    totals = member.totals
    rows.push([
      "{at + 1}",
      deadline_cell(contacts.deadline_of(summary)),
      member.id,
      member.name,
      member.outlook.name,
      "{member.required}",
      "{totals.confirmed}",
      "{totals.repairable}",
      "{member.spare}",
      "{totals.unverified}",
    ])
  }

  Table { columns, rows }
}

pub fn plan_list(ranked: [Summary]) -> Table {
  columns: List<Column> = [
    numbers("rank"),
    dates("last_chance"),
    words("member"),
    words("name"),
    words("outlook"),
    numbers("lacking"),
    numbers("verify"),
    numbers("prepaid"),
    numbers("to_pay"),
    dates("pay_by"),
    words("claim_from"),
  ]
  var rows = List<List<Text>>()
  for at, summary in ranked {
    rows.push([
      "{at + 1}",
      deadline_cell(summary.last_chance),
      summary.assessed.id,
      summary.assessed.name,
      summary.assessed.outlook.name,
      "{summary.lacking}",
      "{summary.verify}",
      "{summary.prepaid}",
      "{summary.to_pay}",
      deadline_cell(summary.pay_by),
      calendar.month_text(summary.claim_from),
    ])
  }

  Table { columns, rows }
}

// Neighboring months that would read the same share a row.
pub fn months(member: Member, life: History) -> Table {
  var rows = List<List<Text>>(), first: Int = life.first
  cells_by_month = List.filled_by(
    life.verdicts.size,
    at => month_cells(member, life.first + at, life.verdicts[at]),
  )
  for run in cells_by_month.chunks_by(cells => cells) {
    rows.push(span_cells(first, run.size) + run[0])
    first += run.size
  }

  columns: List<Column> = [
    words("from"),
    words("to"),
    numbers("months"),
    words("records"),
    words("counts_toward"),
    words("share"),
    words("if_verified"),
    words("payment"),
    dates("deadline"),
    words("warning"),
  ]
  Table { columns, rows }
}

// Consecutive months that would read the same share a row.
pub fn plan_months(member: Member, entries: [Entry]) -> Table {
  // A month less its place in the list stays the same for as long as no month is skipped.
  keyed_cells =
    List.filled_by(entries.size, at => (entries[at].month - at, entry_cells(member, entries[at])))
  var rows = List<List<Text>>(), done = 0
  for run in keyed_cells.chunks_by(keyed => keyed) {
    rows.push(span_cells(entries[done].month, run.size) + run[0].1)
    done += run.size
  }

  columns: List<Column> = [
    words("from"),
    words("to"),
    numbers("months"),
    words("step"),
    dates("pay_by"),
    words("records"),
  ]
  Table { columns, rows }
}

fn entry_cells(member: Member, entry: Entry) -> List<Text> {
  [entry.step.name, deadline_cell(entry.pay_by), records_cell(member, entry.month)]
}

fn span_cells(first: Int, count: Int) -> List<Text> {
  [calendar.month_text(first), calendar.month_text(first + count - 1), "{count}"]
}

fn records_cell(member: Member, month: Int) -> Text {
  var kinds = List<Text>()
  for period in member.periods {
    if not period.covers(month) { continue }
    kinds.push_unique(
      if period.status.is_confirmed { period.kind.name } else { "{period.kind.name}?" }
    )
  }

  kinds.sorted().join(" ")
}

fn month_cells(member: Member, month: Int, judged: Verdict) -> List<Text> {
  confirmed = judged.earned.confirmed
  hoped = judged.earned.if_verified
  [
    records_cell(member, month),
    counts_toward(confirmed),
    share_cell(confirmed),
    if hoped == confirmed { "" } else { "{counts_toward(hoped)} {share_cell(hoped)}".trim() },
    payment_name(judged.payment),
    deadline_cell(judged.open_deadline()),
    if judged.earned.lacks_rule { "no_rule" } else { "" },
  ]
}

fn counts_toward(earned: Credit) -> Str {
  match (earned.is_qualifying, earned.share > 0) {
    (true, true) => "both"
    (true, false) => "eligibility"
    (false, true) => "amount"
    (false, false) => "neither"
  }
}

fn share_cell(earned: Credit) -> Text {
  if earned.share == 0 { "" } else { credit.share_text(earned.share) }
}

fn deadline_cell(deadline: Int?) -> Text {
  if deadline is some(month) { calendar.last_day_text(month) } else { "" }
}

table payment_name(payment: Payment) -> Str {
  :not_due             => ""
  :repairable(_)       => "repairable"
  :lapsed(_)           => "lapsed"
  :compulsory_ahead(_) => "compulsory_ahead"
  :voluntary_ahead     => "voluntary_ahead"
}
