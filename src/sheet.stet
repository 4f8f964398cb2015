// Reads the rows of an input file by column name, and gathers what is wrong with them.

import csv
import unicode
import ./calendar { Month }

// What is wrong with one row.
pub data Mistake { message: Text }

// A problem with no line is about the file as a whole.
pub data Problem { line: Int?, message: Text }

pub fn Problem.describe(self) -> Text {
  if @line is some(line) { "line {line}: {@message}" } else { @message }
}

// A file with any problem is refused as a whole.
pub data Refused { problems: List<Problem> }

pub type Row { names: [Text], cells: [Text] }

// Returns a cell without the spaces around it. `each_row` has to have been given the column.
pub fn Row.cell(self, column: Str) -> Str {
  at = @names.find_where(name => name == column) else panic("each_row checked the columns")
  unicode.trim(@cells[at])
}

pub fn Row.filled(self, column: Str) -> Str {
  if @cell(column).is_empty() { fail Mistake { message: "{column} is empty" } }

  @cell(column)
}

// Says what a cell should have held.
pub fn Row.expected(self, column: Str, what: Str) -> Mistake {
  Mistake { message: "{column} must be {what}, not \"{@cell(column)}\"" }
}

pub fn Row.number(self, column: Str, highest: Int) -> Int {
  claim if succeeds { 0 <= result <= highest }

  if @cell(column).parse_digits(10) is some(number) and 0 <= number <= highest { return number }

  fail @expected(column, "a number from 0 to {highest}")
}

fn Row.month(self, column: Str) -> Month {
  calendar.parse_month(@cell(column)) else fail @expected(column, "a month such as 2027-01")
}

// Returns the months in the columns `from` and `to`. An empty `to` means that there's no end yet.
pub fn Row.first_and_last(self) -> (Month, Month) {
  first = @month("from")
  last: Month = if @cell("to").is_empty() { calendar.last_month } else { @month("to") }
  if last < first { fail Mistake { message: "to is before from" } }

  (first, last)
}

// Passes `handle` each row that isn't blank. It goes on after a bad row, so that one run finds them
// all. The file may have other columns too, and in any order.
pub fn each_row(text: Str, columns: [Str], handle: fn(Row) fails Mistake) {
  // A file is accepted only if it was read to its end, with no bad row.
  claim if succeeds { last Source.next returned false }
  claim if succeeds { Source.next never failed and pass_on never failed }

  var source = Source.new(text)
  names = read_header(edit source, columns) catch mistake {
    fail Refused { problems: [source.problem(mistake)] }
  }

  var problems = List<Problem>()
  loop {
    {
      if not source.next() { break }
      pass_on(Row { names, cells: source.reader.row }, handle)
    } catch mistake {
      problems.push(source.problem(mistake))
    }
  }

  if not problems.is_empty() { fail Refused { problems } }
}

fn pass_on(row: Row, handle: fn(Row) fails Mistake) {
  if row.cells.size != row.names.size { fail bad_csv(:wrong_cell_count) }
  if not row.cells.all(cell => cell.is_blank()) { handle(row) }
}

fn read_header(edit source: Source, columns: [Str]) -> List<Text> {
  var names = List<Text>()
  if source.next() {
    for cell in source.reader.row {
      name = unicode.trim(cell)
      if columns.has(name) and names.has(name) { fail bad_csv(:duplicate_column) }
      names.push(name)
    }
  }

  missing = columns.filter(column => not names.has(column))
  if not missing.is_empty() {
    fail Mistake { message: "the header lacks {missing.join(", ")}" }
  }

  names
}

fn bad_csv(kind: csv.ErrorKind) -> Mistake { Mistake { message: "{kind.message()}" } }

// A file that's being read. It goes by lines, since a `csv.Reader` can't get past a damaged row.
type Source { reader: csv.LineReader, unread: [u8] }

fn Source.new(text: Str) -> Source {
  var reader = csv.line_reader(',')

  // Without these, a quote that's left open would hide the rows after it.
  reader.reread_after_error = true
  reader.max_row_bytes = text.size + 1
  Source { reader, unread: text.bytes }
}

// Moves to the next row, even if that fails. Returns false at the end of the file.
fn Source.next(edit self) -> Bool {
  while @read_line() is some(outcome) {
    match outcome {
      :row => {
        check_one_line(@reader.row)
        return true
      }
      :invalid(kind) => fail bad_csv(kind)
      :need_input => {}
    }
  }

  false
}

const line_breaks = ascii_set("\r\n")

// CSV allows a line break inside quotes, but then two ditto marks would swallow the rows between.
fn check_one_line(cells: [Text]) {
  if cells.any(cell => cell.find_in(line_breaks) is not none) {
    fail Mistake { message: "a cell has a line break in it, perhaps after a lone quote mark" }
  }
}

fn Source.read_line(edit self) -> csv.LineResult? {
  if @reader.reread_next() is some(outcome) { return outcome }
  if @unread.is_empty() {
    return if @reader.is_mid_row() { @reader.end() } else { none }
  }

  end = (@unread.find('\n') else @unread.size - 1) + 1
  outcome = @reader.add_line(@unread[..end])
  @unread = @unread[end..]
  outcome
}

// An empty file has no lines, and its header is missing from the first.
fn Source.problem(self, mistake: Mistake) -> Problem {
  Problem { line: max(@reader.line, 1), message: mistake.message }
}
