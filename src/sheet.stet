// Reads the rows of an input file by column name, and gathers what is wrong with them.

import csv
import unicode
import ./calendar { Month }

// What is wrong with one row.
pub data Mistake { message: Text }

pub data Problem { line: Int, message: Text }

// A file with any problem is refused as a whole.
pub data Refused { problems: List<Problem> }

pub type Row { names: [Text], cells: [Text] }

// Returns a cell without the spaces around it. `each_row` has to have been given the column.
pub fn Row.cell(self, column: Str) -> Str {
  at = @names.find_where(name => name == column) else panic("each_row checked the columns")
  unicode.trim(@cells[at])
}

pub fn Row.filled(self, column: Str) -> Str {
  if @cell(column).is_empty() { fail Mistake { message: "{column} is empty" } }

  @cell(column)
}

// Says what a cell should have held.
pub fn Row.expected(self, column: Str, what: Str) -> Mistake {
  Mistake { message: "{column} must be {what}, not \"{@cell(column)}\"" }
}

pub fn Row.number(self, column: Str, highest: Int) -> Int {
  claim if succeeds { 0 <= result <= highest }

  if @cell(column).parse_digits(10) is some(number) and 0 <= number <= highest { return number }

  fail @expected(column, "a number from 0 to {highest}")
}

fn Row.month(self, column: Str) -> Month {
  calendar.parse_month(@cell(column)) else fail @expected(column, "a month such as 2027-01")
}

// Returns the months in the columns `from` and `to`. An empty `to` means that there's no end yet.
pub fn Row.first_and_last(self) -> (Month, Month) {
  first = @month("from")
  last: Month = if @cell("to").is_empty() { calendar.last_month } else { @month("to") }
  if last < first { fail Mistake { message: "to is before from" } }

  (first, last)
}

// Passes `handle` each row that isn't blank. It goes on after a row's mistake, so that one run
// finds them all. The file may have other columns too, and in any order.
pub fn each_row(text: Str, columns: [Str], handle: fn(Row) fails Mistake) {
  var problems = List<Problem>()
  {
    var reader = csv.named_reader(text, ',')
    reader.rename_columns(name => unicode.trim(name))
    missing = columns.filter(column => not reader.names.any(name => name == column))
    if not missing.is_empty() {
      fail Refused {
        problems: [Problem { line: 1, message: "the header lacks {missing.join(", ")}" }],
      }
    }

    while reader.next() {
      if reader.row.all(cell => cell.is_blank()) { continue }
      handle(Row { names: reader.names, cells: reader.row }) catch mistake {
        problems.push(Problem { line: reader.line, message: mistake.message })
      }
    }
  } catch csv.ParseError(damage) {
    problems.push(Problem { line: damage.line, message: "{damage.kind.message()}" })
  }

  if not problems.is_empty() { fail Refused { problems } }
}
