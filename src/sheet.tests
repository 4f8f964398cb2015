import ./helpers

fn spans(text: Str) -> List<(Month, Month)> {
  var found = List<(Month, Month)>()
  each_row(text, ["from", "to"], row => found.push(row.first_and_last()))
  found
}

fn problems(text: Str) -> List<Text> {
  _ = spans(text) catch refused { return helpers.problem_lines(refused) }

  []
}

test "columns are found by name, in a file as a spreadsheet saves it" {
  expect spans("\u{feff}to,note, from\r\n0001-01,\"a, b\",\u{3000}0000-02 \r\n,,\r\n") == [(1, 12)]
}

test "an empty end is open" {
  expect spans("from,to\n0000-01,") == [(0, calendar.last_month)]
}

test "a header has to have every column" {
  expect problems("") == ["1: the header lacks from, to"]
  expect problems("from,until\n") == ["1: the header lacks to"]
}

test "a bad header is the only problem, since no row can be read without it" {
  expect problems("\nfrom,until\nx,") == ["2: the header lacks to"]
  expect problems("from,to, to\nx,,") == ["1: {csv.ErrorKind.duplicate_column.message()}"]
  expect problems("from,t\"o\nx,") == ["1: {csv.ErrorKind.bare_quote.message()}"]
  expect problems("from,to,\"\nx,,\"\nx,,") == ["1: {helpers.line_break}"]
}

test "any number of columns may have no name" {
  expect spans("from,to,,\n0000-01,0000-02,,") == [(0, 1)]
}

test "columns that aren't read may share a name" {
  expect spans("from,備考,to,備考\n0000-01,a,0000-02,b") == [(0, 1)]
}

table Heading | title: Str | cell: Str {
  from        | "from"     | "0000-01"
  to          | "to"       | "0000-02"
  padded_to   | " to"      | "0000-02"
  capital_to  | "To"       | "x"
  note        | "note"     | "0000-03"
  unnamed     | ""         | "x"
}

test "a header is accepted just when it has each wanted column once, whatever else it has" {
  headings = [each(Heading.all), each(Heading.all), each(Heading.all), each(Heading.all)]
  titles = headings.map(heading => heading.title).join(",")
  text = "{titles}\n{headings.map(heading => heading.cell).join(",")}"
  if headings.count(heading => heading is :from) == 1
      and headings.count(heading => heading is :to | :padded_to) == 1 {
    expect spans(text) == [(0, 1)]
  } else {
    expect problems(text) is [problem] and problem.starts_with("1: ")
  }
}

test "bad rows are still reported after one with too few cells" {
  expect problems("from,to\n2020-02,2020-01\n2020-01,2020-01\n\nJan-20,\n2020-01\nx,") == [
    "2: to is before from",
    "5: from must be a month such as 2027-01, not \"Jan-20\"",
    "6: {csv.ErrorKind.wrong_cell_count.message()}",
    "7: from must be a month such as 2027-01, not \"x\"",
  ]
}

test "a quote that's left open hides no later row" {
  expect problems("from,to\n\"2020-01,\n2020-01,\n2020-02,2020-01")
    == ["2: {csv.ErrorKind.unclosed_quote.message()}", "4: to is before from"]
}

test "a row may be of any length" {
  expect spans("from,to,note\n0000-01,0000-02,{"x".repeat(2_000_000)}") == [(0, 1)]
}

type Fate = handled | skipped | named

table Sample   | fate: Fate | cells: Str {
  plain        | :handled   | "2020-01,,"
  quoted       | :handled   | "\"2020-01\",,\"a, \"\"b\"\"\""
  empty        | :skipped   | ""
  blank        | :skipped   | ", ,"
  bad_month    | :named     | "x,,"
  too_short    | :named     | "2020-01,"
  too_long     | :named     | "2020-01,,,"
  stray_quote  | :named     | "2020-01,,a\"b"
  after_quote  | :named     | "2020-01,,\"a\"b"
  open_quote   | :named     | "2020-01,,\"a"
  stray_return | :named     | "2020-01,,a\rb"
  two_lines    | :named     | "2020-01,,\"a\nb\""
  inner_return | :named     | "2020-01,,\"a\rb\""
  padded_month | :named     | "\"2020-01\r\n\",,"
  only_a_break | :named     | ",,\" \n\""
}

test "each row is handled, skipped or named, whatever rows are around it" (
  samples: List<Sample>,
  is_windows: Bool,
  has_last_ending: Bool,
) {
  ending = if is_windows { "\r\n" } else { "\n" }
  var text = "from,to,note", bad_lines = List<Int?>()
  for sample in samples {
    text.add(ending)
    if sample.fate is :named { bad_lines.push(text.count("\n") + 1) }
    text.add(sample.cells)
  }

  if has_last_ending { text.add(ending) }

  var handled = 0, named = List<Int?>()
  each_row(text, ["from", "to"], row => {
    _ = row.first_and_last()
    handled += 1
  }) catch refused {
    named = refused.problems.map(problem => problem.line)
  }

  expect named == bad_lines
  expect handled == samples.count(sample => sample.fate is :handled)
}

table Note   | is_whole: Bool | written: Str {
  word       | true           | "a"
  with_comma | true           | `"a, b"`
  doubled    | true           | `""""`
  ditto      | false          | `"`
  opening    | false          | `"a`
  closing    | false          | `a"`
}

test "in an accepted file, each line below the header is a row of its own" {
  notes = [each(Note.all), each(Note.all), each(Note.all), each(Note.all)]
  starts: [Str] = ["from,to", "0000-01,0000-01", "0000-02,0000-02", "0000-03,0000-03"]
  lines = List.filled_by(notes.size, at => "{starts[at]},{notes[at].written}")
  for ending in ["\n", "\r\n", "\n\n"] {
    if notes.all(note => note.is_whole) {
      expect spans(lines.join(ending)) == [(0, 0), (1, 1), (2, 2)]
    } else {
      expect spans(lines.join(ending)) fails Refused { .. }
    }
  }
}
